// Finds an address's namesakes, for a step up from it. upstream.stet explains the terms.
//
// An address may have a namesake at every alias domain, but the unnamed ones don't matter. Trying
// them all takes long if there are many addresses and many alias domains. Reading the lists that
// name those domains takes long if the lists are. So a survey does both, and reads about one target
// for each namesake that it tries, until there's no more to read.
part of routing

data NamesakeSurvey {
  alias_domains: Map<DomainName, List<DomainName>> = Map(),  // of each domain that was asked about
  found: Set<Node> = Set(),  // alias domains' rests, the rows that name those, and namesakes
  waiting: List<Node> = [],  // those found that haven't been read
  namesakes: Map<Address, List<Address>> = Map(),  // those read, by where they pass mail to
  credit: Int = 0,  // how many more targets or rows it may read
}

// The address's namesakes. It may leave out those that are unnamed.
fn NamesakeSurvey.namesakes_of(edit self, routes: Routes, address: Address) -> List<Address> {
  proved require @is_sound(routes)
  claim @is_sound(routes)
  claim every from: Address {
    if routes.passes_to(from, address) { result.has(from) or routes.is_unnamed(:at(from)) }
  }

  proof unnamed_domains_have_unnamed_names(routes)
  if not @alias_domains.has(address.domain) {
    named = routes.named_alias_domains(address.domain)
    @add(rests_of(named))
    @alias_domains[address.domain] = named
  }

  @advance(routes)
  if @waiting.is_empty() {
    proof survey_misses_no_name(self, routes)
    return @namesakes.get(address) else []
  }

  names = @alias_domains[address.domain].map(domain => Address { domain, local: address.local })
  @credit += names.size
  names.filter(name => routes.is_missing(name))
}

fn NamesakeSurvey.add(edit self, nodes: [Node]) {
  claim identical(self, NamesakeSurvey { ..old self, found: @found, waiting: @waiting })
  claim every node: Node {
    @found.has(node) == ((old @found).has(node) or nodes.has(node))
      and @is_done_with(node) == (old self).is_done_with(node)
  }

  new = nodes.filter(node => not @found.has(node))
  @found.extend(new)
  @waiting.append(new)
}

// Goes on for as long as the credit lasts.
fn NamesakeSurvey.advance(edit self, routes: Routes) {
  proved require @is_sound(routes)
  claim @is_sound(routes) and identical(@alias_domains, old @alias_domains)

  while @waiting.pop() is some(node) {
    invariant @is_sound(routes) and identical(@alias_domains, old @alias_domains)

    cost = routes.survey_cost(node)
    if cost > @credit { return @waiting.push(node) }
    @credit -= cost
    @add(routes.to_survey(node))
    if node is :at(name) and routes.passed_on(name) is some(next) {
      @namesakes.get_or_insert(next, []).push(name)
    }
  }
}

// After an alias domain come the rows that name it, and after anything else, the namesakes that it
// sends to.
fn Routes.to_survey(self, node: Node) -> List<Node> {
  claim every next: Node {
    if @is_surveyed_after(node, next) { result.has(next) }
  }

  if node is :rest(domain) and @is_alias_domain(domain) { return @rows_naming(domain) }
  @targets(node).filter(to => to is :at(name) and @passed_on(name) is not none)
}

fn Routes.is_alias_domain(self, domain: DomainName) -> Bool {
  claim result == (@fallbacks.row(domain) is some(:domain(_)))

  @fallbacks.read(domain, it => it is :domain(_)) == true
}

// How many rows or targets `to_survey` would look at.
fn Routes.survey_cost(self, node: Node) -> Int {
  match node {
    :at(address) => @table.read(address, route => route.targets.size) else 1
    :rest(domain) => {
      cost = @fallbacks.read(domain, fallback => match fallback {
        :domain(_) => @count_rows_naming(domain)
        :targets(targets) => targets.size
      })

      cost else panic("a fallback that was found exists")
    }
  }
}

// The domain's alias domains, but for those that no list or other alias domain names.
fn Routes.named_alias_domains(self, domain: DomainName) -> List<DomainName> {
  claim every alias: DomainName {
    if @fallbacks.row(alias) == :domain(domain) { result.has(alias) or @is_unnamed_domain(alias) }
  }

  @alias_domains(domain).filter(alias => @count_rows_naming(alias) > 0)
}
