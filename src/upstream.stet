// Walks up the routes, to find all that a change could affect. That takes these terms:
//
// - A name is *missing* if no address has it. Its domain's fallback, if there is one, routes it.
// - A domain's *rest* is one node that stands for all of its missing names, which have no end. It
//   follows the fallbacks alone. Under a catch-all, each missing name goes by way of the rest, so
//   the catch-all's targets are only walked once.
// - A *namesake* of ann@a.test is a missing name that's passed straight on to her, such as
//   ann@n.test if n.test is an alias domain of a.test.
// - A missing name is *unnamed* if no list leads to it. It can't be on a new circle or make a list
//   reach more, so a walk may leave it out. Most namesakes are unnamed.
// - A *region* is a set of nodes, which also covers the missing names of each rest that it has. A
//   walk up returns one that no mail gets into from outside, except from unnamed names.
//
// A step up from an address and a step up from a rest each have a cost that could multiply, and a
// helper of their own that prevents it. Those are in namesakes.stet and rest_cache.stet.
part of routing

// The region of these nodes, and of all whose mail passes through one or ends at one. It may leave
// out unnamed names, and once it has a rest, it may cover more than it needs to.
fn Routes.upstream(self, nodes: [Node]) -> Set<Node> {
  claim every node in nodes { result.has(node) }
  claim @is_closed(result.keys())

  var found = Set.of(nodes), waiting = found.keys()
  var survey = NamesakeSurvey {}, cache = RestCache {}
  while waiting.pop() is some(node) {
    invariant survey.is_sound(self) and cache.is_sound(self)
    invariant every each in nodes { found.has(each) }
    invariant every each in waiting { found.has(each) }
    invariant every done: Node, from: Node, to: Node {
      if found.has(done) and not waiting.has(done) and @stands_for(done, to) and @sends(from, to) {
        @is_in(from, found.keys()) or @is_unnamed(from)
      }
    }

    new = match node {
      :at(address) => @just_above_address(address, edit survey).filter(from => not found.has(from))
      :rest(domain) => @just_above_rest(domain, found, edit cache)
    }

    found.extend(new)
    waiting.append(new)
  }

  found
}

fn Routes.is_inside(self, node: Node, region: Set<Node>) -> Bool {
  claim result == @is_in(node, region.keys())

  region.has(node)
    or (node is :at(address) and region.has(:rest(address.domain)) and @is_missing(address))
}

// ## A step up from an address

// The lists and catch-alls that name the address, and its namesakes, which may lack the unnamed.
fn Routes.just_above_address(self, address: Address, edit survey: NamesakeSurvey) -> List<Node> {
  proved require survey.is_sound(self)
  claim survey.is_sound(self)
  claim every from: Node {
    if @sends(from, :at(address)) { result.has(from) or @is_unnamed(from) }
  }

  lists = nodes_at(@table.all_with_key(it => it.target, address).keys())
  if @fallbacks.size() == 0 { return lists }

  catch_alls = rests_of(@fallbacks.all_with_key(it => it.target, address).keys())
  lists + catch_alls + nodes_at(survey.namesakes_of(self, address))
}

// The same, for each address among these nodes.
fn Routes.just_above_addresses(self, nodes: [Node]) -> List<Node> {
  claim every to in nodes {
    every from: Node {
      if to is :at(_) and @sends(from, to) { result.has(from) or @is_unnamed(from) }
    }
  }

  var above = List<Node>(), survey = NamesakeSurvey {}
  for done, node in nodes {
    invariant survey.is_sound(self)
    invariant every to in nodes[..done] {
      every from: Node {
        if to is :at(_) and @sends(from, to) { above.has(from) or @is_unnamed(from) }
      }
    }

    if node is :at(address) { above.append(@just_above_address(address, edit survey)) }
  }

  above
}

// ## A step up from a rest

// The domain's alias domains, and the lists and catch-alls that have a name that it lacks, but for
// those that are in the region already.
fn Routes.just_above_rest(
  self,
  domain: DomainName,
  region: Set<Node>,
  edit cache: RestCache,
) -> List<Node> {
  proved require region.has(:rest(domain)) and cache.is_sound(self)
  claim cache.is_sound(self)
  claim every from: Node, to: Node {
    if @stands_for(:rest(domain), to) and @sends(from, to) {
      @is_in(from, region.keys()) or @is_in(from, result)
    }
  }

  rows = @rows_naming(domain).filter(from => not region.has(from))
  proof only_rows_lead_to_the_rest(self, domain)

  // A list that only names addresses that exist has nothing to do with their domain's fallback.
  var above = List<Node>()
  for done, from in rows {
    invariant cache.is_sound(self)
    invariant every earlier in rows[..done] {
      if @uses_rest(earlier, domain) { above.has(earlier) }
    }

    if cache.sends_to_rest(self, from, domain) { above.push(from) }
  }

  above
}

// The domain's alias domains, and the lists and catch-alls that have any name there, missing or
// not.
fn Routes.rows_naming(self, domain: DomainName) -> List<Node> {
  claim every from: Node {
    if @names_domain(from, domain) { result.has(from) }
  }

  lists = @table.all_with_key(it => it.target_domain, domain).keys()
  catch_alls = @fallbacks.all_with_key(it => it.target_domain, domain).keys()
  nodes_at(lists) + rests_of(catch_alls + @alias_domains(domain))
}

fn Routes.count_rows_naming(self, domain: DomainName) -> Int {
  claim result > 0 or @is_unnamed_domain(domain)

  @table.count_by(it => it.target_domain, domain)
    + @fallbacks.count_by(it => it.target_domain, domain)
    + @fallbacks.count_by(it => it.alias_of, domain)
}

fn Routes.alias_domains(self, domain: DomainName) -> List<DomainName> {
  claim every other: DomainName {
    result.has(other) == (@fallbacks.row(other) == :domain(domain))
  }

  @fallbacks.all_with_key(it => it.alias_of, domain).keys()
}
