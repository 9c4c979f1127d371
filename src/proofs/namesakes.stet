// Why a NamesakeSurvey only leaves out unnamed names.
part of routing

spec fn Routes.passes_to(self, from: Address, to: Address) -> Bool {
  @lacks(from) and @fallbacks.row(from.domain) == :domain(to.domain) and to.local == from.local
}

spec fn Routes.is_unnamed_domain(self, domain: DomainName) -> Bool {
  every from: Node { not @names_domain(from, domain) }
}

proof fn unnamed_domains_have_unnamed_names(routes: Routes) {
  claim every name: Address {
    if routes.lacks(name) and routes.is_unnamed_domain(name.domain) { routes.is_unnamed(:at(name)) }
  }

  prove every from: Node, name: Address {
    if routes.sends(from, :at(name)) {
      routes.names_domain(from, name.domain) or routes.names_domain(rest_of(from), name.domain)
    }
  }

  stays_inside(
    routes,
    node => not (node is :at(name)
      and routes.lacks(name)
      and routes.is_unnamed_domain(name.domain)),
  )
}

spec fn Routes.is_surveyed_after(self, node: Node, next: Node) -> Bool {
  if node is :rest(domain) and @fallbacks.row(domain) is some(:domain(_)) {
    return @names_domain(next, domain)
  }

  @sends(node, next)
    and next is :at(name)
    and @lacks(name)
    and @fallbacks.row(name.domain) is some(:domain(_))
}

spec fn NamesakeSurvey.is_done_with(self, node: Node) -> Bool {
  @found.has(node) and not @waiting.has(node)
}

spec fn NamesakeSurvey.is_sound(self, routes: Routes) -> Bool {
  (every alias: DomainName, domain: DomainName {
    if @alias_domains.get(domain) is some(named)
        and routes.fallbacks.row(alias) == :domain(domain) {
      (named.has(alias) and @found.has(:rest(alias))) or routes.is_unnamed_domain(alias)
    }
  })
    and (every node: Node, next: Node {
      if @is_done_with(node) and routes.is_surveyed_after(node, next) { @found.has(next) }
    })
    and every from: Address, to: Address {
      if @is_done_with(:at(from)) and routes.passes_to(from, to) {
        @namesakes.get(to) is some(names) and names.has(from)
      }
    }
}

// Whether this is a name that one of the survey's alias domains lacks, and that it hasn't found.
spec fn NamesakeSurvey.has_passed_over(self, routes: Routes, node: Node) -> Bool {
  node is :at(name)
    and routes.lacks(name)
    and routes.fallbacks.row(name.domain) is some(:domain(_))
    and @found.has(:rest(name.domain))
    and not @found.has(node)
}

// Whatever sends to a name that was passed over is another such name.
proof fn survey_misses_no_name(survey: NamesakeSurvey, routes: Routes) {
  require survey.is_sound(routes), survey.waiting.is_empty()
  claim every node: Node {
    if survey.has_passed_over(routes, node) { routes.is_unnamed(node) }
  }

  stays_inside(routes, node => not survey.has_passed_over(routes, node))
}
