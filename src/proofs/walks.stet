// Why the walks in upstream.stet and walks.stet miss nothing. upstream.stet explains the terms.
part of routing

// ## Regions

spec fn Routes.is_missing_name(self, node: Node) -> Bool {
  node is :at(address) and @lacks(address)
}

spec fn Routes.is_unnamed(self, node: Node) -> Bool {
  @is_missing_name(node) and every from: Node {
    if @leads_to(from, node) { @is_missing_name(from) }
  }
}

spec fn Routes.stands_for(self, node: Node, other: Node) -> Bool {
  other == node or (other is :at(address) and @lacks(address) and node == :rest(address.domain))
}

spec fn Routes.is_in(self, node: Node, region: [Node]) -> Bool {
  region.has(node)
    or (node is :at(address) and @lacks(address) and region.has(:rest(address.domain)))
}

// Whether no mail gets into the region from outside it, except from unnamed names.
spec fn Routes.is_closed(self, region: [Node]) -> Bool {
  every from: Node, to: Node {
    if @sends(from, to) and @is_in(to, region) { @is_in(from, region) or @is_unnamed(from) }
  }
}

// If a list leads to one node, it leads to all that are below that.
proof fn unnamed_above(routes: Routes) {
  claim every from: Node, to: Node {
    if (routes.sends(from, to) or routes.leads_to(from, to)) and routes.is_unnamed(to) {
      routes.is_unnamed(from)
    }
  }

  prove every from: Node, to: Node {
    if routes.sends(from, to) { routes.leads_to(from, to) }
  } by {
    first_hop(routes, from, from)
  }

  prove every top: Node, from: Node, to: Node {
    if routes.leads_to(top, from) and routes.leads_to(from, to) { routes.leads_to(top, to) }
  } by {
    paths_join(routes, top, from, to)
  }
}

proof fn region_has_all_above(routes: Routes, region: [Node]) {
  require routes.is_closed(region)
  claim every from: Node, to: Node {
    if routes.leads_to(from, to) and routes.is_in(to, region) {
      routes.is_in(from, region) or routes.is_unnamed(from)
    }
  }

  unnamed_above(routes)
  stays_inside(routes, node => not routes.is_in(node, region) and not routes.is_unnamed(node))
}

// Whether the node's own row, as an address or a fallback, names this domain or an address there.
spec fn Routes.names_domain(self, node: Node, domain: DomainName) -> Bool {
  match node {
    :at(address) => @row(address) is some(route) and route.targets.any(it => it.domain == domain)
    :rest(name) => match @fallbacks.row(name) {
      none => false
      some(:domain(other)) => other == domain
      some(:targets(targets)) => targets.any(it => it.domain == domain)
    }
  }
}

spec fn Routes.uses_rest(self, node: Node, domain: DomainName) -> Bool {
  any to: Node { @sends(node, to) and @stands_for(:rest(domain), to) }
}

spec fn RestCache.is_sound(self, routes: Routes) -> Bool {
  every node: Node, domain: DomainName {
    if @lacking.get(node) is some(domains) and routes.uses_rest(node, domain) {
      domains.has(domain)
    }
  }
}

// Mail only gets to the names that a domain lacks by a row that names the domain.
proof fn only_rows_lead_to_the_rest(routes: Routes, domain: DomainName) {
  claim every from: Node, to: Node {
    if routes.stands_for(:rest(domain), to) and routes.sends(from, to) {
      routes.names_domain(from, domain)
        or (from is :at(address)
          and routes.lacks(address)
          and (address.domain == domain
            or (routes.names_domain(:rest(address.domain), domain)
              and routes.sends(:rest(address.domain), :rest(domain)))))
    }
  }
}

// ## Walking down

spec fn Routes.leads_into_circle(self, from: Node) -> Bool {
  any node: Node { @leads_to(from, node) and @is_above(node, node) }
}

// Whether each of these comes after those of its targets that are in the region.
spec fn Routes.is_bottom_up(self, order: [Node], region: [Node]) -> Bool {
  every at, node in order {
    every to: Node {
      if @sends(node, to) and @is_in(to, region) {
        any earlier in 0..at { order[earlier] == to }
      }
    }
  }
}

// Whether the start leads to each of these, and each that's entered is above all that follow it.
spec fn Routes.is_a_descent(self, waiting: [Visit], start: Node) -> Bool {
  every later, visit in waiting {
    @leads_to(start, visit.node) and every at in 0..later {
      if waiting[at].is_entered { @is_above(waiting[at].node, visit.node) }
    }
  }
}

// Whether the targets of each that's entered are done, or will be before it is.
spec fn Routes.awaits_targets(self, waiting: [Visit], done: [Node], region: [Node]) -> Bool {
  every at, visit in waiting {
    every to: Node {
      if visit.is_entered and @sends(visit.node, to) and @is_in(to, region) {
        done.has(to) or any later in at + 1..waiting.size { waiting[later].node == to }
      }
    }
  }
}

proof fn entering(
  routes: Routes,
  start: Node,
  before: [Visit],
  visit: Visit,
  below: [Node],
  after: [Visit],
  done: [Node],
  region: [Node],
) {
  require routes.is_a_descent(before + [visit], start),
    routes.awaits_targets(before + [visit], done, region)
  require every to: Node {
    below.has(to) == (routes.sends(visit.node, to) and routes.is_in(to, region))
  }

  require after
    == before
      + [Visit { node: visit.node, is_entered: true }]
      + below.map(node => Visit { node, is_entered: false })
  claim routes.is_a_descent(after, start) and routes.awaits_targets(after, done, region)

  first_hop(routes, visit.node, visit.node)
  prove every from: Node, to: Node {
    if routes.leads_to(from, visit.node) and routes.sends(visit.node, to) {
      routes.leads_to(from, to) and routes.is_above(from, to)
    }
  } by {
    last_hop(routes, from, visit.node, to)
  }
}

proof fn order_has_no_circle(routes: Routes, order: [Node], region: [Node], at: Int) {
  require routes.is_closed(region), routes.is_bottom_up(order, region)
  require order.all_distinct(node => node), 0 <= at < order.size, routes.is_in(order[at], region)
  require not routes.is_unnamed(order[at])
  claim not routes.is_above(order[at], order[at])

  unnamed_above(routes)
  region_has_all_above(routes, region)
  prove every a: Node, b: Node {
    if routes.sends(a, b) and routes.leads_to(b, order[at]) { routes.leads_to(a, order[at]) }
  } by {
    first_hop(routes, a, order[at])
  }

  (earlier, last) = (order[..at], order[at])
  stays_inside(
    routes,
    node => not routes.is_unnamed(node) and (earlier.has(node) or not routes.leads_to(node, last)),
  )
}

// Whether all that's above any of these ends is in the region, if a list leads to it.
spec fn Routes.has_all_above(self, region: [Node], ends: [Node]) -> Bool {
  every from: Node {
    if @is_above_any(from, ends) { @is_in(from, region) or @is_unnamed(from) }
  }
}

proof fn region_from_just_above(routes: Routes, region: [Node], ends: [Node]) {
  require routes.is_closed(region)
  require every end in ends {
    every from: Node {
      if routes.sends(from, end) { region.has(from) or routes.is_unnamed(from) }
    }
  }

  claim routes.has_all_above(region, ends)

  unnamed_above(routes)
  region_has_all_above(routes, region)
  prove every from: Node, end: Node {
    if ends.has(end) and routes.is_above(from, end) {
      routes.is_in(from, region) or routes.is_unnamed(from)
    }
  } by {
    has_last_hop(routes, from, end)
  }
}

proof fn above_by_targets(routes: Routes, order: [Node], region: [Node], at: Int, ends: [Node]) {
  require routes.is_bottom_up(order, region),
    routes.has_all_above(region, ends),
    0 <= at < order.size
  claim every to: Node {
    if routes.sends(order[at], to) and (ends.has(to) or routes.is_above_any(to, ends)) {
      routes.is_above_any(order[at], ends)
    }
  }

  claim if routes.is_above_any(order[at], ends) and not routes.is_unnamed(order[at]) {
    any to: Node {
      routes.sends(order[at], to)
        and (ends.has(to)
          or (order[..at].has(to) and routes.is_above_any(to, ends) and not routes.is_unnamed(to)))
    }
  }

  unnamed_above(routes)
  prove every to: Node, end: Node {
    routes.leads_to(to, end) == (to == end or routes.is_above(to, end))
  } by {
    first_hop(routes, to, end)
  }
}
