// Why the checks in changes.stet and lists.stet are enough.
part of routing

spec fn Routes.is_above_any(self, from: Node, ends: [Node]) -> Bool {
  any end in ends { @is_above(from, end) }
}

// Whether these routes and their limit are the same as before, except where this node stands.
spec fn Routes.differs_only_at(self, before: Routes, node: Node) -> Bool {
  @max_recipients == before.max_recipients and every other: Node {
    @stands_for(node, other) or @way_of(other) == before.way_of(other)
  }
}

// Missing names are left out, since one is only over the limit if something else is.
spec fn Routes.is_only_over_at(self, nodes: [Node]) -> Bool {
  every node: Node {
    if @is_over(node) { nodes.has(node) or @is_missing_name(node) }
  }
}

// ## Changing one address or fallback

proof fn an_address_is_one_node(before: Routes, after: Routes, address: Address) {
  require after.is_edit_of(before, address)
  claim after.differs_only_at(before, :at(address))
}

proof fn a_fallback_is_the_rest(before: Routes, after: Routes, domain: DomainName) {
  require after.is_fallback_edit_of(before, domain)
  claim after.differs_only_at(before, :rest(domain))
}

// Only what leads to the change can be on a new circle, or reach more.
proof fn only_upstream_matters(before: Routes, after: Routes, node: Node, region: [Node]) {
  require after.differs_only_at(before, node), after.is_closed(region), region.has(node)
  claim if before.is_within_limit() { after.is_only_over_at(region) }
  claim if before.has_no_circle() {
    every from: Node {
      if after.is_above(from, from) { after.is_in(from, region) or after.is_missing_name(from) }
    }
  }

  region_has_all_above(after, region)
  prove every from: Node {
    if not after.is_in(from, region) and not after.is_missing_name(from) {
      after.is_over(from) == before.is_over(from)
        and after.is_above(from, from) == before.is_above(from, from)
    }
  } by {
    same_below(after, before, from)
  }
}

// Two nodes that lead to each other are both on a circle, if either is.
proof fn same_circle(routes: Routes, one: Node, other: Node) {
  require routes.is_above(one, one), routes.leads_to(one, other), routes.leads_to(other, one)
  claim routes.is_above(other, other)

  if one != other { stays_above(routes, other, one, other) }
}

// A circle whose nodes all send as they did was there before.
proof fn circle_is_old(before: Routes, after: Routes, from: Node) {
  require after.is_above(from, from)
  require every stop: Node {
    if after.leads_to(from, stop) and after.leads_to(stop, from) {
      after.way_of(stop) == before.way_of(stop)
    }
  }

  claim before.is_above(from, from)

  prove every a: Node, b: Node {
    if after.leads_to(from, a)
        and after.sends(a, b)
        and (before.leads_to(from, a) or not after.leads_to(a, from)) {
      after.leads_to(from, b)
        and ((before.leads_to(from, b) and before.is_above(from, b)) or not after.leads_to(b, from))
    }
  } by {
    last_hop(before, from, a, b)
    first_hop(after, a, from)
  }

  stays_inside(
    after,
    stop => after.leads_to(from, stop)
      and (before.leads_to(from, stop) or not after.leads_to(stop, from)),
  )
  has_last_hop(after, from, from)
}

// Unless the change makes an alias domain, a new circle goes through the changed node itself.
proof fn circle_has_the_change(before: Routes, after: Routes, node: Node, from: Node) {
  require after.differs_only_at(before, node), before.has_no_circle(), after.is_above(from, from)
  require not (node is :rest(domain) and after.fallbacks.row(domain) is some(:domain(_)))
  claim after.leads_to(from, node) and after.leads_to(node, from)

  prove every stop: Node {
    if after.stands_for(node, stop) and after.leads_to(from, stop) and after.leads_to(stop, from) {
      after.leads_to(from, node) and after.leads_to(node, from)
    }
  } by {
    last_hop(after, from, stop, node)
  }

  if not (after.leads_to(from, node) and after.leads_to(node, from)) {
    circle_is_old(before, after, from)
  }
}

// So it's enough to look down from that node's targets.
proof fn targets_show_circles(before: Routes, after: Routes, node: Node, region: [Node]) {
  require after.differs_only_at(before, node), after.is_closed(region), region.has(node)
  require not (node is :rest(domain) and after.fallbacks.row(domain) is some(:domain(_)))
  claim if before.has_no_circle() {
    every to: Node {
      if after.sends(node, to) and after.leads_into_circle(to) { after.is_above(to, to) }
    }
  }

  claim if before.has_no_circle() and not after.has_no_circle() {
    any to: Node {
      after.sends(node, to)
        and after.is_in(to, region)
        and not after.is_unnamed(to)
        and after.is_above(to, to)
    }
  }

  if before.has_no_circle() {
    region_has_all_above(after, region)
    circles_have_more_than_missing_names(after)
    unnamed_above(after)
    prove every from: Node {
      if after.is_above(from, from) { after.leads_to(from, node) and after.is_above(node, node) }
    } by {
      circle_has_the_change(before, after, node, from)
      same_circle(after, from, node)
    }

    prove every to: Node, from: Node {
      if after.leads_to(to, from) and after.leads_to(from, node) { after.leads_to(to, node) }
    } by {
      paths_join(after, to, from, node)
    }
  }
}

// ## Why the missing names needn't be tried one by one

// A circle of nothing but missing names goes through alias domains, so their rests make one too.
proof fn rest_has_the_circle(routes: Routes, address: Address) {
  require routes.is_above(:at(address), :at(address))
  require every node: Node {
    if routes.is_above(node, node) { routes.is_missing_name(node) }
  }

  claim routes.is_above(:rest(address.domain), :rest(address.domain))

  (from, rest) = (Node.at(address), Node.rest(address.domain))
  first_hop(routes, from, from)
  first_hop(routes, rest, rest)
  prove every a: Node, b: Node {
    if routes.leads_to(from, a)
        and routes.sends(a, b)
        and (routes.leads_to(rest, rest_of(a)) or not routes.leads_to(a, from)) {
      routes.leads_to(from, b)
        and ((routes.leads_to(rest, rest_of(b)) and routes.is_above(rest, rest_of(b)))
          or not routes.leads_to(b, from))
    }
  } by {
    last_hop(routes, from, a, b)
    first_hop(routes, a, from)
    if routes.leads_to(b, from) {
      same_circle(routes, from, a)
      prove routes.sends(rest_of(a), rest_of(b))
    }
  }

  stays_inside(
    routes,
    stop => routes.leads_to(from, stop)
      and (routes.leads_to(rest, rest_of(stop)) or not routes.leads_to(stop, from)),
  )
  has_last_hop(routes, from, from)
}

spec fn rest_of(node: Node) -> Node {
  if node is :at(address) { :rest(address.domain) } else { node }
}

proof fn circles_have_more_than_missing_names(routes: Routes) {
  claim routes.has_no_circle() or any node: Node {
    routes.is_above(node, node) and not routes.is_missing_name(node)
  }

  if every node: Node {
    if routes.is_above(node, node) { routes.is_missing_name(node) }
  } {
    prove every address: Address {
      if routes.is_above(:at(address), :at(address)) {
        routes.is_above(:rest(address.domain), :rest(address.domain))
      }
    } by {
      rest_has_the_circle(routes, address)
    }
  }
}

// A missing name reaches itself, nobody, or just what the one node that it's passed to does.
proof fn missing_names_reach_no_more(routes: Routes) {
  claim if routes.is_only_over_at([]) { routes.is_within_limit() }

  if routes.is_only_over_at([]) {
    prove every from: Node {
      if routes.is_over(from) { not routes.receives(from) }
    } by {
      no_route_reaches_one(routes, from)
    }

    // So mail from a name that's over would only ever go on to others that are, and reach nobody.
    prove every from: Node, next: Node {
      if routes.is_over(from) and routes.sends(from, next) { routes.is_over(next) }
    }

    stays_inside(routes, node => routes.is_over(node))
  }
}

// ## Cutting back

proof fn cutting_an_address_back(before: Routes, after: Routes, address: Address) {
  require after.is_edit_of(before, address)
  require before.is_cut_back_by(address, after.addresses.row(address), after.row(address))
  claim if before.has_no_circle() { after.has_no_circle() }
  claim if before.is_within_limit() { after.is_within_limit() }

  cutting_back_is_safe(before, after)
}

proof fn cutting_a_fallback_back(before: Routes, after: Routes, domain: DomainName) {
  require after.is_fallback_edit_of(before, domain)
  require before.is_fallback_cut_back_by(domain, after.fallbacks.row(domain))
  claim if before.has_no_circle() { after.has_no_circle() }
  claim if before.is_within_limit() { after.is_within_limit() }

  cutting_back_is_safe(before, after)
}

// With no new hop and no new recipient, there's no new path, and nobody reaches more.
proof fn cutting_back_is_safe(before: Routes, after: Routes) {
  require after.max_recipients == before.max_recipients
  require every from: Node, to: Node {
    if after.sends(from, to) { before.sends(from, to) }
  }

  require every node: Node {
    if after.receives(node) { before.receives(node) }
  }

  claim if before.has_no_circle() { after.has_no_circle() }
  claim if before.is_within_limit() { after.is_within_limit() }

  fewer_hops_make_no_path(before, after)
}

proof fn fewer_hops_make_no_path(before: Routes, after: Routes) {
  require every from: Node, to: Node {
    if after.sends(from, to) { before.sends(from, to) }
  }

  claim if before.has_no_circle() { after.has_no_circle() }
  claim every from: Node, to: Node {
    if after.leads_to(from, to) { before.leads_to(from, to) }
  }

  prove every from: Node, to: Node {
    if after.leads_to(from, to) { before.leads_to(from, to) }
  } by {
    first_hop(before, from, from)
    prove every a: Node, b: Node {
      if before.leads_to(from, a) and before.sends(a, b) { before.leads_to(from, b) }
    } by {
      last_hop(before, from, a, b)
    }

    stays_inside(after, stop => before.leads_to(from, stop))
  }
}

// ## Taking an address off lists

// Nor does it add a recipient, except for a mailbox whose forwarding has ended.
proof fn taking_off_adds_no_hop(before: Routes, after: Routes, leaver: Address, lists: Lists) {
  require after.is_without(before, leaver, lists)
  claim every from: Node, to: Node {
    if after.sends(from, to) { before.sends(from, to) }
  }

  claim every node: Node {
    if after.receives(node) and not before.receives(node) {
      node is :at(address)
        and lists.addresses.has(address)
        and after.row(address) is none
        and before.only_forwards_to(address, leaver)
    }
  }
}

// With no new hop, only what leads to a new recipient can reach more.
proof fn only_new_recipients_matter(before: Routes, after: Routes, region: [Node]) {
  require after.max_recipients == before.max_recipients, after.is_closed(region)
  require every from: Node, to: Node {
    if after.leads_to(from, to) { before.leads_to(from, to) }
  }

  require every node: Node {
    if after.receives(node) { before.receives(node) or region.has(node) }
  }

  claim if before.is_within_limit() { after.is_only_over_at(region) }

  region_has_all_above(after, region)
}

// ## Changing the limit

proof fn no_route_reaches_one(routes: Routes, node: Node) {
  claim if routes.way_of(node) is :kept { routes.reaches_at_most(node, 1) }

  prove if routes.way_of(node) is :kept { routes.is_covered(node, Roll { nodes: [node] }) }
}

// The limit doesn't change where mail goes, and only a node with a route can be over it.
proof fn only_routes_matter(before: Routes, after: Routes) {
  require after.has_routes_of(before)
  claim if before.has_no_circle() { after.has_no_circle() }
  claim if before.is_within_limit() and after.max_recipients >= before.max_recipients {
    after.is_within_limit()
  }

  claim every from: Node {
    if after.is_over(from) { after.way_of(from) is not :kept }
  }

  prove every from: Node {
    after.is_above(from, from) == before.is_above(from, from)
      and after.reaches_at_most(from, before.max_recipients)
        == before.reaches_at_most(from, before.max_recipients)
  } by {
    same_below(after, before, from)
  }

  prove every from: Node {
    if after.way_of(from) is :kept { after.reaches_at_most(from, 1) }
  } by {
    no_route_reaches_one(after, from)
  }
}

pub proof fn new_routes_are_safe() {
  claim Routes().has_no_circle() and Routes().is_within_limit()

  prove every from: Node { Routes().reaches_at_most(from, 1) } by {
    no_route_reaches_one(Routes(), from)
  }
}

// ## Choosing a node

// With no circle, some node of any list is above none of the others.
proof fn has_a_lowest(routes: Routes, nodes: [Node]) {
  require routes.has_no_circle(), nodes.size > 0
  claim any low in nodes {
    every other in nodes { not routes.is_above(low, other) }
  }

  decreases nodes.size

  (last, rest) = (nodes[nodes.size - 1], nodes[..nodes.size - 1])
  if rest.size > 0 {
    has_a_lowest(routes, rest)
    prove every low: Node, other: Node {
      if routes.is_above(low, last) and routes.is_above(last, other) { routes.is_above(low, other) }
    } by {
      first_hop(routes, low, last)
      stays_above(routes, low, last, other)
    }
  }
}
