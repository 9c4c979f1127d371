// Why the checks in routing.stet are enough.
part of routing

spec fn Routes.is_above_any(self, from: Node, ends: [Node]) -> Bool {
  any end in ends { @is_above(from, end) }
}

spec fn Routes.differs_only_at(self, before: Routes, node: Node) -> Bool {
  @max_recipients == before.max_recipients
    and every other: Node { other == node or @way_of(other) == before.way_of(other) }
}

spec fn Routes.is_only_over_at(self, nodes: [Node]) -> Bool {
  every node: Node {
    if @is_over(node) { nodes.has(node) }
  }
}

proof fn walk_is_exact(routes: Routes, from: Node, found: Set<Node>) {
  require found.has(from)
  require every a: Node, b: Node {
    if found.has(a) and routes.sends(a, b) { found.has(b) }
  }

  require every at, stop in found.keys() {
    stop == from or any earlier in 0..at { routes.sends(found.keys()[earlier], stop) }
  }

  claim every to: Node { found.has(to) == routes.leads_to(from, to) }

  stays_inside(routes, stop => found.has(stop))
  first_found_are_reached(routes, from, found.keys(), found.size)
}

proof fn first_found_are_reached(routes: Routes, from: Node, found: [Node], count: Int) {
  require 0 <= count <= found.size
  require every at, stop in found {
    stop == from or any earlier in 0..at { routes.sends(found[earlier], stop) }
  }

  claim every at in 0..count { routes.leads_to(from, found[at]) }
  decreases count

  if count > 0 {
    first_found_are_reached(routes, from, found, count - 1)
    prove every earlier in 0..count - 1 {
      if routes.sends(found[earlier], found[count - 1]) { routes.leads_to(from, found[count - 1]) }
    } by {
      last_hop(routes, from, found[earlier], found[count - 1])
    }
  }
}

// ## Changing one route

// A path that's new goes through the changed node.
proof fn path_is_old(before: Routes, after: Routes, node: Node, from: Node, to: Node) {
  require after.differs_only_at(before, node)
  claim if after.is_above(from, to) {
    before.is_above(from, to) or (after.leads_to(from, node) and after.is_above(node, to))
  }

  first_hop(after, from, from)
  prove every a: Node, b: Node {
    if after.leads_to(from, a)
        and after.sends(a, b)
        and (before.leads_to(from, a) or (after.leads_to(from, node) and after.leads_to(node, a))) {
      after.leads_to(from, b)
        and ((before.leads_to(from, b) and before.is_above(from, b))
          or (after.leads_to(from, node) and after.leads_to(node, b) and after.is_above(node, b)))
    }
  } by {
    last_hop(after, from, a, b)
  }

  stays_inside(
    after,
    stop => after.leads_to(from, stop)
      and (before.leads_to(from, stop)
        or (after.leads_to(from, node) and after.leads_to(node, stop))),
  )
  if after.is_above(from, to) { has_last_hop(after, from, to) }
}

// A new circle would go through the changed node, and only what leads there can reach more.
proof fn only_upstream_matters(before: Routes, after: Routes, node: Node) {
  require after.differs_only_at(before, node)
  claim if before.has_no_circle() and not after.is_above(node, node) { after.has_no_circle() }
  claim if before.is_within_limit() {
    every from: Node {
      if after.is_over(from) { after.leads_to(from, node) }
    }
  }

  prove every from: Node {
    if after.is_above(from, from) { before.is_above(from, from) or after.is_above(node, node) }
  } by {
    path_is_old(before, after, node, from, from)
    prove every next: Node {
      if after.leads_to(next, from) and after.leads_to(from, node) { after.leads_to(next, node) }
    } by {
      paths_join(after, next, from, node)
    }
  }

  prove every from: Node {
    if not after.leads_to(from, node) { after.is_over(from) == before.is_over(from) }
  } by {
    same_below(after, before, from)
  }
}

// With no new hop and no new recipient, there's no new path, and nobody reaches more.
proof fn cutting_back_is_safe(before: Routes, after: Routes) {
  require after.max_recipients == before.max_recipients
  require every from: Node, to: Node {
    if after.sends(from, to) { before.sends(from, to) }
  }

  require every node: Node {
    if after.receives(node) { before.receives(node) }
  }

  claim if before.has_no_circle() { after.has_no_circle() }
  claim if before.is_within_limit() { after.is_within_limit() }

  prove every from: Node, to: Node {
    if after.leads_to(from, to) { before.leads_to(from, to) }
  } by {
    first_hop(before, from, from)
    prove every a: Node, b: Node {
      if before.leads_to(from, a) and before.sends(a, b) { before.leads_to(from, b) }
    } by {
      last_hop(before, from, a, b)
    }

    stays_inside(after, stop => before.leads_to(from, stop))
  }
}

// ## Changing the limit

proof fn no_route_reaches_one(routes: Routes, node: Node) {
  require routes.way_of(node) is :kept
  claim routes.reaches_at_most(node, 1)

  prove routes.is_covered(node, Roll { nodes: [node] })
}

// The limit doesn't change where mail goes, and only a node with a route can be over it.
proof fn only_routes_matter(before: Routes, after: Routes) {
  require after.has_routes_of(before)
  claim if before.has_no_circle() { after.has_no_circle() }
  claim if before.is_within_limit() and after.max_recipients >= before.max_recipients {
    after.is_within_limit()
  }

  claim every from: Node {
    if after.is_over(from) { after.way_of(from) is not :kept }
  }

  prove every from: Node {
    after.is_above(from, from) == before.is_above(from, from)
      and after.reaches_at_most(from, before.max_recipients)
        == before.reaches_at_most(from, before.max_recipients)
  } by {
    same_below(after, before, from)
  }

  prove every from: Node {
    if after.way_of(from) is :kept { after.reaches_at_most(from, 1) }
  } by {
    no_route_reaches_one(after, from)
  }
}

pub proof fn new_routes_are_safe() {
  claim Routes().has_no_circle() and Routes().is_within_limit()

  prove every from: Node { Routes().reaches_at_most(from, 1) } by {
    no_route_reaches_one(Routes(), from)
  }
}

// ## Choosing a node

// With no circle, some node of any list is above none of the others.
proof fn has_a_lowest(routes: Routes, nodes: [Node]) {
  require routes.has_no_circle(), nodes.size > 0
  claim any low in nodes {
    every other in nodes { not routes.is_above(low, other) }
  }

  decreases nodes.size

  (last, rest) = (nodes[nodes.size - 1], nodes[..nodes.size - 1])
  if rest.size > 0 {
    has_a_lowest(routes, rest)
    prove every low: Node, other: Node {
      if routes.is_above(low, last) and routes.is_above(last, other) { routes.is_above(low, other) }
    } by {
      first_hop(routes, low, last)
      stays_above(routes, low, last, other)
    }
  }
}
