// Facts about where mail leads, which the other proofs build on.
part of routing

pub proof fn first_hop(routes: Routes, from: Node, to: Node) {
  claim routes.leads_to(from, to) == (from == to or routes.is_above(from, to))

  prove every next: Node, hops: Hops {
    if routes.sends(from, next) and routes.leads_in(next, to, hops) { routes.leads_to(from, to) }
  } by {
    prove routes.leads_in(from, to, Hops { count: max(hops.count, 0) + 1 })
  }
}

// This is induction along a path. If no hop leaves a group of nodes, then no path does.
pub proof fn stays_inside(routes: Routes, is_inside: fn(Node) -> Bool) {
  require every from: Node, to: Node {
    if is_inside(from) and routes.sends(from, to) { is_inside(to) }
  }

  claim every from: Node, to: Node {
    if is_inside(from) and routes.leads_to(from, to) { is_inside(to) }
  }

  prove every from: Node, to: Node, hops: Hops {
    if is_inside(from) and routes.leads_in(from, to, hops) { is_inside(to) }
  } by {
    path_stays_inside(routes, is_inside, from, to, hops)
  }
}

proof fn path_stays_inside(
  routes: Routes,
  is_inside: fn(Node) -> Bool,
  from: Node,
  to: Node,
  hops: Hops,
) {
  require every a: Node, b: Node {
    if is_inside(a) and routes.sends(a, b) { is_inside(b) }
  }

  claim if is_inside(from) and routes.leads_in(from, to, hops) { is_inside(to) }
  decreases hops.count

  if hops.count > 0 {
    fewer = Hops { count: hops.count - 1 }
    prove every next: Node {
      if is_inside(next) and routes.leads_in(next, to, fewer) { is_inside(to) }
    } by {
      path_stays_inside(routes, is_inside, next, to, fewer)
    }
  }
}

pub proof fn paths_join(routes: Routes, from: Node, middle: Node, to: Node) {
  claim if routes.leads_to(from, middle) and routes.leads_to(middle, to) {
    routes.leads_to(from, to)
  }

  prove every a: Node, b: Node {
    if routes.sends(a, b) and routes.leads_to(b, to) { routes.leads_to(a, to) }
  } by {
    first_hop(routes, a, to)
  }

  stays_inside(routes, node => not routes.leads_to(node, to))
}

pub proof fn last_hop(routes: Routes, from: Node, middle: Node, to: Node) {
  claim if routes.leads_to(from, middle) and routes.sends(middle, to) {
    routes.leads_to(from, to) and routes.is_above(from, to)
  }

  first_hop(routes, middle, to)
  first_hop(routes, from, middle)
  prove every next: Node {
    if routes.leads_to(next, middle) and routes.leads_to(middle, to) { routes.leads_to(next, to) }
  } by {
    paths_join(routes, next, middle, to)
  }
}

pub proof fn has_last_hop(routes: Routes, from: Node, to: Node) {
  require routes.is_above(from, to)
  claim any last: Node { routes.leads_to(from, last) and routes.sends(last, to) }

  first_hop(routes, from, from)
  prove every a: Node, b: Node {
    if routes.leads_to(from, a) and routes.sends(a, b) { routes.leads_to(from, b) }
  } by {
    last_hop(routes, from, a, b)
  }

  if every last: Node { not (routes.leads_to(from, last) and routes.sends(last, to)) } {
    stays_inside(routes, node => node != to and routes.leads_to(from, node))
  }
}

pub proof fn stays_above(routes: Routes, from: Node, middle: Node, to: Node) {
  require routes.leads_to(from, middle), routes.is_above(middle, to)
  claim routes.is_above(from, to)

  has_last_hop(routes, middle, to)
  prove every last: Node {
    if routes.leads_to(middle, last) and routes.sends(last, to) { routes.is_above(from, to) }
  } by {
    paths_join(routes, from, middle, last)
    last_hop(routes, from, last, to)
  }
}

// A node reaches all the recipients that one below it does.
pub proof fn more_above(routes: Routes, from: Node, below: Node, limit: Int) {
  require routes.leads_to(from, below)
  claim if routes.reaches_at_most(from, limit) { routes.reaches_at_most(below, limit) }

  prove every to: Node {
    if routes.leads_to(below, to) { routes.leads_to(from, to) }
  } by {
    paths_join(routes, from, below, to)
  }
}

// Where a node's mail goes depends only on the routes below it.
pub proof fn same_below(one: Routes, other: Routes, from: Node) {
  require every stop: Node {
    if one.leads_to(from, stop) { one.way_of(stop) == other.way_of(stop) }
  }

  claim every to: Node { one.leads_to(from, to) == other.leads_to(from, to) }
  claim every to: Node { one.is_above(from, to) == other.is_above(from, to) }
  claim every limit: Int {
    one.reaches_at_most(from, limit) == other.reaches_at_most(from, limit)
  }

  first_hop(one, from, from)
  first_hop(other, from, from)
  prove every a: Node, b: Node {
    if one.leads_to(from, a) and other.leads_to(from, a) and one.sends(a, b) {
      one.leads_to(from, b)
        and other.leads_to(from, b)
        and one.is_above(from, b)
        and other.is_above(from, b)
    }
  } by {
    last_hop(one, from, a, b)
  }

  stays_inside(one, stop => one.leads_to(from, stop) and other.leads_to(from, stop))
  stays_inside(other, stop => one.leads_to(from, stop) and other.leads_to(from, stop))
  prove every to: Node { one.is_above(from, to) == other.is_above(from, to) } by {
    if one.is_above(from, to) { has_last_hop(one, from, to) }
    if other.is_above(from, to) { has_last_hop(other, from, to) }
  }
}
