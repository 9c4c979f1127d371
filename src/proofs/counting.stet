// Why a Tally's counts are right.
part of counting

spec fn Tally.names(self) -> [Node] { @nodes.keys() }

// Whether `ends` and `via` give just the recipients of the node with this number.
spec fn fits(routes: Routes, names: [Node], number: Int, ends: [Int], via: [Int]) -> Bool {
  0 <= number < names.size
    and (every end in ends {
      0 <= end <= number and routes.delivers(names[number], names[end])
    })
    and (every next in via {
      0 <= next < number and routes.leads_to(names[number], names[next])
    })
    and every to: Node {
      if routes.delivers(names[number], to) {
        (any end in ends { names[end] == to })
          or any next in via { routes.delivers(names[next], to) }
      }
    }
}

spec fn Tally.is_mapped(self) -> Bool {
  @nodes.size == @reaches.size
    and every number, reach in @reaches { fits(@routes, @names(), number, reach.ends, reach.via) }
}

// A bound within the limit is an upper bound, and any other means that the node is over it.
spec fn Tally.has_bound(self, number: Int) -> Bool {
  node = @names().get(number) else return false
  reach = @reaches.get(number) else return false
  if reach.bound > @limit { return not @routes.reaches_at_most(node, @limit) }
  @routes.reaches_at_most(node, reach.bound)
}

spec fn Tally.has_bounds_below(self, count: Int) -> Bool {
  every number in 0..count { @has_bound(number) }
}

// ## Adding a node

proof fn new_reach_fits(routes: Routes, names: [Node], node: Node, targets: [Node], reach: Reach) {
  require every target: Node { targets.has(target) == routes.sends(node, target) }
  require reach.via.size == targets.size
  require every at, next in reach.via { 0 <= next < names.size and names[next] == targets[at] }
  require reach.ends == if routes.receives(node) { [names.size] } else { [] }
  claim fits(routes, names + [node], names.size, reach.ends, reach.via)

  routing.first_hop(routes, node, node)

  prove every to: Node {
    if routes.delivers(node, to) {
      to == node or any next in reach.via { routes.delivers(names[next], to) }
    }
  }
}

proof fn growing_keeps_the_map(before: Tally, after: Tally, node: Node, reach: Reach) {
  require identical(after.routes, before.routes), after.limit == before.limit
  require after.names() == before.names() + [node],
    identical(after.reaches, before.reaches + [reach])
  require before.is_mapped(), before.has_bounds_below(before.reaches.size)
  require fits(before.routes, before.names() + [node], before.reaches.size, reach.ends, reach.via)
  claim after.is_mapped() and after.has_bounds_below(before.reaches.size)
}

spec fn all_reach_at_most(routes: Routes, nodes: [Node], limit: Int) -> Bool {
  any roll: Roll { is_roll_for(routes, nodes, limit, roll) }
}

spec fn is_roll_for(routes: Routes, nodes: [Node], limit: Int, roll: Roll) -> Bool {
  roll.nodes.size <= limit and every from in nodes { routes.is_covered(from, roll) }
}

proof fn none_reach_nobody(routes: Routes) {
  claim all_reach_at_most(routes, [], 0)

  prove is_roll_for(routes, [], 0, Roll { nodes: [] })
}

proof fn bounds_add_up(routes: Routes, done: [Node], total: Int, next: Node, bound: Int) {
  require all_reach_at_most(routes, done, total), routes.reaches_at_most(next, bound)
  claim all_reach_at_most(routes, done + [next], total + bound)

  prove every first: Roll, second: Roll {
    if is_roll_for(routes, done, total, first)
        and second.nodes.size <= bound
        and routes.is_covered(next, second) {
      all_reach_at_most(routes, done + [next], total + bound)
    }
  } by {
    prove is_roll_for(routes, done + [next], total + bound, Roll {
      nodes: first.nodes + second.nodes,
    })
  }
}

proof fn bound_from_targets(routes: Routes, node: Node, targets: [Node], total: Int) {
  require every target: Node {
    if routes.sends(node, target) { targets.has(target) }
  }

  require all_reach_at_most(routes, targets, total)
  claim routes.reaches_at_most(node, if routes.receives(node) { total + 1 } else { total })

  prove every roll: Roll {
    if is_roll_for(routes, targets, total, roll) {
      routes.reaches_at_most(node, if routes.receives(node) { total + 1 } else { total })
    }
  } by {
    whole = if routes.receives(node) { Roll { nodes: roll.nodes + [node] } } else { roll }

    prove every to: Node {
      if routes.delivers(node, to) { whole.nodes.has(to) }
    }
  }
}

// ## Counting exactly

proof fn walk_misses_nobody(tally: Tally, stops: [Int], found: [Int], number: Int, to: Node) {
  require tally.is_mapped(), stops.has(number)
  require every stop in stops { 0 <= stop < tally.reaches.size }
  require every stop in stops {
    every next in tally.reaches[stop].via { stops.has(next) }
  }

  require every stop in stops {
    every end in tally.reaches[stop].ends { found.has(end) }
  }

  claim if tally.routes.delivers(tally.names()[number], to) {
    any end in found { 0 <= end < tally.reaches.size and tally.names()[end] == to }
  }

  decreases number

  reach = tally.reaches[number]
  if reach.via.first_where(next => tally.routes.delivers(tally.names()[next], to)) is some(next) {
    walk_misses_nobody(tally, stops, found, next, to)
  }
}

proof fn count_is_exact(routes: Routes, names: [Node], number: Int, ends: [Int]) {
  require fits(routes, names, number, ends, [])
  require names.all_distinct(name => name), ends.all_distinct(end => end)
  claim every limit: Int {
    routes.reaches_at_most(names[number], limit) == (ends.size <= limit)
  }

  recipients = ends.map(end => names[end])
  prove routes.is_covered(names[number], Roll { nodes: recipients })
  prove every roll: Roll {
    if routes.is_covered(names[number], roll) { ends.size <= roll.nodes.size }
  } by {
    pigeonhole(recipients, name => name, roll.nodes)
  }
}
