// Walks down the routes: for a preview, to find a circle, and to choose the address that a refusal
// names. The last two stay inside a region, which upstream.stet explains and finds. No walk
// recurses, since a chain may be too long for that.
part of routing

// The node, and all that its mail passes through or ends at.
pub fn Routes.downstream(self, node: Node) -> Set<Node> {
  claim every to: Node { result.has(to) == @leads_to(node, to) }

  // A proof can't use `graph.reachable` here, since it doesn't know that reading a table returns.
  var found = Set.of([copy node]), waiting = found.keys()
  while waiting.pop() is some(from) {
    invariant found.has(node) and every each in waiting { found.has(each) }
    invariant every to: Node {
      if found.has(to) { @leads_to(node, to) }
    }

    invariant every done: Node, to: Node {
      if @sends(done, to) and found.has(done) and not waiting.has(done) { found.has(to) }
    }

    targets = @targets(from).filter(to => not found.has(to))
    prove every to: Node {
      if @sends(from, to) { @leads_to(node, to) }
    } by {
      last_hop(self, node, from, to)
    }

    found.extend(targets)
    waiting.append(targets)
  }

  proof stays_inside(self, stop => found.has(stop))
  found
}

// Mail from `start` gets into a circle.
data Circle { start: Node }

// A node that's waiting for its targets to be looked at, or if it's entered, to be finished.
data Visit { node: Node, is_entered: Bool }

// The part of the region that these lead to, with each node after its targets.
fn Routes.bottom_up(self, starts: [Node], region: Set<Node>) -> Set<Node> {
  claim if succeeds { @is_bottom_up(result.keys(), region.keys()) }
  claim if succeeds {
    every start in starts {
      if @is_in(start, region.keys()) { result.has(start) }
    }
  }

  claim if fails circle {
    starts.has(circle.start) and @leads_into_circle(circle.start)
  }

  var order = Set<Node>()
  for start in starts {
    if @is_inside(start, region) and not @add_bottom_up(start, region, edit order) {
      fail Circle { start }
    }
  }

  order
}

// Returns false if it meets a circle.
fn Routes.add_bottom_up(self, start: Node, region: Set<Node>, edit order: Set<Node>) -> Bool {
  proved require @is_bottom_up(order.keys(), region.keys())
  claim @is_bottom_up(order.keys(), region.keys())
  claim every node: Node {
    if (old order).has(node) { order.has(node) }
  }

  claim if result { order.has(start) } else { @leads_into_circle(start) }

  var entered = Set<Node>(), waiting: List<Visit> = [Visit { node: start, is_entered: false }]
  proof first_hop(self, start, start)
  while waiting.pop() is some(visit) {
    invariant @is_bottom_up(order.keys(), region.keys())
    invariant every node: Node {
      if (old order).has(node) { order.has(node) }
    }

    invariant order.has(start) or (waiting.size > 0 and waiting[0].node == start)
    invariant @is_a_descent(waiting, start)
    invariant @awaits_targets(waiting, order.keys(), region.keys())
    invariant every node: Node {
      if entered.has(node) {
        order.has(node) or waiting.has(Visit { node, is_entered: true })
      }
    }

    if visit.is_entered { order.add(visit.node) }
    if order.has(visit.node) { continue }
    if not entered.add(visit.node) { return false }

    below = @targets(visit.node).filter(to => @is_inside(to, region))
    spec before = waiting
    spec popped = visit
    waiting.push(Visit { node: visit.node, is_entered: true })
    waiting.append(below.map(node => Visit { node, is_entered: false }))
    proof entering(self, start, before, popped, below, waiting, order.keys(), region.keys())
  }

  true
}

// The first of these whose mail gets into a circle in the region.
fn Routes.first_into_circle(self, starts: [Node], region: Set<Node>) -> Node? {
  proved require @is_closed(region.keys())
  claim if result is some(start) { starts.has(start) and @leads_into_circle(start) }
  claim if result is none {
    every start in starts {
      if @is_in(start, region.keys()) and not @is_unnamed(start) { not @is_above(start, start) }
    }
  }

  order = @bottom_up(starts, region) catch circle { return circle.start }
  prove every at, node in order.keys() {
    if @is_in(node, region.keys()) and not @is_unnamed(node) { not @is_above(node, node) }
  } by {
    order_has_no_circle(self, order.keys(), region.keys(), at)
  }

  none
}

// Which of these nodes, and of those between them, are above any of them. There must be no circle.
fn Routes.above_any(self, nodes: [Node]) -> Set<Node> {
  proved require every node in nodes { node is :at(address) and not @lacks(address) }
  claim every node in nodes { result.has(node) == @is_above_any(node, nodes) }

  region = @upstream(@just_above_addresses(nodes))
  proof region_from_just_above(self, region.keys(), nodes)
  order = (@bottom_up(nodes, region) catch _ { panic("there's no circle") }).into_list()
  var ends = Set.of(nodes), above = Set<Node>()
  for done, node in order {
    invariant every from: Node {
      if above.has(from) {
        @is_above_any(from, nodes)
      } else {
        not (order[..done].has(from) and @is_above_any(from, nodes)) or @is_unnamed(from)
      }
    }

    proof above_by_targets(self, order, region.keys(), done, nodes)
    if @targets(node).any(to => ends.has(to) or above.has(to)) { above.add(node) }
  }

  above
}

// The first by name, of the addresses among these that lead to none of the others. Any other
// choice, such as the first to be found, would show something of the aliases above it.
fn Routes.lowest(self, nodes: [Node]) -> Address? {
  proved require every node in nodes { node is :at(address) and not @lacks(address) }
  claim if @has_no_circle() and result is none { nodes.is_empty() }
  claim if result is some(chosen) {
    nodes.has(:at(chosen)) and not @is_above_any(:at(chosen), nodes) and every other: Address {
      if nodes.has(:at(other)) { @is_above_any(:at(other), nodes) or chosen <= other }
    }
  }

  above = @above_any(nodes)
  prove if @has_no_circle() and nodes.size > 0 {
    any low in nodes { not @is_above_any(low, nodes) }
  } by {
    has_a_lowest(self, nodes)
  }

  addresses_among(nodes.filter(node => not above.has(node))).min()
}
