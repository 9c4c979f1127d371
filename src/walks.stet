// Walks up and down the routes. None recurses, since a chain may be too long for that.
part of routing

// The node, and all that its mail passes through or ends at.
pub fn Routes.downstream(self, node: Node) -> Set<Node> {
  claim every to: Node { result.has(to) == @leads_to(node, to) }

  reached = graph.reachable([copy node], from => @targets(from))
  proof walk_is_exact(self, node, reached)
  reached
}

// These nodes, and all whose mail passes through one or ends at one.
fn Routes.upstream(self, nodes: [Node]) -> Set<Node> {
  claim every from: Node { result.has(from) == @leads_to_any(from, nodes) }

  // A proof can't use `graph.reachable` here, since it doesn't know that reading an index returns.
  var found = Set.of(nodes), waiting = found.keys()
  while waiting.pop() is some(to) {
    invariant every node in nodes { found.has(node) }
    invariant every node in waiting { found.has(node) }
    invariant every from: Node {
      if found.has(from) { @leads_to_any(from, nodes) }
    }

    invariant every from: Node, done: Node {
      if @sends(from, done) and found.has(done) and not waiting.has(done) { found.has(from) }
    }

    senders = @senders(to).filter(from => not found.has(from))
    prove every from: Node, end: Node {
      if @sends(from, to) and @leads_to(to, end) { @leads_to(from, end) }
    } by {
      first_hop(self, from, end)
    }

    found.extend(senders)
    waiting.append(senders)
  }

  proof stays_inside(self, node => not found.has(node))
  found
}

fn Routes.senders(self, node: Node) -> List<Node> {
  claim every from: Node { result.has(from) == @sends(from, node) }

  :at(address) = node else return []
  nodes_at(@table.all_with_key(it => it.target, address).keys())
}

// Mail from `start` gets into a circle.
data Circle { start: Node }

// A node that's waiting for its targets to be looked at, or if it's entered, to be finished.
data Visit { node: Node, is_entered: Bool }

// The part of the region that these lead to, with each node after its targets.
fn Routes.bottom_up(self, starts: [Node], region: Set<Node>) -> Set<Node> {
  var order = Set<Node>()
  for start in starts {
    if region.has(start) and not @add_bottom_up(start, region, edit order) { fail Circle { start } }
  }

  order
}

// Returns false if it meets a circle.
fn Routes.add_bottom_up(self, start: Node, region: Set<Node>, edit order: Set<Node>) -> Bool {
  var entered = Set<Node>(), waiting: List<Visit> = [Visit { node: start, is_entered: false }]
  while waiting.pop() is some(visit) {
    if visit.is_entered { order.add(visit.node) }
    if order.has(visit.node) { continue }
    if not entered.add(visit.node) { return false }

    below = @targets(visit.node).filter(to => region.has(to))
    waiting.push(Visit { node: visit.node, is_entered: true })
    waiting.append(below.map(node => Visit { node, is_entered: false }))
  }

  true
}

// The first of these whose mail gets into a circle in the region.
fn Routes.first_into_circle(self, starts: [Node], region: Set<Node>) -> Node? {
  _ = @bottom_up(starts, region) catch circle { return circle.start }
  none
}

// Which of these nodes, and of those between them, are above any of them. There must be no circle.
fn Routes.above_any(self, nodes: [Node]) -> Set<Node> {
  region = @upstream(nodes.flat_map(node => @senders(node)))
  order = @bottom_up(nodes, region) catch _ { panic("there's no circle") }
  var ends = Set.of(nodes), above = Set<Node>()
  for node in order {
    if @targets(node).any(to => ends.has(to) or above.has(to)) { above.add(node) }
  }

  above
}

// The first by name, of the addresses among these that lead to none of the others. Any other
// choice, such as the first to be found, would show something of the aliases above it.
fn Routes.lowest(self, nodes: [Node]) -> Address? {
  proved require every node in nodes { node is :at(_) }
  claim if @has_no_circle() and result is none { nodes.is_empty() }
  claim if result is some(chosen) {
    nodes.has(:at(chosen)) and not @is_above_any(:at(chosen), nodes) and every other: Address {
      if nodes.has(:at(other)) { @is_above_any(:at(other), nodes) or chosen <= other }
    }
  }

  above = @above_any(nodes)
  prove if @has_no_circle() and nodes.size > 0 {
    any low in nodes { not @is_above_any(low, nodes) }
  } by {
    has_a_lowest(self, nodes)
  }

  addresses_among(nodes.filter(node => not above.has(node))).min()
}
