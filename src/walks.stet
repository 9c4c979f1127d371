// Walks up and down the routes. None recurses, since a chain may be too long for that.
part of routing

// The node, and all that its mail passes through or ends at.
pub fn Routes.downstream(self, node: Node) -> Set<Node> {
  claim every to: Node { result.has(to) == @leads_to(node, to) }

  reached = graph.reachable([copy node], from => @targets(from))
  proof walk_is_exact(self, node, reached)
  reached
}

// There's no end to the names that a domain lacks, so in a region, its `rest` stands for them all.
spec fn Routes.is_in(self, node: Node, region: [Node]) -> Bool {
  region.has(node)
    or (node is :at(address) and @lacks(address) and region.has(:rest(address.domain)))
}

fn Routes.is_inside(self, node: Node, region: Set<Node>) -> Bool {
  claim result == @is_in(node, region.keys())

  region.has(node)
    or (node is :at(address) and region.has(:rest(address.domain)) and @is_missing(address))
}

// A region that has these nodes, and all whose mail passes through one or ends at one. Once it has
// the rest of a domain, it may have more than that.
fn Routes.upstream(self, nodes: [Node]) -> Set<Node> {
  // A proof can't use `graph.reachable` here, since it doesn't know that reading an index returns.
  var found = Set.of(nodes), waiting = found.keys()
  while waiting.pop() is some(to) {
    // A list that only names addresses that exist has nothing to do with their domain's fallback.
    senders = @senders(to).filter(from => {
      not found.has(from) and if to is :rest(domain) { @sends_to_rest(from, domain) } else { true }
    })

    found.extend(senders)
    waiting.append(senders)
  }

  found
}

// A region that has all who send straight to this node, or to a name that it stands for.
fn Routes.senders(self, node: Node) -> List<Node> {
  match node {
    :at(address) => {
      lists = nodes_at(@table.all_with_key(it => it.target, address).keys())
      if @fallbacks.size() == 0 { return lists }

      catch_alls = @fallbacks.all_with_key(it => it.target, address).keys()
      namesakes =
        @alias_domains(address.domain).map(domain => Address { domain, local: address.local })
      lists + rests_of(catch_alls) + nodes_at(namesakes.filter(it => @is_missing(it)))
    }
    :rest(domain) => {
      lists = @table.all_with_key(it => it.target_domain, domain).keys()
      catch_alls = @fallbacks.all_with_key(it => it.target_domain, domain).keys()
      nodes_at(lists) + rests_of(catch_alls + @alias_domains(domain))
    }
  }
}

fn Routes.alias_domains(self, domain: DomainName) -> List<DomainName> {
  claim every other: DomainName {
    result.has(other) == (@fallbacks.row(other) == :domain(domain))
  }

  @fallbacks.all_with_key(it => it.alias_of, domain).keys()
}

// Whether the node sends to the rest of this domain, or to a name that it lacks.
fn Routes.sends_to_rest(self, node: Node, domain: DomainName) -> Bool {
  @targets(node).any(to => match to {
    :at(target) => target.domain == domain and @is_missing(target)
    :rest(other) => other == domain
  })
}

// Mail from `start` gets into a circle.
data Circle { start: Node }

// A node that's waiting for its targets to be looked at, or if it's entered, to be finished.
data Visit { node: Node, is_entered: Bool }

// The part of the region that these lead to, with each node after its targets.
fn Routes.bottom_up(self, starts: [Node], region: Set<Node>) -> Set<Node> {
  var order = Set<Node>()
  for start in starts {
    if @is_inside(start, region) and not @add_bottom_up(start, region, edit order) {
      fail Circle { start }
    }
  }

  order
}

// Returns false if it meets a circle.
fn Routes.add_bottom_up(self, start: Node, region: Set<Node>, edit order: Set<Node>) -> Bool {
  var entered = Set<Node>(), waiting: List<Visit> = [Visit { node: start, is_entered: false }]
  while waiting.pop() is some(visit) {
    if visit.is_entered { order.add(visit.node) }
    if order.has(visit.node) { continue }
    if not entered.add(visit.node) { return false }

    below = @targets(visit.node).filter(to => @is_inside(to, region))
    waiting.push(Visit { node: visit.node, is_entered: true })
    waiting.append(below.map(node => Visit { node, is_entered: false }))
  }

  true
}

// The first of these whose mail gets into a circle in the region.
fn Routes.first_into_circle(self, starts: [Node], region: Set<Node>) -> Node? {
  _ = @bottom_up(starts, region) catch circle { return circle.start }
  none
}

// Which of these nodes, and of those between them, are above any of them. There must be no circle.
fn Routes.above_any(self, nodes: [Node]) -> Set<Node> {
  region = @upstream(nodes.flat_map(node => @senders(node)))
  order = @bottom_up(nodes, region) catch _ { panic("there's no circle") }
  var ends = Set.of(nodes), above = Set<Node>()
  for node in order {
    if @targets(node).any(to => ends.has(to) or above.has(to)) { above.add(node) }
  }

  above
}

// The first by name, of the addresses among these that lead to none of the others. Any other
// choice, such as the first to be found, would show something of the aliases above it.
fn Routes.lowest(self, nodes: [Node]) -> Address? {
  proved require every node in nodes { node is :at(_) }
  claim if @has_no_circle() and result is none { nodes.is_empty() }
  claim if result is some(chosen) {
    nodes.has(:at(chosen)) and not @is_above_any(:at(chosen), nodes) and every other: Address {
      if nodes.has(:at(other)) { @is_above_any(:at(other), nodes) or chosen <= other }
    }
  }

  above = @above_any(nodes)
  prove if @has_no_circle() and nodes.size > 0 {
    any low in nodes { not @is_above_any(low, nodes) }
  } by {
    has_a_lowest(self, nodes)
  }

  addresses_among(nodes.filter(node => not above.has(node))).min()
}
