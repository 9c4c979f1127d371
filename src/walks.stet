// Walks up and down the routes. None recurses, since a chain may be too long for that.
part of routing

// The node, and all that its mail passes through or ends at.
pub fn Routes.downstream(self, node: Node) -> Set<Node> {
  claim every to: Node { result.has(to) == @leads_to(node, to) }

  // A proof can't use `graph.reachable` here, since it doesn't know that reading a table returns.
  var found = Set.of([copy node]), waiting = found.keys()
  while waiting.pop() is some(from) {
    invariant found.has(node) and every each in waiting { found.has(each) }
    invariant every to: Node {
      if found.has(to) { @leads_to(node, to) }
    }

    invariant every done: Node, to: Node {
      if @sends(done, to) and found.has(done) and not waiting.has(done) { found.has(to) }
    }

    targets = @targets(from).filter(to => not found.has(to))
    prove every to: Node {
      if @sends(from, to) { @leads_to(node, to) }
    } by {
      last_hop(self, node, from, to)
    }

    found.extend(targets)
    waiting.append(targets)
  }

  proof stays_inside(self, stop => found.has(stop))
  found
}

// There's no end to the names that a domain lacks, so in a region, its `rest` stands for them all.
fn Routes.is_inside(self, node: Node, region: Set<Node>) -> Bool {
  claim result == @is_in(node, region.keys())

  region.has(node)
    or (node is :at(address) and region.has(:rest(address.domain)) and @is_missing(address))
}

// A region that has these nodes, and all whose mail passes through one or ends at one, except for
// missing names that no list leads to. Once it has the rest of a domain, it may have more than
// that.
fn Routes.upstream(self, nodes: [Node]) -> Set<Node> {
  claim every node in nodes { result.has(node) }
  claim @is_closed(result.keys())

  var found = Set.of(nodes), waiting = found.keys()
  var survey = Survey {}, readings = Readings {}
  while waiting.pop() is some(node) {
    invariant survey.is_sound(self) and readings.is_sound(self)
    invariant every each in nodes { found.has(each) }
    invariant every each in waiting { found.has(each) }
    invariant every done: Node, from: Node, to: Node {
      if found.has(done) and not waiting.has(done) and @stands_for(done, to) and @sends(from, to) {
        @is_in(from, found.keys()) or @is_unnamed(from)
      }
    }

    senders = @new_senders(node, found, edit survey, edit readings)
    found.extend(senders)
    waiting.append(senders)
  }

  found
}

// What the region needs, to have all that sends straight to a name that this node stands for.
fn Routes.new_senders(
  self,
  node: Node,
  region: Set<Node>,
  edit survey: Survey,
  edit readings: Readings,
) -> List<Node> {
  proved require region.has(node) and survey.is_sound(self) and readings.is_sound(self)
  claim survey.is_sound(self) and readings.is_sound(self)
  claim every from: Node, to: Node {
    if @stands_for(node, to) and @sends(from, to) {
      @is_in(from, region.keys()) or @is_in(from, result) or @is_unnamed(from)
    }
  }

  senders = @senders_and_namesakes(node, edit survey).filter(from => not region.has(from))
  :rest(domain) = node else return senders
  proof senders_of_the_rest(self, domain)

  // A list that only names addresses that exist has nothing to do with their domain's fallback.
  var needed = List<Node>()
  for done, from in senders {
    invariant readings.is_sound(self)
    invariant every earlier in senders[..done] {
      if @uses_rest(earlier, domain) { needed.has(earlier) }
    }

    if readings.sends_to_rest(self, from, domain) { needed.push(from) }
  }

  needed
}

fn Routes.senders_and_namesakes(self, node: Node, edit survey: Survey) -> List<Node> {
  proved require survey.is_sound(self)
  claim survey.is_sound(self)
  claim every from: Node {
    if node is :at(_) and @sends(from, node) { result.has(from) or @is_unnamed(from) }
  }

  claim every from: Node {
    if node is :rest(domain) and @names_domain(from, domain) { result.has(from) }
  }

  senders = @senders(node)
  :at(address) = node else return senders
  if @fallbacks.size() == 0 { return senders }
  senders + nodes_at(survey.namesakes_of(self, address))
}

// The lists that name an address. For the rest of a domain, it's the domain's alias domains, and
// the lists that name any address there.
fn Routes.senders(self, node: Node) -> List<Node> {
  claim every from: Node {
    if node is :at(_) and @sends(from, node) { result.has(from) or @is_missing_name(from) }
  }

  claim every from: Node {
    if node is :rest(domain) and @names_domain(from, domain) { result.has(from) }
  }

  match node {
    :at(address) => {
      lists = nodes_at(@table.all_with_key(it => it.target, address).keys())
      if @fallbacks.size() == 0 { return lists }
      lists + rests_of(@fallbacks.all_with_key(it => it.target, address).keys())
    }
    :rest(domain) => {
      lists = @table.all_with_key(it => it.target_domain, domain).keys()
      catch_alls = @fallbacks.all_with_key(it => it.target_domain, domain).keys()
      nodes_at(lists) + rests_of(catch_alls + @alias_domains(domain))
    }
  }
}

fn Routes.alias_domains(self, domain: DomainName) -> List<DomainName> {
  claim every other: DomainName {
    result.has(other) == (@fallbacks.row(other) == :domain(domain))
  }

  @fallbacks.all_with_key(it => it.alias_of, domain).keys()
}

// The lists that a walk has read. One may name thousands of domains, and mustn't be read for each.
// So the first reading is for one domain, which is quicker, and the second is for them all.
data Readings { first: Set<Node> = Set(), second: Map<Node, Set<DomainName>> = Map() }

// Whether this node, which names the domain, sends to its rest or to a name that it lacks.
fn Readings.sends_to_rest(edit self, routes: Routes, node: Node, domain: DomainName) -> Bool {
  proved require @is_sound(routes)
  claim @is_sound(routes)
  claim if routes.uses_rest(node, domain) { result }

  if @second.get(node) is some(domains) { return domains.has(domain) }

  // Whatever names the domain and isn't a list is an alias domain of it.
  :listed(route) = routes.way(node) else return true
  if @first.add(node) { return routes.has_missing_name(route.targets, domain) }

  @second[node] = routes.domains_lacking(route.targets)
  @second[node].has(domain)
}

// Each domain that lacks one of these names.
fn Routes.domains_lacking(self, targets: [Address]) -> Set<DomainName> {
  claim every domain: DomainName {
    if @has_missing_name(targets, domain) { result.has(domain) }
  }

  Set.of(targets.filter(target => @is_missing(target)).map(target => target.domain))
}

// Mail from `start` gets into a circle.
data Circle { start: Node }

// A node that's waiting for its targets to be looked at, or if it's entered, to be finished.
data Visit { node: Node, is_entered: Bool }

// The part of the region that these lead to, with each node after its targets.
fn Routes.bottom_up(self, starts: [Node], region: Set<Node>) -> Set<Node> {
  claim if succeeds { @is_bottom_up(result.keys(), region.keys()) }
  claim if succeeds {
    every start in starts {
      if @is_in(start, region.keys()) { result.has(start) }
    }
  }

  claim if fails circle {
    starts.has(circle.start) and @leads_into_circle(circle.start)
  }

  var order = Set<Node>()
  for start in starts {
    if @is_inside(start, region) and not @add_bottom_up(start, region, edit order) {
      fail Circle { start }
    }
  }

  order
}

// Returns false if it meets a circle.
fn Routes.add_bottom_up(self, start: Node, region: Set<Node>, edit order: Set<Node>) -> Bool {
  proved require @is_bottom_up(order.keys(), region.keys())
  claim @is_bottom_up(order.keys(), region.keys())
  claim every node: Node {
    if (old order).has(node) { order.has(node) }
  }

  claim if result { order.has(start) } else { @leads_into_circle(start) }

  var entered = Set<Node>(), waiting: List<Visit> = [Visit { node: start, is_entered: false }]
  proof first_hop(self, start, start)
  while waiting.pop() is some(visit) {
    invariant @is_bottom_up(order.keys(), region.keys())
    invariant every node: Node {
      if (old order).has(node) { order.has(node) }
    }

    invariant order.has(start) or (waiting.size > 0 and waiting[0].node == start)
    invariant @is_a_descent(waiting, start)
    invariant @awaits_targets(waiting, order.keys(), region.keys())
    invariant every node: Node {
      if entered.has(node) {
        order.has(node) or waiting.has(Visit { node, is_entered: true })
      }
    }

    if visit.is_entered { order.add(visit.node) }
    if order.has(visit.node) { continue }
    if not entered.add(visit.node) { return false }

    below = @targets(visit.node).filter(to => @is_inside(to, region))
    spec before = waiting
    spec popped = visit
    waiting.push(Visit { node: visit.node, is_entered: true })
    waiting.append(below.map(node => Visit { node, is_entered: false }))
    proof entering(self, start, before, popped, below, waiting, order.keys(), region.keys())
  }

  true
}

// The first of these whose mail gets into a circle in the region.
fn Routes.first_into_circle(self, starts: [Node], region: Set<Node>) -> Node? {
  proved require @is_closed(region.keys())
  claim if result is some(start) { starts.has(start) and @leads_into_circle(start) }
  claim if result is none {
    every start in starts {
      if @is_in(start, region.keys()) and not @is_unnamed(start) { not @is_above(start, start) }
    }
  }

  order = @bottom_up(starts, region) catch circle { return circle.start }
  prove every at, node in order.keys() {
    if @is_in(node, region.keys()) and not @is_unnamed(node) { not @is_above(node, node) }
  } by {
    order_has_no_circle(self, order.keys(), region.keys(), at)
  }

  none
}

// Which of these nodes, and of those between them, are above any of them. There must be no circle.
fn Routes.above_any(self, nodes: [Node]) -> Set<Node> {
  proved require every node in nodes { node is :at(address) and not @lacks(address) }
  claim every node in nodes { result.has(node) == @is_above_any(node, nodes) }

  region = @upstream(@senders_of_any(nodes))
  proof region_of_senders(self, region.keys(), nodes)
  order = (@bottom_up(nodes, region) catch _ { panic("there's no circle") }).into_list()
  var ends = Set.of(nodes), above = Set<Node>()
  for done, node in order {
    invariant every from: Node {
      if above.has(from) {
        @is_above_any(from, nodes)
      } else {
        not (order[..done].has(from) and @is_above_any(from, nodes)) or @is_unnamed(from)
      }
    }

    proof above_by_targets(self, order, region.keys(), done, nodes)
    if @targets(node).any(to => ends.has(to) or above.has(to)) { above.add(node) }
  }

  above
}

fn Routes.senders_of_any(self, nodes: [Node]) -> List<Node> {
  claim every to in nodes {
    every from: Node {
      if to is :at(_) and @sends(from, to) { result.has(from) or @is_unnamed(from) }
    }
  }

  var senders = List<Node>(), survey = Survey {}
  for done, node in nodes {
    invariant survey.is_sound(self)
    invariant every to in nodes[..done] {
      every from: Node {
        if to is :at(_) and @sends(from, to) { senders.has(from) or @is_unnamed(from) }
      }
    }

    senders.append(@senders_and_namesakes(node, edit survey))
  }

  senders
}

// The first by name, of the addresses among these that lead to none of the others. Any other
// choice, such as the first to be found, would show something of the aliases above it.
fn Routes.lowest(self, nodes: [Node]) -> Address? {
  proved require every node in nodes { node is :at(address) and not @lacks(address) }
  claim if @has_no_circle() and result is none { nodes.is_empty() }
  claim if result is some(chosen) {
    nodes.has(:at(chosen)) and not @is_above_any(:at(chosen), nodes) and every other: Address {
      if nodes.has(:at(other)) { @is_above_any(:at(other), nodes) or chosen <= other }
    }
  }

  above = @above_any(nodes)
  prove if @has_no_circle() and nodes.size > 0 {
    any low in nodes { not @is_above_any(low, nodes) }
  } by {
    has_a_lowest(self, nodes)
  }

  addresses_among(nodes.filter(node => not above.has(node))).min()
}
