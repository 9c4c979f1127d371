// Finds the nodes that reach too many recipients.
//
// Walking down from each one would take quadratic time. So each gets an upper bound from its
// targets' bounds, which counts a recipient twice if two paths lead there. Only a node whose
// bound is over the limit is counted exactly. That lists the recipients of the nodes on the
// way, where they're few, so that no later count has to walk past those.
part proofs/counting

import ./routing { Node, RecipientLimit, Roll, Routes }

// The usual limit. While no node reaches more than this, a check takes about this many steps
// for each target at worst.
const short_list = 100

// A node's recipients are its `ends`, and the recipients of its `via`. Both hold numbers from
// the Tally, which are far quicker to compare than names.
data Reach { ends: List<Int>, via: List<Int>, bound: Int }

// A node's number is its position in the last two of these, and is higher than its targets'.
data Tally {
  routes: read Routes,
  limit: RecipientLimit,
  short: Int,
  nodes: Set<Node> = Set(),
  reaches: List<Reach> = [],
}

// Those of these nodes that reach more than `limit` recipients. There must be no circle.
// `short` only changes how long it takes.
pub fn over_limit(
  routes: read Routes,
  nodes: [Node],
  limit: RecipientLimit,
  short: Int = short_list,
) -> List<Node> {
  claim every node: Node {
    result.has(node) == (nodes.has(node) and not routes.reaches_at_most(node, limit))
  }

  // A chain may be too long for recursion.
  var tally = Tally { routes, limit, short }, waiting = nodes.reversed()
  while waiting.pop() is some(node) {
    // Each node so far has the right recipients, and a bound that says whether it's over.
    invariant tally.is_mapped() and tally.has_bounds_below(tally.reaches.size)
    invariant every wanted in nodes { tally.nodes.has(wanted) or waiting.has(wanted) }

    if tally.nodes.has(node) { continue }

    targets = routes.targets(node)
    unknown = targets.filter(target => not tally.nodes.has(target))
    if unknown.is_empty() {
      tally.add(node, targets)
    } else {
      waiting.push(node)
      waiting.append(unknown)
    }
  }

  nodes.filter(node => tally.is_over(node))
}

fn Tally.is_over(self, node: Node) -> Bool {
  proved require @is_mapped() and @has_bounds_below(@reaches.size) and @nodes.has(node)
  claim result == not @routes.reaches_at_most(node, @limit)

  @reaches[@number(node)].bound > @limit
}

fn Tally.number(self, node: Node) -> Int {
  claim 0 <= result < @nodes.size and @names()[result] == node

  @nodes.position(node) else panic("the node has been counted")
}

fn Tally.add(edit self, node: Node, targets: [Node]) {
  proved require @is_mapped() and @has_bounds_below(@reaches.size) and not @nodes.has(node)
  proved require every target: Node { targets.has(target) == @routes.sends(node, target) }
  claim @is_mapped() and @has_bounds_below(@reaches.size)
  claim identical(@routes, old @routes) and @limit == old @limit
  claim every known: Node {
    @nodes.has(known) == (known == node or (old @nodes).has(known))
  }

  number = @reaches.size
  ends: List<Int> = if @routes.is_recipient(node) { [number] } else { [] }
  via = targets.map(target => @number(target))
  is_above_too_many = via.any(next => @reaches[next].bound > @limit)
  prove if is_above_too_many { not @routes.reaches_at_most(node, @limit) } by {
    prove every at, next in via {
      if @routes.reaches_at_most(node, @limit) { @reaches[next].bound <= @limit }
    } by {
      routing.last_hop(@routes, node, node, targets[at])
      routing.more_above(@routes, node, targets[at], @limit)
    }
  }

  bound = if is_above_too_many { @limit + 1 } else { @add_bounds(node, targets, via) + ends.size }

  spec before = self
  reach = Reach { ends, via, bound }
  proof new_reach_fits(@routes, @names(), node, targets, reach)
  @nodes.add(node)
  @reaches.push(reach)
  proof growing_keeps_the_map(before, self, node, @reaches[number])
  if bound > @limit and not is_above_too_many { @count_exactly(number) }
}

fn Tally.add_bounds(self, node: Node, targets: [Node], via: [Int]) -> Int {
  proved require every target: Node {
    if @routes.sends(node, target) { targets.has(target) }
  }

  proved require via.size == targets.size
  proved require every at, next in via {
    0 <= next < @reaches.size and @routes.reaches_at_most(targets[at], @reaches[next].bound)
  }

  claim @routes.reaches_at_most(node, if @routes.receives(node) { result + 1 } else { result })

  var total = 0
  proof none_reach_nobody(@routes)
  for done, next in via {
    // The targets so far reach at most `total` recipients between them.
    invariant all_reach_at_most(@routes, targets[..done], total)

    proof bounds_add_up(@routes, targets[..done], total, targets[done], @reaches[next].bound)
    total += @reaches[next].bound
  }

  proof bound_from_targets(@routes, node, targets, total)
  total
}

fn Tally.count_exactly(edit self, number: Int) {
  proved require @is_mapped() and 0 <= number < @reaches.size and @has_bounds_below(number)
  claim @is_mapped() and @has_bounds_below(number + 1)
  claim identical(self, Tally { ..old self, reaches: @reaches })

  // From the bottom up, so that each of these only has short lists to merge.
  stops = @stops(number).keys().sorted()
  for stop in stops {
    invariant @is_mapped() and @has_bounds_below(number)

    via = @reaches[stop].via
    if stop != number and not via.is_empty() and via.all(next => @reaches[next].bound <= @short) {
      @recount(stop, longest_list: Int.max_value())
    }
  }

  // A long list is only worth its memory if it saves a longer walk.
  @recount(number, longest_list: max(@short, stops.size))
}

// Makes a node's bound exact, and keeps the list of its recipients unless that's too long.
fn Tally.recount(edit self, number: Int, longest_list: Int) {
  proved require @is_mapped() and 0 <= number < @reaches.size
  claim @is_mapped() and @has_bound(number)
  claim identical(self, Tally { ..old self, reaches: @reaches })
  claim every other in 0..@reaches.size {
    other == number or @reaches[other].bound == (old @reaches)[other].bound
  }

  recipients = @recipients(number)
  proof count_is_exact(@routes, @names(), number, recipients.keys())
  if recipients.size <= longest_list {
    @reaches[number] = Reach { ends: recipients.keys(), via: [], bound: recipients.size }
  } else {
    @reaches[number].bound = recipients.size
  }
}

fn Tally.recipients(self, number: Int) -> Set<Int> {
  proved require @is_mapped() and 0 <= number < @reaches.size
  claim fits(@routes, @names(), number, result.keys(), [])

  var found = Set<Int>()
  stops = @stops(number).into_list()
  for done, stop in stops {
    invariant every end in found {
      0 <= end <= number and @routes.delivers(@names()[number], @names()[end])
    }

    invariant every earlier in stops[..done] {
      every end in @reaches[earlier].ends { found.has(end) }
    }

    prove every end in @reaches[stop].ends {
      0 <= end <= number and @routes.delivers(@names()[number], @names()[end])
    } by {
      routing.paths_join(@routes, @names()[number], @names()[stop], @names()[end])
    }

    found.extend(@reaches[stop].ends)
  }

  prove every to: Node {
    if @routes.delivers(@names()[number], to) {
      any end in found.keys() { @names()[end] == to }
    }
  } by {
    walk_misses_nobody(self, stops, found.keys(), number, to)
  }

  found
}

// This node, and all that following `via` gets to.
fn Tally.stops(self, number: Int) -> Set<Int> {
  proved require @is_mapped() and 0 <= number < @reaches.size
  claim result.has(number)
  claim every stop in result {
    0 <= stop <= number and @routes.leads_to(@names()[number], @names()[stop])
  }

  claim every stop in result {
    every next in @reaches[stop].via { result.has(next) }
  }

  var found = Set.of([number]), waiting: List<Int> = [number]
  proof routing.first_hop(@routes, @names()[number], @names()[number])
  while waiting.pop() is some(stop) {
    invariant found.has(number) and every each in waiting { found.has(each) }
    invariant every each in found {
      0 <= each <= number and @routes.leads_to(@names()[number], @names()[each])
    }

    invariant every each in found {
      waiting.has(each) or every next in @reaches[each].via { found.has(next) }
    }

    for done, next in @reaches[stop].via {
      invariant found.has(number) and every each in waiting { found.has(each) }
      invariant every each in found {
        0 <= each <= number and @routes.leads_to(@names()[number], @names()[each])
      }

      invariant every each in found {
        each == stop or waiting.has(each) or every later in @reaches[each].via { found.has(later) }
      }

      invariant every earlier in @reaches[stop].via[..done] { found.has(earlier) }

      proof routing.paths_join(@routes, @names()[number], @names()[stop], @names()[next])
      if found.add(next) { waiting.push(next) }
    }
  }

  found
}
