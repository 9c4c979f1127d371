// Finds the addresses that reach too many recipients.
//
// Walking down from each one would take quadratic time. So each gets an upper bound from its
// targets' bounds, which counts a recipient twice if two paths lead there. Only an address whose
// bound is over the limit is counted exactly. That lists the recipients of the addresses on the
// way, where they're few, so that no later count has to walk past those.
part proofs/counting

import ./names { Address }
import ./routing { RecipientLimit, Roll, Routes }

// The usual limit. While no address reaches more than this, a check takes about this many steps
// for each target at worst.
const short_list = 100

// An address's recipients are its `ends`, and the recipients of its `via`. Both hold numbers from
// the Tally, which are far quicker to compare than addresses.
data Reach { ends: List<Int>, via: List<Int>, bound: Int }

// An address's number is its position in the last two of these, and is higher than its targets'.
data Tally {
  routes: read Routes,
  limit: RecipientLimit,
  short: Int,
  addresses: Set<Address> = Set(),
  reaches: List<Reach> = [],
}

// Those of these addresses that reach more than `limit` recipients. There must be no circle.
// `short` only changes how long it takes.
pub fn over_limit(
  routes: read Routes,
  addresses: [Address],
  limit: RecipientLimit,
  short: Int = short_list,
) -> List<Address> {
  claim every address: Address {
    result.has(address) == (addresses.has(address) and not routes.reaches_at_most(address, limit))
  }

  // A chain may be too long for recursion.
  var tally = Tally { routes, limit, short }, waiting = addresses.reversed()
  while waiting.pop() is some(address) {
    // Each address so far has the right recipients, and a bound that says whether it's over.
    invariant tally.is_mapped() and tally.has_bounds_below(tally.reaches.size)
    invariant every wanted in addresses { tally.addresses.has(wanted) or waiting.has(wanted) }

    if tally.addresses.has(address) { continue }

    targets = routes.targets(address)
    unknown = targets.filter(target => not tally.addresses.has(target))
    if unknown.is_empty() {
      tally.add(address, targets)
    } else {
      waiting.push(address)
      waiting.append(unknown)
    }
  }

  addresses.filter(address => tally.is_over(address))
}

fn Tally.is_over(self, address: Address) -> Bool {
  proved require @is_mapped() and @has_bounds_below(@reaches.size) and @addresses.has(address)
  claim result == not @routes.reaches_at_most(address, @limit)

  @reaches[@number(address)].bound > @limit
}

fn Tally.number(self, address: Address) -> Int {
  claim 0 <= result < @addresses.size and @names()[result] == address

  @addresses.position(address) else panic("the address has been counted")
}

fn Tally.add(edit self, address: Address, targets: [Address]) {
  proved require @is_mapped() and @has_bounds_below(@reaches.size) and not @addresses.has(address)
  proved require every target: Address { targets.has(target) == @routes.sends(address, target) }
  claim @is_mapped() and @has_bounds_below(@reaches.size)
  claim identical(@routes, old @routes) and @limit == old @limit
  claim every known: Address {
    @addresses.has(known) == (known == address or (old @addresses).has(known))
  }

  number = @reaches.size
  ends: List<Int> = if @routes.is_recipient(address) { [number] } else { [] }
  via = targets.map(target => @number(target))
  is_above_too_many = via.any(next => @reaches[next].bound > @limit)
  prove if is_above_too_many { not @routes.reaches_at_most(address, @limit) } by {
    prove every at, next in via {
      if @routes.reaches_at_most(address, @limit) { @reaches[next].bound <= @limit }
    } by {
      routing.last_hop(@routes, address, address, targets[at])
      routing.more_above(@routes, address, targets[at], @limit)
    }
  }

  bound = if is_above_too_many {
    @limit + 1
  } else {
    @add_bounds(address, targets, via) + ends.size
  }

  spec before = self
  reach = Reach { ends, via, bound }
  proof new_reach_fits(@routes, @names(), address, targets, reach)
  @addresses.add(address)
  @reaches.push(reach)
  proof growing_keeps_the_map(before, self, address, @reaches[number])
  if bound > @limit and not is_above_too_many { @count_exactly(number) }
}

fn Tally.add_bounds(self, address: Address, targets: [Address], via: [Int]) -> Int {
  proved require every target: Address {
    if @routes.sends(address, target) { targets.has(target) }
  }

  proved require via.size == targets.size
  proved require every at, next in via {
    0 <= next < @reaches.size and @routes.reaches_at_most(targets[at], @reaches[next].bound)
  }

  claim @routes.reaches_at_most(
    address,
    if @routes.receives(address) { result + 1 } else { result },
  )

  var total = 0
  proof none_reach_nobody(@routes)
  for done, next in via {
    // The targets so far reach at most `total` recipients between them.
    invariant all_reach_at_most(@routes, targets[..done], total)

    proof bounds_add_up(@routes, targets[..done], total, targets[done], @reaches[next].bound)
    total += @reaches[next].bound
  }

  proof bound_from_targets(@routes, address, targets, total)
  total
}

fn Tally.count_exactly(edit self, number: Int) {
  proved require @is_mapped() and 0 <= number < @reaches.size and @has_bounds_below(number)
  claim @is_mapped() and @has_bounds_below(number + 1)
  claim identical(self, Tally { ..old self, reaches: @reaches })

  // From the bottom up, so that each of these only has short lists to merge.
  stops = @stops(number).keys().sorted()
  for stop in stops {
    invariant @is_mapped() and @has_bounds_below(number)

    via = @reaches[stop].via
    if stop != number and not via.is_empty() and via.all(next => @reaches[next].bound <= @short) {
      @recount(stop, longest_list: Int.max_value())
    }
  }

  // A long list is only worth its memory if it saves a longer walk.
  @recount(number, longest_list: max(@short, stops.size))
}

// Makes an address's bound exact, and keeps the list of its recipients unless that's too long.
fn Tally.recount(edit self, number: Int, longest_list: Int) {
  proved require @is_mapped() and 0 <= number < @reaches.size
  claim @is_mapped() and @has_bound(number)
  claim identical(self, Tally { ..old self, reaches: @reaches })
  claim every other in 0..@reaches.size {
    other == number or @reaches[other].bound == (old @reaches)[other].bound
  }

  recipients = @recipients(number)
  proof count_is_exact(@routes, @names(), number, recipients.keys())
  if recipients.size <= longest_list {
    @reaches[number] = Reach { ends: recipients.keys(), via: [], bound: recipients.size }
  } else {
    @reaches[number].bound = recipients.size
  }
}

fn Tally.recipients(self, number: Int) -> Set<Int> {
  proved require @is_mapped() and 0 <= number < @reaches.size
  claim fits(@routes, @names(), number, result.keys(), [])

  var found = Set<Int>()
  stops = @stops(number).into_list()
  for done, stop in stops {
    invariant every end in found {
      0 <= end <= number and @routes.delivers(@names()[number], @names()[end])
    }

    invariant every earlier in stops[..done] {
      every end in @reaches[earlier].ends { found.has(end) }
    }

    prove every end in @reaches[stop].ends {
      0 <= end <= number and @routes.delivers(@names()[number], @names()[end])
    } by {
      routing.paths_join(@routes, @names()[number], @names()[stop], @names()[end])
    }

    found.extend(@reaches[stop].ends)
  }

  prove every to: Address {
    if @routes.delivers(@names()[number], to) {
      any end in found.keys() { @names()[end] == to }
    }
  } by {
    walk_misses_nobody(self, stops, found.keys(), number, to)
  }

  found
}

// This address, and all that following `via` gets to.
fn Tally.stops(self, number: Int) -> Set<Int> {
  proved require @is_mapped() and 0 <= number < @reaches.size
  claim result.has(number)
  claim every stop in result {
    0 <= stop <= number and @routes.leads_to(@names()[number], @names()[stop])
  }

  claim every stop in result {
    every next in @reaches[stop].via { result.has(next) }
  }

  var found = Set.of([number]), waiting: List<Int> = [number]
  proof routing.first_hop(@routes, @names()[number], @names()[number])
  while waiting.pop() is some(stop) {
    invariant found.has(number) and every each in waiting { found.has(each) }
    invariant every each in found {
      0 <= each <= number and @routes.leads_to(@names()[number], @names()[each])
    }

    invariant every each in found {
      waiting.has(each) or every next in @reaches[each].via { found.has(next) }
    }

    for done, next in @reaches[stop].via {
      invariant found.has(number) and every each in waiting { found.has(each) }
      invariant every each in found {
        0 <= each <= number and @routes.leads_to(@names()[number], @names()[each])
      }

      invariant every each in found {
        each == stop or waiting.has(each) or every later in @reaches[each].via { found.has(later) }
      }

      invariant every earlier in @reaches[stop].via[..done] { found.has(earlier) }

      proof routing.paths_join(@routes, @names()[number], @names()[stop], @names()[next])
      if found.add(next) { waiting.push(next) }
    }
  }

  found
}
