// Why a Tally's counts are right.
part of counting

spec fn Tally.names(self) -> [Address] { @addresses.keys() }

// Whether `ends` and `via` give just the recipients of the address with this number.
spec fn fits(routes: Routes, names: [Address], number: Int, ends: [Int], via: [Int]) -> Bool {
  0 <= number < names.size
    and (every end in ends {
      0 <= end <= number and routes.delivers(names[number], names[end])
    })
    and (every next in via {
      0 <= next < number and routes.leads_to(names[number], names[next])
    })
    and every to: Address {
      if routes.delivers(names[number], to) {
        (any end in ends { names[end] == to })
          or any next in via { routes.delivers(names[next], to) }
      }
    }
}

spec fn Tally.is_mapped(self) -> Bool {
  @addresses.size == @reaches.size
    and every number, reach in @reaches { fits(@routes, @names(), number, reach.ends, reach.via) }
}

// A bound within the limit is an upper bound, and any other means that the address is over it.
spec fn Tally.has_bound(self, number: Int) -> Bool {
  address = @names().get(number) else return false
  reach = @reaches.get(number) else return false
  if reach.bound > @limit { return not @routes.reaches_at_most(address, @limit) }
  @routes.reaches_at_most(address, reach.bound)
}

spec fn Tally.has_bounds_below(self, count: Int) -> Bool {
  every number in 0..count { @has_bound(number) }
}

// ## Adding an address

proof fn new_reach_fits(
  routes: Routes,
  names: [Address],
  address: Address,
  targets: [Address],
  reach: Reach,
) {
  require every target: Address { targets.has(target) == routes.sends(address, target) }
  require reach.via.size == targets.size
  require every at, next in reach.via { 0 <= next < names.size and names[next] == targets[at] }
  require reach.ends == if routes.receives(address) { [names.size] } else { [] }
  claim fits(routes, names + [address], names.size, reach.ends, reach.via)

  routing.first_hop(routes, address, address)

  prove every to: Address {
    if routes.delivers(address, to) {
      to == address or any next in reach.via { routes.delivers(names[next], to) }
    }
  }
}

proof fn growing_keeps_the_map(before: Tally, after: Tally, address: Address, reach: Reach) {
  require identical(after.routes, before.routes), after.limit == before.limit
  require after.names() == before.names() + [address],
    identical(after.reaches, before.reaches + [reach])
  require before.is_mapped(), before.has_bounds_below(before.reaches.size)
  require fits(
    before.routes,
    before.names() + [address],
    before.reaches.size,
    reach.ends,
    reach.via,
  )
  claim after.is_mapped() and after.has_bounds_below(before.reaches.size)
}

spec fn all_reach_at_most(routes: Routes, addresses: [Address], limit: Int) -> Bool {
  any roll: Roll { is_roll_for(routes, addresses, limit, roll) }
}

spec fn is_roll_for(routes: Routes, addresses: [Address], limit: Int, roll: Roll) -> Bool {
  roll.addresses.size <= limit and every from in addresses { routes.is_covered(from, roll) }
}

proof fn none_reach_nobody(routes: Routes) {
  claim all_reach_at_most(routes, [], 0)

  prove is_roll_for(routes, [], 0, Roll { addresses: [] })
}

proof fn bounds_add_up(routes: Routes, done: [Address], total: Int, next: Address, bound: Int) {
  require all_reach_at_most(routes, done, total), routes.reaches_at_most(next, bound)
  claim all_reach_at_most(routes, done + [next], total + bound)

  prove every first: Roll, second: Roll {
    if is_roll_for(routes, done, total, first)
        and second.addresses.size <= bound
        and routes.is_covered(next, second) {
      all_reach_at_most(routes, done + [next], total + bound)
    }
  } by {
    prove is_roll_for(routes, done + [next], total + bound, Roll {
      addresses: first.addresses + second.addresses,
    })
  }
}

proof fn bound_from_targets(routes: Routes, address: Address, targets: [Address], total: Int) {
  require every target: Address {
    if routes.sends(address, target) { targets.has(target) }
  }

  require all_reach_at_most(routes, targets, total)
  claim routes.reaches_at_most(address, if routes.receives(address) { total + 1 } else { total })

  prove every roll: Roll {
    if is_roll_for(routes, targets, total, roll) {
      routes.reaches_at_most(address, if routes.receives(address) { total + 1 } else { total })
    }
  } by {
    whole = if routes.receives(address) {
      Roll { addresses: roll.addresses + [address] }
    } else {
      roll
    }

    prove every to: Address {
      if routes.delivers(address, to) { whole.addresses.has(to) }
    } by {
      routing.first_hop(routes, address, to)
    }
  }
}

// ## Counting exactly

proof fn walk_misses_nobody(tally: Tally, stops: [Int], found: [Int], number: Int, to: Address) {
  require tally.is_mapped(), stops.has(number)
  require every stop in stops { 0 <= stop < tally.reaches.size }
  require every stop in stops {
    every next in tally.reaches[stop].via { stops.has(next) }
  }

  require every stop in stops {
    every end in tally.reaches[stop].ends { found.has(end) }
  }

  claim if tally.routes.delivers(tally.names()[number], to) {
    any end in found { 0 <= end < tally.reaches.size and tally.names()[end] == to }
  }

  decreases number

  reach = tally.reaches[number]
  if reach.via.first_where(next => tally.routes.delivers(tally.names()[next], to)) is some(next) {
    walk_misses_nobody(tally, stops, found, next, to)
  }
}

proof fn count_is_exact(routes: Routes, names: [Address], number: Int, ends: [Int]) {
  require fits(routes, names, number, ends, [])
  require names.all_distinct(name => name), ends.all_distinct(end => end)
  claim every limit: Int {
    routes.reaches_at_most(names[number], limit) == (ends.size <= limit)
  }

  recipients = ends.map(end => names[end])
  prove routes.is_covered(names[number], Roll { addresses: recipients })
  prove every roll: Roll {
    if routes.is_covered(names[number], roll) { ends.size <= roll.addresses.size }
  } by {
    pigeonhole(recipients, name => name, roll.addresses)
  }
}
