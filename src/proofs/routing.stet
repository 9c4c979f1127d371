// Why the checks in routing.stet are enough.
part of routing

spec fn Routes.is_closed_downstream(self, addresses: Set<Address>) -> Bool {
  every from: Address, to: Address {
    if @sends(from, to) and addresses.has(from) { addresses.has(to) }
  }
}

spec fn Routes.is_closed_upstream(self, addresses: Set<Address>) -> Bool {
  every from: Address, to: Address {
    if @sends(from, to) and addresses.has(to) { addresses.has(from) }
  }
}

proof fn walk_finds_all(
  routes: Routes,
  reached: Set<Address>,
  from: Address,
  to: Address,
  hops: Int,
) {
  require routes.is_closed_downstream(reached)
  claim if reached.has(from) and routes.leads_to(from, to, hops) { reached.has(to) }
  decreases hops

  if hops > 0 {
    prove every next: Address {
      if reached.has(next) and routes.leads_to(next, to, hops - 1) { reached.has(to) }
    } by {
      walk_finds_all(routes, reached, next, to, hops - 1)
    }
  }
}

// ## Changing one route

spec fn differs_at(before: Routes, after: Routes, address: Address) -> Bool {
  every other: Address {
    other == address or after.table.row(other) == before.table.row(other)
  }
}

// A path that starts outside `affected` stays outside, and one that ends inside never uses the new
// route, whose targets are outside. Either way, the path was there before.
proof fn path_is_old(
  before: Routes,
  after: Routes,
  address: Address,
  affected: Set<Address>,
  from: Address,
  to: Address,
  hops: Int,
) {
  require differs_at(before, after, address),
    affected.has(address),
    after.is_closed_upstream(affected)
  require every target: Address {
    if after.sends(address, target) { not affected.has(target) }
  }

  claim if after.leads_to(from, to, hops) and affected.has(to) { affected.has(from) }
  claim if after.leads_to(from, to, hops) and affected.has(from) == affected.has(to) {
    before.leads_to(from, to, hops)
  }

  decreases hops

  if hops > 0 {
    prove every next: Address {
      (if after.leads_to(next, to, hops - 1) and affected.has(to) { affected.has(next) })
        and (if after.leads_to(next, to, hops - 1) and affected.has(next) == affected.has(to) {
          before.leads_to(next, to, hops - 1)
        })
    } by {
      path_is_old(before, after, address, affected, next, to, hops - 1)
    }
  }
}

proof fn change_is_safe(before: Routes, after: Routes, address: Address, affected: Set<Address>) {
  require differs_at(before, after, address),
    affected.has(address),
    after.is_closed_upstream(affected)
  require every target: Address {
    if after.sends(address, target) { not affected.has(target) }
  }

  require after.max_recipients == before.max_recipients
  require every from in affected { after.reaches_at_most(from, after.max_recipients) }
  claim if before.has_no_circle() { after.has_no_circle() }
  claim if before.is_within_limit() { after.is_within_limit() }

  prove every from: Address, to: Address, hops: Int {
    if after.leads_to(from, to, hops) and (from == to or not affected.has(from)) {
      before.leads_to(from, to, hops) and affected.has(from) == affected.has(to)
    }
  } by {
    path_is_old(before, after, address, affected, from, to, hops)
  }
}

// ## Changing the limit

proof fn same_paths(before: Routes, after: Routes, from: Address, to: Address, hops: Int) {
  require identical(before.table, after.table)
  claim after.leads_to(from, to, hops) == before.leads_to(from, to, hops)
  decreases hops

  if hops > 0 {
    prove every next: Address {
      after.leads_to(next, to, hops - 1) == before.leads_to(next, to, hops - 1)
    } by {
      same_paths(before, after, next, to, hops - 1)
    }
  }
}

proof fn no_route_reaches_one(routes: Routes, address: Address) {
  require routes.table.row(address) is none
  claim routes.reaches_at_most(address, 1)

  prove routes.is_covered(address, Roll { addresses: [address] })
}

proof fn new_limit_is_safe(before: Routes, after: Routes) {
  require identical(before.table, after.table)
  require after.max_recipients >= before.max_recipients or every from: Address {
    before.table.row(from) is none or before.reaches_at_most(from, after.max_recipients)
  }

  claim if before.has_no_circle() { after.has_no_circle() }
  claim if before.is_within_limit() { after.is_within_limit() }

  prove every from: Address, to: Address, hops: Int {
    after.leads_to(from, to, hops) == before.leads_to(from, to, hops)
  } by {
    same_paths(before, after, from, to, hops)
  }

  prove every from: Address {
    if before.table.row(from) is none { before.reaches_at_most(from, 1) }
  } by {
    no_route_reaches_one(before, from)
  }

  prove every from: Address, roll: Roll {
    after.is_covered(from, roll) == before.is_covered(from, roll)
  }
}

pub proof fn new_routes_are_safe() {
  claim Routes().has_no_circle() and Routes().is_within_limit()

  prove every from: Address { Routes().reaches_at_most(from, 1) } by {
    no_route_reaches_one(Routes(), from)
  }
}
