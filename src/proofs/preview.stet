// Why a preview considers just the names that it should.
part of preview

spec fn are_own_stops(state: State, actor: Actor, address: Address, stops: [Node]) -> Bool {
  every stop: Node {
    stops.has(stop)
      == (state.routes.leads_to(:at(address), stop) and is_own_node(state, actor, stop))
  }
}

proof fn one_more_hop(state: State, actor: Actor, address: Address, name: Address, next: Address) {
  require is_considered(state, actor, address, name), passes(state, actor, name, next)
  claim is_considered(state, actor, address, next)

  prove every hops: Hops {
    if is_considered_in(state, actor, address, name, hops) {
      is_considered(state, actor, address, next)
    }
  } by {
    prove is_considered_in(state, actor, address, next, Hops { count: max(hops.count, 0) + 1 })
  }
}

// This is induction along the alias domains.
proof fn holds_of_all_considered(
  state: State,
  actor: Actor,
  address: Address,
  holds: fn(Address) -> Bool,
) {
  require every name: Address {
    if name == address or is_own_target(state, actor, address, name) { holds(name) }
  }

  require every from: Address, to: Address {
    if holds(from) and passes(state, actor, from, to) { holds(to) }
  }

  claim every name: Address {
    if is_considered(state, actor, address, name) { holds(name) }
  }

  prove every name: Address, hops: Hops {
    if is_considered_in(state, actor, address, name, hops) { holds(name) }
  } by {
    holds_after(state, actor, address, holds, name, hops)
  }
}

proof fn holds_after(
  state: State,
  actor: Actor,
  address: Address,
  holds: fn(Address) -> Bool,
  name: Address,
  hops: Hops,
) {
  require every first: Address {
    if first == address or is_own_target(state, actor, address, first) { holds(first) }
  }

  require every from: Address, to: Address {
    if holds(from) and passes(state, actor, from, to) { holds(to) }
  }

  claim if is_considered_in(state, actor, address, name, hops) { holds(name) }
  decreases hops.count

  if hops.count > 0 {
    fewer = Hops { count: hops.count - 1 }
    prove every earlier: Address {
      if is_considered_in(state, actor, address, earlier, fewer) { holds(earlier) }
    } by {
      holds_after(state, actor, address, holds, earlier, fewer)
    }
  }
}

proof fn considered_names_are_known(state: State, actor: Actor, address: Address) {
  claim every name: Address {
    if is_considered(state, actor, address, name) {
      name == address
        or access.is_entitled(state, actor, name)
        or is_known_by_alias_domain(state, actor, address, name)
    }
  }

  holds_of_all_considered(state, actor, address, name => {
    name == address
      or access.is_entitled(state, actor, name)
      or is_known_by_alias_domain(state, actor, address, name)
  })
}
