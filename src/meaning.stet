// What the rules on circles and recipients mean, in the terms that the claims use. None of this
// runs, and it's kept apart from the code that it judges, so that one slip can't change both.
part of routing

// ## Where mail goes

pub spec fn Routes.row(self, address: Address) -> Route? { @table.row(address) }

// An address that has a route exists, though that's a rule of the State and not of this type.
pub spec fn Routes.lacks(self, address: Address) -> Bool {
  @addresses.row(address) is none and @row(address) is none
}

pub spec fn Routes.way_of(self, node: Node) -> Way {
  match node {
    :at(address) => {
      if @row(address) is some(route) { return :listed(route) }
      if not @lacks(address) { return :kept }
      match @fallbacks.row(address.domain) {
        none => :kept
        some(:domain(other)) => :passed(:at(Address { domain: other, local: address.local }))
        some(:targets(targets)) => if targets.is_empty() {
          :listed(to_nobody)
        } else {
          :passed(:rest(address.domain))
        }
      }
    }
    :rest(domain) => match @fallbacks.row(domain) {
      none => :kept
      some(:domain(other)) => :passed(:rest(other))
      some(:targets(targets)) => :listed(Route { targets, keeps_copy: false })
    }
  }
}

pub spec fn Routes.sends(self, from: Node, to: Node) -> Bool {
  match @way_of(from) {
    :kept => false
    :listed(route) => to is :at(target) and route.targets.has(target)
    :passed(next) => to == next
  }
}

pub spec fn Routes.receives(self, node: Node) -> Bool {
  match @way_of(node) {
    :kept => true
    :listed(route) => route.keeps_copy
    :passed(_) => false
  }
}

pub spec fn Routes.goes_nowhere(self, node: Node) -> Bool {
  not @receives(node) and every to: Node { not @sends(node, to) }
}

// Unlike an Int, this has no upper limit, so two paths can always be joined.
pub spec data Hops { count: Int }

spec fn Routes.leads_in(self, from: Node, to: Node, hops: Hops) -> Bool {
  decreases hops.count

  if hops.count <= 0 { return from == to }
  any next: Node {
    @sends(from, next) and @leads_in(next, to, Hops { count: hops.count - 1 })
  }
}

// Whether mail gets from one to the other in any number of hops, even none.
pub spec fn Routes.leads_to(self, from: Node, to: Node) -> Bool {
  opaque

  any hops: Hops { @leads_in(from, to, hops) }
}

// The same, in at least one hop.
pub spec fn Routes.is_above(self, from: Node, to: Node) -> Bool {
  any next: Node { @sends(from, next) and @leads_to(next, to) }
}

pub spec fn Routes.delivers(self, from: Node, to: Node) -> Bool {
  @leads_to(from, to) and @receives(to)
}

pub spec data Roll { nodes: List<Node> }

// Whether everyone who gets this node's mail is on the roll.
pub spec fn Routes.is_covered(self, from: Node, roll: Roll) -> Bool {
  every to: Node {
    if @delivers(from, to) { roll.nodes.has(to) }
  }
}

pub spec fn Routes.reaches_at_most(self, from: Node, limit: Int) -> Bool {
  any roll: Roll { roll.nodes.size <= limit and @is_covered(from, roll) }
}

pub spec fn Routes.is_over(self, node: Node) -> Bool { not @reaches_at_most(node, @max_recipients) }

pub spec fn Routes.has_no_circle(self) -> Bool {
  every node: Node { not @is_above(node, node) }
}

pub spec fn Routes.is_within_limit(self) -> Bool {
  every node: Node { not @is_over(node) }
}

// Whether this route would send the address's mail nowhere that it doesn't go already.
pub spec fn Routes.is_cut_back_by(self, address: Address, entry: Entry?, route: Route?) -> Bool {
  new = route
    else return @receives(:at(address))
      and (entry is not none or @fallbacks.row(address.domain) is none)

  (@receives(:at(address)) or not new.keeps_copy)
    and every target in new.targets { @sends(:at(address), :at(target)) }
}

// Whether this is a catch-all that has no targets but those of the domain's present one, if any.
pub spec fn Routes.is_fallback_cut_back_by(self, domain: DomainName, fallback: Fallback?) -> Bool {
  fallback is some(:targets(targets)) and every target in targets {
    @fallbacks.row(domain) is some(:targets(known)) and known.has(target)
  }
}

// A fallback never takes mail from an address that exists.
pub proof fn fallbacks_leave_addresses_alone(routes: Routes, address: Address) {
  require routes.addresses.row(address) is not none
  claim routes.receives(:at(address)) == (routes.row(address)?.keeps_copy else true)
  claim every to: Node {
    routes.sends(:at(address), to)
      == (routes.row(address) is some(route) and to is :at(target) and route.targets.has(target))
  }
}

// ## What a refusal means

// Whether these routes and their limit are the same as before, except at one address.
pub spec fn Routes.is_edit_of(self, before: Routes, address: Address) -> Bool {
  @max_recipients == before.max_recipients
    and identical(@fallbacks, before.fallbacks)
    and every other: Address {
      other == address
        or (@row(other) == before.row(other)
          and @addresses.row(other) == before.addresses.row(other))
    }
}

// The same, except for one domain's fallback.
pub spec fn Routes.is_fallback_edit_of(self, before: Routes, domain: DomainName) -> Bool {
  identical(self, Routes { ..before, fallbacks: @fallbacks }) and every other: DomainName {
    other == domain or @fallbacks.row(other) == before.fallbacks.row(other)
  }
}

spec fn Routes.has_routes_of(self, other: Routes) -> Bool {
  every node: Node { @way_of(node) == other.way_of(node) }
}

pub spec fn Routes.can_name(self, address: Address, may_name: fn(Address) -> Bool) -> Bool {
  @addresses.row(address) is not none and may_name(address)
}

// Whether this address is over the limit and can be named, and none below it is both.
pub spec fn Routes.is_lowest_over(self, address: Address, may_name: fn(Address) -> Bool) -> Bool {
  @can_name(address, may_name) and @is_over(:at(address)) and every below: Address {
    if @is_above(:at(address), :at(below)) and @can_name(below, may_name) {
      not @is_over(:at(below))
    }
  }
}

// Whether this is the refusal to give for a change that would lead to these routes.
pub spec fn Routes.calls_for(self, refusal: Refusal, may_name: fn(Address) -> Bool) -> Bool {
  match refusal {
    :circle(none) => not @has_no_circle()
    :circle(some(target)) => @is_above(:at(target), :at(target))
    :too_many(none) => not @is_within_limit() and every address: Address {
      if @can_name(address, may_name) { not @is_over(:at(address)) }
    }
    :too_many(some(named)) => @is_lowest_over(named, may_name) and every other: Address {
      if @is_lowest_over(other, may_name) { named <= other }
    }
  }
}

// Whether this is one of the targets that were given, or is none if there were none.
pub spec fn is_from(named: Address?, given: List<Address>?) -> Bool {
  match (named, given) {
    (some(target), some(targets)) => targets.has(target)
    (none, none) => true
    else => false
  }
}

pub spec fn catch_all_targets(fallback: Fallback?) -> List<Address>? {
  if fallback is some(:targets(targets)) { targets } else { none }
}
