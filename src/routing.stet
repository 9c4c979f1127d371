// Where each address sends its mail, across all domains. The table is private, so it only changes
// through the methods here, which refuse a circle or too many recipients.
//
// An address with no route is one recipient, whether it's a mailbox, is hosted somewhere else or
// doesn't exist. So no check here can give away which of those it is.
part proofs/routing

import graph
import server/store
import ./counting
import ./names { Address }

pub type RecipientLimit = Int where 1 <= it <= 10_000

// An alias, or a mailbox's forwarding. With `keeps_copy`, the address is a recipient as well.
pub data Route { targets: List<Address>, keeps_copy: Bool }

pub data RouteIndexes { target: store.Index<Address> }

pub RouteIndexes is store.Indexes<Address, Route> {
  fn add_keys(edit self, _address: Address, route: Route) {
    claim every key: Address {
      @target.has(key) == ((old @target).has(key) or route.targets.has(key))
    }

    for target in route.targets { @target.add(target) }
  }
}

pub type Routes {
  table: store.Table<Address, Route, store.InMemory, RouteIndexes> = store.Table(),
  pub readonly max_recipients: RecipientLimit = 100,
}

pub Routes is store.Tables

pub fn Routes.new() -> Routes { Routes {} }

// `circle` has the new target that leads back. `too_many` has an address that would be over the
// limit, if any of those passes the caller's `may_name`.
pub type Refusal = circle(Address) | too_many(Address?)

// ## What the rules mean

pub spec fn Routes.row(self, address: Address) -> Route? { @table.row(address) }

pub spec fn Routes.sends(self, from: Address, to: Address) -> Bool {
  @table.row(from) is some(route) and route.targets.has(to)
}

pub spec fn Routes.receives(self, address: Address) -> Bool {
  if @table.row(address) is some(route) { route.keeps_copy } else { true }
}

pub spec fn Routes.leads_to(self, from: Address, to: Address, hops: Int) -> Bool {
  decreases hops

  if hops <= 0 { return from == to }
  any next: Address { @sends(from, next) and @leads_to(next, to, hops - 1) }
}

spec data Roll { addresses: List<Address> }

// Whether everyone who gets this address's mail is on the roll.
spec fn Routes.is_covered(self, from: Address, roll: Roll) -> Bool {
  every to: Address, hops: Int {
    if @leads_to(from, to, hops) and @receives(to) { roll.addresses.has(to) }
  }
}

pub spec fn Routes.reaches_at_most(self, from: Address, limit: Int) -> Bool {
  any roll: Roll { roll.addresses.size <= limit and @is_covered(from, roll) }
}

pub spec fn Routes.has_no_circle(self) -> Bool {
  every address: Address, hops: Int {
    if hops > 0 { not @leads_to(address, address, hops) }
  }
}

pub spec fn Routes.is_within_limit(self) -> Bool {
  every address: Address { @reaches_at_most(address, @max_recipients) }
}

// ## Reading

pub fn Routes.get(self, address: Address) -> Route? { @table.get(address) }

pub fn Routes.targets(self, address: Address) -> List<Address> {
  claim every target: Address { result.has(target) == @sends(address, target) }

  @table.get(address)?.targets else []
}

pub fn Routes.is_recipient(self, address: Address) -> Bool {
  claim result == @receives(address)

  @table.get(address)?.keeps_copy else true
}

// For a rule of the store: whether each address whose route has changed passes a test.
pub inline fn Routes.all_changes(self, before: Routes, rule: fn(Address) -> Bool) -> Bool {
  @table.all_changes(before.table, (address, _, _) => rule(address))
}

// The address, and all that its mail passes through or ends at.
pub fn Routes.downstream(self, address: Address) -> Set<Address> {
  claim every to: Address, hops: Int {
    if @leads_to(address, to, hops) { result.has(to) }
  }

  reached = graph.reachable([copy address], from => @targets(from))
  prove every to: Address, hops: Int {
    if @leads_to(address, to, hops) { reached.has(to) }
  } by {
    walk_finds_all(self, reached, address, to, hops)
  }

  reached
}

// These addresses, and all whose mail passes through one or ends at one.
fn Routes.upstream(self, addresses: [Address]) -> Set<Address> {
  claim every address in addresses { result.has(address) }
  claim @is_closed_upstream(result)

  // A proof can't use `graph.reachable` here, since it doesn't know that reading an index returns.
  var found = Set.of(addresses), waiting = found.keys()
  while waiting.pop() is some(to) {
    invariant every from: Address, done: Address {
      if @sends(from, done) and found.has(done) and not waiting.has(done) { found.has(from) }
    }

    senders = @senders(to).filter(from => not found.has(from))
    found.extend(senders)
    waiting.append(senders)
  }

  found
}

fn Routes.senders(self, address: Address) -> List<Address> {
  claim every from: Address {
    if @sends(from, address) { result.has(from) }
  }

  @table.all_with_key(it => it.target, address).keys()
}

// ## Changing

// Gives an address a route, or with none, takes its route away. That's checked too, since the
// address then becomes a recipient.
pub fn Routes.set(edit self, address: Address, route: Route?, may_name: fn(Address) -> Bool) {
  claim if fails :circle(target) { route is some(new) and new.targets.has(target) }
  claim if (old self).has_no_circle() { @has_no_circle() }
  claim if (old self).is_within_limit() { @is_within_limit() }
  claim if fails { identical(self, old self) }
  claim if succeeds {
    @table.row(address) == route and @table.differs_only_at(old @table, address)
  }

  if @get(address) == route { return }

  var changed = copy self
  if route is some(new) { changed.table.put(address, new) } else { changed.table.remove(address) }

  affected = changed.upstream([copy address])
  for target in changed.targets(address) {
    if affected.has(target) { fail Refusal.circle(target) }
  }

  changed.check_counts(affected.keys(), @max_recipients, may_name)
  proof change_is_safe(self, changed, address, affected)
  self = changed
}

pub fn Routes.set_max_recipients(edit self, limit: RecipientLimit, may_name: fn(Address) -> Bool) {
  claim if (old self).has_no_circle() { @has_no_circle() }
  claim if (old self).is_within_limit() { @is_within_limit() }
  claim @max_recipients == if succeeds { limit } else { old @max_recipients }

  if limit < @max_recipients { @check_counts(@table.all().keys(), limit, may_name) }
  proof new_limit_is_safe(self, Routes { ..self, max_recipients: limit })
  @max_recipients = limit
}

// Fails unless each of these addresses reaches at most `limit` recipients. There must be no circle.
fn Routes.check_counts(
  self,
  addresses: [Address],
  limit: RecipientLimit,
  may_name: fn(Address) -> Bool,
) {
  claim never fails :circle(_)
  claim if succeeds {
    every address in addresses { @reaches_at_most(address, limit) }
  }

  over = counting.over_limit(self, addresses, limit)
  if not over.is_empty() {
    fail Refusal.too_many(@lowest(over.filter(address => may_name(address))))
  }
}

// The first by name, of those of these addresses that lead to none of the others. Any other choice,
// such as the first to be found, would show something of the aliases above it.
fn Routes.lowest(self, addresses: [Address]) -> Address? {
  above = @upstream(addresses.flat_map(address => @senders(address)))
  addresses.filter(address => not above.has(address)).min()
}
