// Where each address sends its mail, across all domains. The table is private, so it only changes
// through the methods here, which refuse a circle or too many recipients.
//
// An address with no route is one recipient, whether it's a mailbox, is hosted somewhere else or
// doesn't exist. So no check here can give away which of those it is.
import graph
import server/store
import ./names { Address }

pub type RecipientLimit = Int where 1 <= it <= 10_000

// An alias, or a mailbox's forwarding. With `keeps_copy`, the address is a recipient as well.
pub data Route { targets: List<Address>, keeps_copy: Bool }

pub data RouteIndexes { target: store.Index<Address> }

pub RouteIndexes is store.Indexes<Address, Route> {
  fn add_keys(edit self, _address: Address, route: Route) {
    for target in route.targets { @target.add(target) }
  }
}

pub type Routes {
  table: store.Table<Address, Route, store.InMemory, RouteIndexes> = store.Table(),
  pub readonly max_recipients: RecipientLimit = 100,
}

pub Routes is store.Tables

pub fn Routes.new() -> Routes { Routes {} }

// `circle` has the new target that leads back. `too_many` has an address that would be over the
// limit, and that may be anyone's, so don't show it without asking who may see it.
pub type Refusal = circle(Address) | too_many(Address)

pub fn Routes.get(self, address: Address) -> Route? { @table.get(address) }

pub spec fn Routes.sends(self, from: Address, to: Address) -> Bool {
  @table.row(from) is some(route) and route.targets.has(to)
}

pub fn Routes.targets(self, address: Address) -> List<Address> {
  claim every target: Address { result.has(target) == @sends(address, target) }

  @table.get(address)?.targets else []
}

pub fn Routes.is_recipient(self, address: Address) -> Bool {
  @table.get(address)?.keeps_copy else true
}

// For a rule of the store: whether each address whose route has changed passes a test.
pub inline fn Routes.all_changes(self, before: Routes, rule: fn(Address) -> Bool) -> Bool {
  @table.all_changes(before.table, (address, _, _) => rule(address))
}

// The address, and all that its mail passes through or ends at, nearest first.
pub fn Routes.downstream(self, address: Address) -> Set<Address> {
  graph.reachable([copy address], from => @targets(from))
}

// The address, and all whose mail passes through it or ends at it, nearest first.
fn Routes.upstream(self, address: Address) -> Set<Address> {
  graph.reachable([copy address], to => @table.all_with_key(it => it.target, to).keys())
}

// Gives an address a route, or with none, takes its route away. That's checked too, since the
// address then becomes a recipient.
pub fn Routes.set(edit self, address: Address, route: Route?) {
  claim if fails :circle(target) { route is some(new) and new.targets.has(target) }

  if @get(address) == route { return }

  var changed = copy self
  if route is some(new) { changed.table.put(address, new) } else { changed.table.remove(address) }

  affected = changed.upstream(address)
  for target in changed.targets(address) {
    if affected.has(target) { fail Refusal.circle(target) }
  }

  changed.check_counts(affected.keys(), @max_recipients)
  self = changed
}

pub fn Routes.set_max_recipients(edit self, limit: RecipientLimit) {
  if limit < @max_recipients { @check_counts(@table.all().keys(), limit) }
  @max_recipients = limit
}

// Fails unless each of these addresses reaches at most `limit` recipients. There must be no circle.
//
// Walking down from each one would take quadratic time on a long chain. So each gets an upper bound
// from its targets' bounds, which counts a recipient twice if two paths lead there. Only an address
// whose bound is over the limit is counted exactly. A chain may be too long for recursion.
fn Routes.check_counts(self, addresses: [Address], limit: RecipientLimit) {
  var bounds = Map<Address, Int>(), waiting = addresses.reversed()
  while waiting.pop() is some(address) {
    if bounds.has(address) { continue }

    targets = @targets(address)
    unknown = targets.filter(target => not bounds.has(target))
    if not unknown.is_empty() {
      waiting.push(address)
      waiting.append(unknown)
      continue
    }

    var bound = if @is_recipient(address) { 1 } else { 0 }
    for target in targets { bound += bounds[target] }
    if bound > limit {
      bound = @downstream(address).count(end => @is_recipient(end))
    }

    if bound > limit { fail Refusal.too_many(address) }
    bounds[address] = bound
  }
}
