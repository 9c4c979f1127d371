// Which addresses exist, and where each sends its mail, across all domains. The tables only change
// through the methods here, which refuse a circle or too many recipients.
//
// Without a fallback, an address with no route is one recipient, whether it's a mailbox, is hosted
// somewhere else or doesn't exist. So no check here can give away which of those it is.
part lists, namesakes, walks, proofs/namesakes, proofs/paths, proofs/routing, proofs/walks

import json { Json }
import server/store
import ./counting
import ./entries { Entry, EntryIndexes }
import ./names { Address, DomainName }

pub type RecipientLimit = Int where 1 <= it <= 10_000

// An alias, or a mailbox's forwarding. With `keeps_copy`, the address is a recipient as well.
pub data Route { targets: List<Address>, keeps_copy: Bool }

// The route of an address that has been emptied.
pub const to_nobody = Route { targets: [], keeps_copy: false }

// Where a domain sends the names that it lacks: to the same name at another, or to a catch-all's
// targets.
pub type Fallback = domain(DomainName) | targets(List<Address>)
pub Fallback is Json

pub data RouteIndexes { target: store.Index<Address>, target_domain: store.Index<DomainName> }

pub RouteIndexes is store.Indexes<Address, Route> {
  fn add_keys(edit self, _address: Address, route: Route) {
    claim every key: Address {
      @target.has(key) == ((old @target).has(key) or route.targets.has(key))
    }

    claim every key: DomainName {
      @target_domain.has(key)
        == ((old @target_domain).has(key) or route.targets.any(it => it.domain == key))
    }

    for target in route.targets {
      @target.add(target)
      @target_domain.add(target.domain)
    }
  }
}

pub data FallbackIndexes {
  target: store.Index<Address>,
  target_domain: store.Index<DomainName>,
  alias_of: store.Index<DomainName>,
}

pub FallbackIndexes is store.Indexes<DomainName, Fallback> {
  fn add_keys(edit self, _domain: DomainName, fallback: Fallback) {
    claim every key: Address {
      @target.has(key)
        == ((old @target).has(key) or (fallback is :targets(targets) and targets.has(key)))
    }

    claim every key: DomainName {
      @target_domain.has(key)
        == ((old @target_domain).has(key)
          or (fallback is :targets(targets) and targets.any(it => it.domain == key)))
    }

    claim every key: DomainName {
      @alias_of.has(key) == ((old @alias_of).has(key) or fallback == :domain(key))
    }

    match fallback {
      :domain(other) => @alias_of.add(other)
      :targets(targets) => for done, target in targets {
        invariant every key: DomainName {
          @target_domain.has(key)
            == ((old @target_domain).has(key) or targets[..done].any(it => it.domain == key))
        }

        @target.add(target)
        @target_domain.add(target.domain)
      }
    }
  }
}

pub type Routes {
  pub readonly addresses: store.Table<Address, Entry, store.InMemory, EntryIndexes> = store.Table(),
  pub readonly table: store.Table<Address, Route, store.InMemory, RouteIndexes> = store.Table(),
  pub readonly fallbacks: store.Table<DomainName, Fallback, store.InMemory, FallbackIndexes> =
    store.Table(),
  pub readonly max_recipients: RecipientLimit = 100,
}

// These are the names that they had before `addresses` was kept here.
pub Routes is store.Tables {
  table as "routes.table"
  max_recipients as "routes.max_recipients"
}

pub fn Routes.new() -> Routes { Routes {} }

// A place that mail passes through or ends at. Each address is one, whether or not it exists. A
// domain's `rest` is a name that no domain has, so it follows the fallbacks alone. Under a
// catch-all, every missing name goes by way of it, so the targets are only walked once.
pub type Node = at(Address) | rest(DomainName)

pub fn Node.domain(self) -> DomainName {
  match self {
    :at(address) => address.domain
    :rest(domain) => domain
  }
}

// What a node does with its mail. If that's `kept`, the node is one recipient.
pub type Way = kept | listed(Route) | passed(Node)

// `circle` has the new target that leads back, if any targets were given. `too_many` has an address
// that would be over the limit, if any of those exists and passes the caller's `may_name`.
pub type Refusal = circle(Address?) | too_many(Address?)

// ## What the rules mean

pub spec fn Routes.row(self, address: Address) -> Route? { @table.row(address) }

// An address that has a route exists, though that's a rule of the State and not of this type.
pub spec fn Routes.lacks(self, address: Address) -> Bool {
  @addresses.row(address) is none and @row(address) is none
}

pub spec fn Routes.way_of(self, node: Node) -> Way {
  match node {
    :at(address) => {
      if @row(address) is some(route) { return :listed(route) }
      if not @lacks(address) { return :kept }
      match @fallbacks.row(address.domain) {
        none => :kept
        some(:domain(other)) => :passed(:at(Address { domain: other, local: address.local }))
        some(:targets(targets)) => if targets.is_empty() {
          :listed(to_nobody)
        } else {
          :passed(:rest(address.domain))
        }
      }
    }
    :rest(domain) => match @fallbacks.row(domain) {
      none => :kept
      some(:domain(other)) => :passed(:rest(other))
      some(:targets(targets)) => :listed(Route { targets, keeps_copy: false })
    }
  }
}

pub spec fn Routes.sends(self, from: Node, to: Node) -> Bool {
  match @way_of(from) {
    :kept => false
    :listed(route) => to is :at(target) and route.targets.has(target)
    :passed(next) => to == next
  }
}

pub spec fn Routes.receives(self, node: Node) -> Bool {
  match @way_of(node) {
    :kept => true
    :listed(route) => route.keeps_copy
    :passed(_) => false
  }
}

pub spec fn Routes.goes_nowhere(self, node: Node) -> Bool {
  not @receives(node) and every to: Node { not @sends(node, to) }
}

// Unlike an Int, this has no upper limit, so two paths can always be joined.
pub spec data Hops { count: Int }

spec fn Routes.leads_in(self, from: Node, to: Node, hops: Hops) -> Bool {
  decreases hops.count

  if hops.count <= 0 { return from == to }
  any next: Node {
    @sends(from, next) and @leads_in(next, to, Hops { count: hops.count - 1 })
  }
}

// Whether mail gets from one to the other in any number of hops, even none.
pub spec fn Routes.leads_to(self, from: Node, to: Node) -> Bool {
  opaque

  any hops: Hops { @leads_in(from, to, hops) }
}

// The same, in at least one hop.
pub spec fn Routes.is_above(self, from: Node, to: Node) -> Bool {
  any next: Node { @sends(from, next) and @leads_to(next, to) }
}

pub spec fn Routes.delivers(self, from: Node, to: Node) -> Bool {
  @leads_to(from, to) and @receives(to)
}

pub spec data Roll { nodes: List<Node> }

// Whether everyone who gets this node's mail is on the roll.
pub spec fn Routes.is_covered(self, from: Node, roll: Roll) -> Bool {
  every to: Node {
    if @delivers(from, to) { roll.nodes.has(to) }
  }
}

pub spec fn Routes.reaches_at_most(self, from: Node, limit: Int) -> Bool {
  any roll: Roll { roll.nodes.size <= limit and @is_covered(from, roll) }
}

pub spec fn Routes.is_over(self, node: Node) -> Bool { not @reaches_at_most(node, @max_recipients) }

pub spec fn Routes.has_no_circle(self) -> Bool {
  every node: Node { not @is_above(node, node) }
}

pub spec fn Routes.is_within_limit(self) -> Bool {
  every node: Node { not @is_over(node) }
}

// Whether this route would send the address's mail nowhere that it doesn't go already.
pub spec fn Routes.is_cut_back_by(self, address: Address, entry: Entry?, route: Route?) -> Bool {
  new = route
    else return @receives(:at(address))
      and (entry is not none or @fallbacks.row(address.domain) is none)

  (@receives(:at(address)) or not new.keeps_copy)
    and every target in new.targets { @sends(:at(address), :at(target)) }
}

// Whether this is a catch-all that has no targets but those of the domain's present one, if any.
pub spec fn Routes.is_fallback_cut_back_by(self, domain: DomainName, fallback: Fallback?) -> Bool {
  fallback is some(:targets(targets)) and every target in targets {
    @fallbacks.row(domain) is some(:targets(known)) and known.has(target)
  }
}

// A fallback never takes mail from an address that exists.
pub proof fn fallbacks_leave_addresses_alone(routes: Routes, address: Address) {
  require routes.addresses.row(address) is not none
  claim routes.receives(:at(address)) == (routes.row(address)?.keeps_copy else true)
  claim every to: Node {
    routes.sends(:at(address), to)
      == (routes.row(address) is some(route) and to is :at(target) and route.targets.has(target))
  }
}

// ## What a refusal means

// Whether these routes and their limit are the same as before, except at one address.
pub spec fn Routes.is_edit_of(self, before: Routes, address: Address) -> Bool {
  @max_recipients == before.max_recipients
    and identical(@fallbacks, before.fallbacks)
    and every other: Address {
      other == address
        or (@row(other) == before.row(other)
          and @addresses.row(other) == before.addresses.row(other))
    }
}

// The same, except for one domain's fallback.
pub spec fn Routes.is_fallback_edit_of(self, before: Routes, domain: DomainName) -> Bool {
  identical(self, Routes { ..before, fallbacks: @fallbacks }) and every other: DomainName {
    other == domain or @fallbacks.row(other) == before.fallbacks.row(other)
  }
}

spec fn Routes.has_routes_of(self, other: Routes) -> Bool {
  every node: Node { @way_of(node) == other.way_of(node) }
}

pub spec fn Routes.can_name(self, address: Address, may_name: fn(Address) -> Bool) -> Bool {
  @addresses.row(address) is not none and may_name(address)
}

// Whether this address is over the limit and can be named, and none below it is both.
pub spec fn Routes.is_lowest_over(self, address: Address, may_name: fn(Address) -> Bool) -> Bool {
  @can_name(address, may_name) and @is_over(:at(address)) and every below: Address {
    if @is_above(:at(address), :at(below)) and @can_name(below, may_name) {
      not @is_over(:at(below))
    }
  }
}

// Whether this is the refusal to give for a change that would lead to these routes.
pub spec fn Routes.calls_for(self, refusal: Refusal, may_name: fn(Address) -> Bool) -> Bool {
  match refusal {
    :circle(none) => not @has_no_circle()
    :circle(some(target)) => @is_above(:at(target), :at(target))
    :too_many(none) => not @is_within_limit() and every address: Address {
      if @can_name(address, may_name) { not @is_over(:at(address)) }
    }
    :too_many(some(named)) => @is_lowest_over(named, may_name) and every other: Address {
      if @is_lowest_over(other, may_name) { named <= other }
    }
  }
}

// Whether this is one of the targets that were given, or is none if there were none.
pub spec fn is_from(named: Address?, given: List<Address>?) -> Bool {
  match (named, given) {
    (some(target), some(targets)) => targets.has(target)
    (none, none) => true
    else => false
  }
}

pub spec fn targets_of(fallback: Fallback?) -> List<Address>? {
  if fallback is some(:targets(targets)) { targets } else { none }
}

// ## Reading

pub fn Routes.get(self, address: Address) -> Route? { @table.get(address) }

pub fn Routes.is_missing(self, address: Address) -> Bool {
  claim result == @lacks(address)

  not @addresses.has(address) and not @table.has(address)
}

// Whether any of these is a name that the domain lacks.
pub fn Routes.has_missing_name(self, targets: [Address], domain: DomainName) -> Bool {
  targets.any(target => target.domain == domain and @is_missing(target))
}

// The domain that this one is an alias domain of, if it's one.
pub fn Routes.aliased_domain(self, domain: DomainName) -> DomainName? {
  claim every other: DomainName {
    (result == other) == (@fallbacks.row(domain) == :domain(other))
  }

  try @fallbacks.read(domain, it => if it is :domain(other) { some(other) } else { none })
}

fn Routes.way(self, node: Node) -> Way {
  claim result == @way_of(node)

  match node {
    :at(address) => {
      if @table.get(address) is some(route) { return :listed(route) }
      way = @fallbacks.read(address.domain, it => way_if_missing(address, it)) else return :kept
      if @addresses.has(address) { :kept } else { way }
    }
    :rest(domain) => match take @fallbacks.get(domain) else return :kept {
      :domain(other) => :passed(:rest(other))
      :targets(targets) => :listed(Route { targets, keeps_copy: false })
    }
  }
}

fn way_if_missing(address: Address, fallback: Fallback) -> Way {
  match fallback {
    :domain(other) => :passed(:at(Address { domain: other, local: address.local }))
    :targets([]) => :listed(to_nobody)
    :targets(_) => :passed(:rest(address.domain))
  }
}

pub fn Routes.targets(self, node: Node) -> List<Node> {
  claim every target: Node { result.has(target) == @sends(node, target) }

  match take @way(node) {
    :kept => []
    :listed(route) => nodes_at(take route.targets)
    :passed(next) => [next]
  }
}

fn nodes_at(take addresses: List<Address>) -> List<Node> {
  claim every node: Node {
    result.has(node) == (node is :at(address) and (old addresses).has(address))
  }

  var nodes = List<Node>()
  nodes.reserve(addresses.size)
  for address in take addresses { nodes.push(:at(address)) }
  nodes
}

fn rests_of(domains: [DomainName]) -> List<Node> {
  claim every node: Node {
    result.has(node) == (node is :rest(domain) and domains.has(domain))
  }

  domains.map(domain => Node.rest(domain))
}

pub fn addresses_among(nodes: [Node]) -> List<Address> {
  claim every address: Address { result.has(address) == nodes.has(:at(address)) }

  nodes.filter_map(node => if node is :at(address) { some(address) } else { none })
}

pub fn Routes.is_recipient(self, node: Node) -> Bool {
  claim result == @receives(node)

  match @way(node) {
    :kept => true
    :listed(route) => route.keeps_copy
    :passed(_) => false
  }
}

pub fn Routes.is_emptied(self, node: Node) -> Bool {
  claim result == @goes_nowhere(node)

  prove if @way_of(node) is :listed(route) and route.targets.size > 0 {
    @sends(node, :at(route.targets[0]))
  }

  @way(node) == :listed(to_nobody)
}

// For a rule of the store: whether each address whose route has changed passes a test.
pub inline fn Routes.all_changes(self, before: Routes, rule: fn(Address) -> Bool) -> Bool {
  @table.all_changes(before.table, (address, _, _) => rule(address))
}

// ## Changing

// Saves an address and its route. With none, either is taken away. That's checked too, if the
// address then becomes a recipient, or is left to its domain's fallback.
pub fn Routes.set(
  edit self,
  address: Address,
  entry: Entry?,
  route: Route?,
  may_name: fn(Address) -> Bool,
) {
  claim if (old self).has_no_circle() { @has_no_circle() }
  claim if (old self).is_within_limit() { @is_within_limit() }
  claim if fails { identical(self, old self) }
  claim if succeeds {
    @row(address) == route and @table.differs_only_at(old @table, address)
  }

  claim if succeeds {
    @addresses.row(address) == entry and @addresses.differs_only_at(old @addresses, address)
  }

  claim identical(@fallbacks, old @fallbacks)
  claim if fails :circle(named) { is_from(named, route?.targets) }
  claim if fails :too_many(some(named)) {
    may_name(named)
      and if named == address { entry is not none } else { (old self).can_name(named, may_name) }
  }

  // Only a change that would break a rule is refused, and the refusal is the right one.
  claim if (old self).has_no_circle() and (old self).is_within_limit() and fails refusal {
    any changed: Routes {
      changed.is_edit_of(old self, address)
        and changed.row(address) == route
        and changed.addresses.row(address) == entry
        and changed.calls_for(refusal, may_name)
    }
  }

  // Cutting a route back always works, and others' aliases can't make it run out of time.
  claim if (old self).is_cut_back_by(address, entry, route) {
    succeeds and Routes.senders never called and counting.over_limit never called
  }

  changed = @with_address(address, entry, route)
  if @is_cutting_back(address, entry, route) {
    proof cutting_an_address_back(self, changed, address)
    self = changed
    return
  }

  node = Node.at(address)
  affected = changed.upstream([copy node])
  proof an_address_is_one_node(self, changed, address)
  proof only_upstream_matters(self, changed, node, affected.keys())
  proof targets_show_circles(self, changed, node, affected.keys())
  if changed.first_into_circle(changed.targets(node), affected) is some(back) {
    fail Refusal.circle(if route is not none and back is :at(target) { target } else { none })
  }

  changed.check_counts(affected.keys(), may_name)
  self = changed
}

// Only a row that differs is written, since a route may be long.
fn Routes.with_address(self, address: Address, entry: Entry?, route: Route?) -> Routes {
  claim result.is_edit_of(self, address)
  claim result.row(address) == route and result.table.differs_only_at(@table, address)
  claim result.addresses.row(address) == entry
    and result.addresses.differs_only_at(@addresses, address)

  var changed = copy self
  if @addresses.get(address) != entry {
    if entry is some(new) {
      changed.addresses.put(address, new)
    } else {
      changed.addresses.remove(address)
    }
  }

  if @get(address) != route {
    if route is some(new) { changed.table.put(address, new) } else { changed.table.remove(address) }
  }

  changed
}

fn Routes.is_cutting_back(self, address: Address, entry: Entry?, route: Route?) -> Bool {
  claim result == @is_cut_back_by(address, entry, route)

  was_recipient = @is_recipient(:at(address))
  new = route
    else return was_recipient and (entry is not none or not @fallbacks.has(address.domain))
  known = Set.of(@targets(:at(address)))
  (was_recipient or not new.keeps_copy) and new.targets.all(target => known.has(:at(target)))
}

// Gives a domain a fallback, or with none, ends it.
pub fn Routes.set_fallback(
  edit self,
  domain: DomainName,
  fallback: Fallback?,
  may_name: fn(Address) -> Bool,
) {
  claim if (old self).has_no_circle() { @has_no_circle() }
  claim if (old self).is_within_limit() { @is_within_limit() }
  claim if fails { identical(self, old self) }
  claim identical(self, Routes { ..old self, fallbacks: @fallbacks })
  claim if succeeds {
    @fallbacks.row(domain) == fallback and @fallbacks.differs_only_at(old @fallbacks, domain)
  }

  claim if fails :circle(named) { is_from(named, targets_of(fallback)) }
  claim if fails :too_many(some(named)) { (old self).can_name(named, may_name) }

  // Only a change that would break a rule is refused, and the refusal is the right one.
  claim if (old self).has_no_circle() and (old self).is_within_limit() and fails refusal {
    any changed: Routes {
      changed.is_fallback_edit_of(old self, domain)
        and changed.fallbacks.row(domain) == fallback
        and changed.calls_for(refusal, may_name)
    }
  }

  // Cutting back always works, and others' routing can't make it run out of time.
  claim if (old self).is_fallback_cut_back_by(domain, fallback) {
    succeeds and Routes.senders never called and counting.over_limit never called
  }

  if @fallbacks.get(domain) == fallback { return }

  var changed = copy self
  if fallback is some(new) {
    changed.fallbacks.put(domain, new)
  } else {
    changed.fallbacks.remove(domain)
  }

  if @is_cutting_fallback_back(domain, fallback) {
    proof cutting_a_fallback_back(self, changed, domain)
    self = changed
    return
  }

  rest = Node.rest(domain)
  affected = changed.upstream([copy rest])
  proof a_fallback_is_the_rest(self, changed, domain)
  proof only_upstream_matters(self, changed, rest, affected.keys())

  // An alias domain sends each name its own way, so a circle may pass through any list above it.
  is_alias_domain = fallback is some(:domain(_))
  proof {
    if is_alias_domain {
      circles_have_more_than_missing_names(changed)
    } else {
      targets_show_circles(self, changed, rest, affected.keys())
    }
  }

  starts = if is_alias_domain { affected.keys() } else { changed.targets(rest) }
  if changed.first_into_circle(starts, affected) is some(back) {
    fail Refusal.circle(if not is_alias_domain and back is :at(target) { target } else { none })
  }

  changed.check_counts(affected.keys(), may_name)
  self = changed
}

fn Routes.is_cutting_fallback_back(self, domain: DomainName, fallback: Fallback?) -> Bool {
  claim result == @is_fallback_cut_back_by(domain, fallback)

  some(:targets(targets)) = fallback else return false
  known = Set.of(@targets(:rest(domain)))
  targets.all(target => known.has(:at(target)))
}

pub fn Routes.set_max_recipients(edit self, limit: RecipientLimit, may_name: fn(Address) -> Bool) {
  claim if (old self).has_no_circle() { @has_no_circle() }
  claim if (old self).is_within_limit() { @is_within_limit() }
  claim @max_recipients == if succeeds { limit } else { old @max_recipients }
  claim identical(self, Routes { ..old self, max_recipients: @max_recipients })
  claim if (old self).has_no_circle() and fails refusal {
    Routes { ..old self, max_recipients: limit }.calls_for(refusal, may_name)
  }

  var changed = copy self
  changed.max_recipients = limit
  proof only_routes_matter(self, changed)
  if limit < @max_recipients {
    changed.check_counts(
      nodes_at(@table.all().keys()) + rests_of(@fallbacks.all().keys()),
      may_name,
    )
  }

  self = changed
}

// Fails if any of these nodes is over the limit. There must be no circle.
fn Routes.check_counts(self, nodes: [Node], may_name: fn(Address) -> Bool) {
  claim never fails :circle(_)
  claim if succeeds and @is_only_over_at(nodes) { @is_within_limit() }

  claim if fails :too_many(some(named)) { @can_name(named, may_name) }
  claim if @has_no_circle() and @is_only_over_at(nodes) and fails refusal {
    @calls_for(refusal, may_name)
  }

  proof missing_names_reach_no_more(self)
  over = counting.over_limit(self, nodes, @max_recipients)
  if not over.is_empty() {
    own = over.filter(
      node => node is :at(address) and @addresses.has(address) and may_name(address)
    )
    fail Refusal.too_many(@lowest(own))
  }
}
