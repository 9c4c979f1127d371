// Which addresses exist, and where each sends its mail, across all domains. This file has what's
// stored, and reads it one hop at a time. The module's other parts are:
// - meaning.stet, which says what the rules mean, for the claims
// - changes.stet and lists.stet, the only code that changes the tables, which refuses a circle or
//   too many recipients
// - upstream.stet, which walks up the routes for those checks, with namesakes.stet and
//   rest_cache.stet
// - walks.stet, which walks down them
//
// Without a fallback, an address with no route is one recipient, whether it's a mailbox, is hosted
// somewhere else or doesn't exist. So no check here can give away which of those it is.
part changes, lists, meaning, namesakes, rest_cache, upstream, walks
part proofs/namesakes, proofs/paths, proofs/routing, proofs/walks

import json { Json }
import server/store
import ./counting
import ./entries { Entry, EntryIndexes }
import ./names { Address, DomainName }

pub type RecipientLimit = Int where 1 <= it <= 10_000

// An alias, or a mailbox's forwarding. With `keeps_copy`, the address is a recipient as well.
pub data Route { targets: List<Address>, keeps_copy: Bool }

// The route of an address that has been emptied.
pub const to_nobody = Route { targets: [], keeps_copy: false }

// Where a domain sends the names that it lacks: to the same name at another, or to a catch-all's
// targets.
pub type Fallback = domain(DomainName) | targets(List<Address>)
pub Fallback is Json

pub data RouteIndexes { target: store.Index<Address>, target_domain: store.Index<DomainName> }

pub RouteIndexes is store.Indexes<Address, Route> {
  fn add_keys(edit self, _address: Address, route: Route) {
    claim every key: Address {
      @target.has(key) == ((old @target).has(key) or route.targets.has(key))
    }

    claim every key: DomainName {
      @target_domain.has(key)
        == ((old @target_domain).has(key) or route.targets.any(it => it.domain == key))
    }

    for target in route.targets {
      @target.add(target)
      @target_domain.add(target.domain)
    }
  }
}

pub data FallbackIndexes {
  target: store.Index<Address>,
  target_domain: store.Index<DomainName>,
  alias_of: store.Index<DomainName>,
}

pub FallbackIndexes is store.Indexes<DomainName, Fallback> {
  fn add_keys(edit self, _domain: DomainName, fallback: Fallback) {
    claim every key: Address {
      @target.has(key)
        == ((old @target).has(key) or (fallback is :targets(targets) and targets.has(key)))
    }

    claim every key: DomainName {
      @target_domain.has(key)
        == ((old @target_domain).has(key)
          or (fallback is :targets(targets) and targets.any(it => it.domain == key)))
    }

    claim every key: DomainName {
      @alias_of.has(key) == ((old @alias_of).has(key) or fallback == :domain(key))
    }

    match fallback {
      :domain(other) => @alias_of.add(other)
      :targets(targets) => for done, target in targets {
        invariant every key: DomainName {
          @target_domain.has(key)
            == ((old @target_domain).has(key) or targets[..done].any(it => it.domain == key))
        }

        @target.add(target)
        @target_domain.add(target.domain)
      }
    }
  }
}

pub type Routes {
  pub readonly addresses: store.Table<Address, Entry, store.InMemory, EntryIndexes> = store.Table(),
  pub readonly table: store.Table<Address, Route, store.InMemory, RouteIndexes> = store.Table(),
  pub readonly fallbacks: store.Table<DomainName, Fallback, store.InMemory, FallbackIndexes> =
    store.Table(),
  pub readonly max_recipients: RecipientLimit = 100,
}

// These are the names that they had before `addresses` was kept here.
pub Routes is store.Tables {
  table as "routes.table"
  max_recipients as "routes.max_recipients"
}

pub fn Routes.new() -> Routes { Routes {} }

// A place that mail passes through or ends at. Each address is one, whether or not it exists. A
// domain's `rest` stands for the names that it lacks, as the top of upstream.stet explains.
pub type Node = at(Address) | rest(DomainName)

pub fn Node.domain(self) -> DomainName {
  match self {
    :at(address) => address.domain
    :rest(domain) => domain
  }
}

// What a node does with its mail. If that's `kept`, the node is one recipient.
pub type Way = kept | listed(Route) | passed(Node)

// `circle` has the new target that leads back, if any targets were given. `too_many` has an address
// that would be over the limit, if any of those exists and passes the caller's `may_name`.
pub type Refusal = circle(Address?) | too_many(Address?)

// ## Reading

pub fn Routes.get(self, address: Address) -> Route? { @table.get(address) }

pub fn Routes.is_missing(self, address: Address) -> Bool {
  claim result == @lacks(address)

  not @addresses.has(address) and not @table.has(address)
}

// Whether any of these is a name that the domain lacks.
pub fn Routes.has_missing_name(self, targets: [Address], domain: DomainName) -> Bool {
  targets.any(target => target.domain == domain and @is_missing(target))
}

fn Routes.way(self, node: Node) -> Way {
  claim result == @way_of(node)

  match node {
    :at(address) => {
      if @table.get(address) is some(route) { return :listed(route) }
      way = @fallbacks.read(address.domain, it => way_if_missing(address, it)) else return :kept
      if @addresses.has(address) { :kept } else { way }
    }
    :rest(domain) => match take @fallbacks.get(domain) else return :kept {
      :domain(other) => :passed(:rest(other))
      :targets(targets) => :listed(Route { targets, keeps_copy: false })
    }
  }
}

// What a fallback does with mail to this name, if its domain lacks it.
fn way_if_missing(address: Address, fallback: Fallback) -> Way {
  match fallback {
    :domain(other) => :passed(:at(Address { domain: other, local: address.local }))
    :targets([]) => :listed(to_nobody)
    :targets(_) => :passed(:rest(address.domain))
  }
}

// Where an alias domain passes this name, unless an address there has it.
pub fn Routes.passed_on(self, name: Address) -> Address? {
  claim every next: Address {
    (result == next)
      == (@addresses.row(name) is none
        and @fallbacks.row(name.domain) == :domain(next.domain)
        and next.local == name.local)
  }

  way = try @fallbacks.read(name.domain, it => way_if_missing(name, it))
  :passed(:at(next)) = take way else return none
  if @addresses.has(name) { none } else { next }
}

pub fn Routes.targets(self, node: Node) -> List<Node> {
  claim every target: Node { result.has(target) == @sends(node, target) }

  match take @way(node) {
    :kept => []
    :listed(route) => nodes_at(take route.targets)
    :passed(next) => [next]
  }
}

fn nodes_at(take addresses: List<Address>) -> List<Node> {
  claim every node: Node {
    result.has(node) == (node is :at(address) and (old addresses).has(address))
  }

  var nodes = List<Node>()
  nodes.reserve(addresses.size)
  for address in take addresses { nodes.push(:at(address)) }
  nodes
}

fn rests_of(domains: [DomainName]) -> List<Node> {
  claim every node: Node {
    result.has(node) == (node is :rest(domain) and domains.has(domain))
  }

  domains.map(domain => Node.rest(domain))
}

pub fn addresses_among(nodes: [Node]) -> List<Address> {
  claim every address: Address { result.has(address) == nodes.has(:at(address)) }

  nodes.filter_map(node => if node is :at(address) { some(address) } else { none })
}

pub fn Routes.is_recipient(self, node: Node) -> Bool {
  claim result == @receives(node)

  match @way(node) {
    :kept => true
    :listed(route) => route.keeps_copy
    :passed(_) => false
  }
}

pub fn Routes.is_emptied(self, node: Node) -> Bool {
  claim result == @goes_nowhere(node)

  prove if @way_of(node) is :listed(route) and route.targets.size > 0 {
    @sends(node, :at(route.targets[0]))
  }

  @way(node) == :listed(to_nobody)
}

// For a rule of the store: whether each address whose route has changed passes a test.
pub inline fn Routes.all_changes(self, before: Routes, rule: fn(Address) -> Bool) -> Bool {
  @table.all_changes(before.table, (address, _, _) => rule(address))
}
