// Shows where a message would end up, as far as the caller may know.
part proofs/preview

import error
import json { Json }
import server/http { Request, SignedIn }
import server/verbs { Verbs }
import ./access
import ./names { Address, DomainName, LocalPart }
import ./routing { Hops, Node, addresses_among }
import ./state { database, Actor, State }

pub fn add_routes(edit router: http.Router<Text>) {
  router.read("GET /domains/:domain/addresses/:name/preview", show)
}

// There's no count of what's hidden, because that would show whether a guess at it was right.
data Preview is Json {
  mailboxes: List<Address>,  // the caller's mailboxes that get the message
  // the caller's emptied addresses, and their missing names that go nowhere
  undeliverable: List<Address>,
  elsewhere: List<Address>,  // targets at which the message leaves the caller's domains
}

fn show(caller: SignedIn<Text>, request: Request, domain: DomainName, name: LocalPart) -> Preview {
  address = Address { domain, local: name }
  database.read(request, state => preview(state, access.reader(state, caller), address))
}

// Whether this is an address of the actor's that exists, or the rest of one of their domains.
spec fn is_own_node(state: State, actor: Actor, node: Node) -> Bool {
  match node {
    :at(address) => access.is_own(state, actor, address)
    :rest(name) => access.is_theirs(state, actor, name)
  }
}

// Whether the message passes through one of the actor's own addresses or catch-alls that has this
// target.
spec fn is_own_target(state: State, actor: Actor, address: Address, target: Address) -> Bool {
  any stop: Node {
    state.routes.leads_to(:at(address), stop)
      and is_own_node(state, actor, stop)
      and state.routes.sends(stop, :at(target))
  }
}

// Whether an alias domain of the actor's passes the one address on to the other.
spec fn passes(state: State, actor: Actor, from: Address, to: Address) -> Bool {
  access.is_theirs(state, actor, from.domain)
    and state.routes.addresses.row(from) is none
    and state.routes.fallbacks.row(from.domain) == :domain(to.domain)
    and to.local == from.local
}

spec fn is_considered_in(
  state: State,
  actor: Actor,
  address: Address,
  name: Address,
  hops: Hops,
) -> Bool {
  decreases hops.count

  if hops.count <= 0 {
    return name == address or is_own_target(state, actor, address, name)
  }

  any earlier: Address {
    passes(state, actor, earlier, name)
      and is_considered_in(state, actor, address, earlier, Hops { count: hops.count - 1 })
  }
}

// Whether this is the address previewed or an own target, or is where the actor's alias domains
// pass one of those, in any number of hops.
spec fn is_considered(state: State, actor: Actor, address: Address, name: Address) -> Bool {
  any hops: Hops { is_considered_in(state, actor, address, name, hops) }
}

// Whether this is missing from one of the actor's domains, which has no fallback or an emptied one.
spec fn is_lost(state: State, actor: Actor, name: Address) -> Bool {
  access.is_theirs(state, actor, name.domain)
    and state.routes.addresses.row(name) is none
    and state.routes.fallbacks.row(name.domain) is none | some(:targets([]))
}

// Whether the actor has an alias domain of this address's domain, and could have spelled its name.
spec fn is_known_by_alias_domain(
  state: State,
  actor: Actor,
  address: Address,
  shown: Address,
) -> Bool {
  (any own: DomainName {
    access.is_theirs(state, actor, own) and state.routes.fallbacks.row(own) == :domain(shown.domain)
  })
    and any known: Address {
      known.local == shown.local and (known == address or access.is_entitled(state, actor, known))
    }
}

// Whether the message reaches this address of the actor's own, which has been emptied.
spec fn is_own_dead_end(state: State, actor: Actor, address: Address, end: Address) -> Bool {
  state.routes.leads_to(:at(address), :at(end))
    and access.is_own(state, actor, end)
    and state.routes.goes_nowhere(:at(end))
}

spec fn is_in_order(addresses: [Address]) -> Bool {
  every at in 1..addresses.size { addresses[at - 1] < addresses[at] }
}

// Follows the message through everyone's domains, since it may come back to the actor's.
//
// A target is only shown if one of the actor's own addresses or catch-alls names it, even if it's
// in the actor's domain. Otherwise a reseller could add a popular provider's domain, and see all
// the addresses at that provider that someone else's list sends to. An alias domain would spell
// them out too, so it's only followed for the names that the actor already has.
fn preview(state: State, actor: Actor, address: Address) -> Preview {
  claim succeeds
    == (access.is_own(state, actor, address)
      or (access.is_theirs(state, actor, address.domain)
        and state.routes.fallbacks.row(address.domain) is not none))

  // Each list has just what it should, once each and in order.
  claim if succeeds {
    every end: Address {
      result.mailboxes.has(end)
        == (state.routes.delivers(:at(address), :at(end)) and access.is_own(state, actor, end))
    }
  }

  claim if succeeds {
    every target: Address {
      is_listed = is_considered(state, actor, address, target)
      result.undeliverable.has(target)
          == ((is_listed and is_lost(state, actor, target))
            or is_own_dead_end(state, actor, address, target))
        and result.elsewhere.has(target)
          == (is_listed and not access.is_theirs(state, actor, target.domain))
    }
  }

  claim if succeeds {
    is_in_order(result.mailboxes)
      and is_in_order(result.undeliverable)
      and is_in_order(result.elsewhere)
  }

  // Nothing is shown that the actor may not see, and no alias passes for a mailbox.
  claim if succeeds {
    every shown in result.mailboxes + result.undeliverable + result.elsewhere {
      shown == address
        or access.is_entitled(state, actor, shown)
        or is_known_by_alias_domain(state, actor, address, shown)
    }
  }

  claim if succeeds and state.is_consistent() {
    every shown in result.mailboxes { state.routes.addresses.row(shown)?.kind is some(:mailbox(_)) }
  }

  _ = access.domain(state, actor, address.domain)
  if not state.routes.addresses.has(address) and not state.routes.fallbacks.has(address.domain) {
    fail error.not_found()
  }

  own = own_stops(state, actor, address)
  considered = considered_names(state, actor, address, own)
  proof considered_names_are_known(state, actor, address)
  Preview {
    mailboxes: in_order(
      Set.of(addresses_among(own.filter(stop => state.routes.is_recipient(stop))))
    ),
    undeliverable: in_order(undeliverable(state, actor, own, considered)),
    elsewhere: in_order(considered.filter(it => not access.manages(state, actor, it.domain))),
  }
}

fn undeliverable(
  state: State,
  actor: Actor,
  own: [Node],
  considered: Set<Address>,
) -> Set<Address> {
  claim every name: Address {
    result.has(name)
      == ((considered.has(name) and is_lost(state, actor, name))
        or (own.has(:at(name)) and state.routes.goes_nowhere(:at(name))))
  }

  emptied = addresses_among(own.filter(stop => state.routes.is_emptied(stop)))
  considered.filter(it => loses(state, actor, it)).union(Set.of(emptied))
}

// The actor's own addresses and catch-alls that the message reaches.
fn own_stops(state: State, actor: Actor, address: Address) -> List<Node> {
  claim are_own_stops(state, actor, address, result)

  state.routes.downstream(:at(address)).into_list().filter(stop => owns_node(state, actor, stop))
}

fn owns_node(state: State, actor: Actor, node: Node) -> Bool {
  claim result == is_own_node(state, actor, node)

  match node {
    :at(address) => access.owns(state, actor, address)
    :rest(name) => access.manages(state, actor, name)
  }
}

fn targets_of_stops(state: State, stops: [Node]) -> Set<Address> {
  claim every target: Address {
    result.has(target) == any stop in stops { state.routes.sends(stop, :at(target)) }
  }

  var targets = Set<Address>()
  for done, stop in stops {
    invariant every target: Address {
      targets.has(target)
        == any earlier in stops[..done] { state.routes.sends(earlier, :at(target)) }
    }

    targets.extend(addresses_among(state.routes.targets(stop)))
  }

  targets
}

// The address and the targets of these stops, and all that the actor's alias domains pass them on
// to.
fn considered_names(state: State, actor: Actor, address: Address, own: [Node]) -> Set<Address> {
  proved require are_own_stops(state, actor, address, own)
  claim every name: Address {
    result.has(name) == is_considered(state, actor, address, name)
  }

  var found = targets_of_stops(state, own)
  found.add(address)
  prove every name: Address {
    found.has(name) == is_considered_in(state, actor, address, name, Hops { count: 0 })
  }

  var waiting = found.keys()
  while waiting.pop() is some(name) {
    invariant every each in waiting { found.has(each) }
    invariant every each: Address {
      if each == address or is_own_target(state, actor, address, each) { found.has(each) }
    }

    invariant every each: Address {
      if found.has(each) { is_considered(state, actor, address, each) }
    }

    invariant every done: Address, to: Address {
      if passes(state, actor, done, to) and found.has(done) and not waiting.has(done) {
        found.has(to)
      }
    }

    next = state.routes.passed_on(name) else continue
    if not access.manages(state, actor, name.domain) { continue }
    proof one_more_hop(state, actor, address, name, next)
    if found.add(next) { waiting.push(next) }
  }

  proof holds_of_all_considered(state, actor, address, name => found.has(name))
  found
}

fn loses(state: State, actor: Actor, name: Address) -> Bool {
  claim result == is_lost(state, actor, name)

  access.manages(state, actor, name.domain)
    and not state.routes.addresses.has(name)
    and (state.routes.fallbacks.read(name.domain, it => it is :targets([])) else true)
}

// The order that they were found in would show a hidden chain's shape.
fn in_order(addresses: Set<Address>) -> List<Address> {
  claim is_in_order(result)
  claim every address: Address { result.has(address) == addresses.has(address) }

  addresses.keys().sorted()
}
