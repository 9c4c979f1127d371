// Shows where a message would end up, as far as the caller may know.
import error
import json { Json }
import server/http { Request, SignedIn }
import server/verbs { Verbs }
import ./access
import ./names { Address, DomainName, LocalPart }
import ./routing { addresses_among }
import ./state { database, Actor, State }

pub fn add_routes(edit router: http.Router<Text>) {
  router.read("GET /domains/:domain/addresses/:name/preview", show)
}

// There's no count of what's hidden, because that would show whether a guess at it was right.
data Preview is Json {
  mailboxes: List<Address>,  // the caller's mailboxes that get the message
  // the caller's emptied addresses, and their targets that don't exist
  undeliverable: List<Address>,
  elsewhere: List<Address>,  // targets at which the message leaves the caller's domains
}

fn show(caller: SignedIn<Text>, request: Request, domain: DomainName, name: LocalPart) -> Preview {
  address = Address { domain, local: name }
  database.read(request, state => preview(state, access.reader(state, caller), address))
}

// Whether the message passes through one of the actor's own addresses that has this target.
spec fn is_own_target(state: State, actor: Actor, address: Address, target: Address) -> Bool {
  any stop: Address {
    state.routes.leads_to(:at(address), :at(stop))
      and access.is_own(state, actor, stop)
      and state.routes.sends(:at(stop), :at(target))
  }
}

// Whether the message reaches this address of the actor's own, which has been emptied.
spec fn is_own_dead_end(state: State, actor: Actor, address: Address, end: Address) -> Bool {
  state.routes.leads_to(:at(address), :at(end))
    and access.is_own(state, actor, end)
    and state.routes.goes_nowhere(:at(end))
}

spec fn is_in_order(addresses: [Address]) -> Bool {
  every at in 1..addresses.size { addresses[at - 1] < addresses[at] }
}

// Follows the message through everyone's domains, since it may come back to the actor's.
//
// A target is only shown if one of the actor's own addresses names it, even if it's in the actor's
// domain. Otherwise a reseller could add a popular provider's domain, and see all the addresses at
// that provider that someone else's list sends to.
fn preview(state: State, actor: Actor, address: Address) -> Preview {
  claim succeeds == access.is_own(state, actor, address)

  // Each list has just what it should, once each and in order.
  claim if succeeds {
    every end: Address {
      result.mailboxes.has(end)
        == (state.routes.delivers(:at(address), :at(end)) and access.is_own(state, actor, end))
    }
  }

  claim if succeeds {
    every target: Address {
      is_listed =
        is_own_target(state, actor, address, target) and not access.is_own(state, actor, target)
      is_theirs = access.is_theirs(state, actor, target.domain)
      result.undeliverable.has(target)
          == ((is_listed and is_theirs) or is_own_dead_end(state, actor, address, target))
        and result.elsewhere.has(target) == (is_listed and not is_theirs)
    }
  }

  claim if succeeds {
    is_in_order(result.mailboxes)
      and is_in_order(result.undeliverable)
      and is_in_order(result.elsewhere)
  }

  // Nothing is shown that the actor may not see, and no alias passes for a mailbox.
  claim if succeeds {
    every shown in result.mailboxes + result.undeliverable + result.elsewhere {
      access.is_entitled(state, actor, shown)
    }
  }

  claim if succeeds and state.is_consistent() {
    every shown in result.mailboxes { state.routes.addresses.row(shown)?.kind is some(:mailbox(_)) }
  }

  if not access.owns(state, actor, address) { fail error.not_found() }

  var mailboxes = Set<Address>(), emptied = Set<Address>(), targets = Set<Address>()
  stops = addresses_among(state.routes.downstream(:at(address)).into_list())
  for done, stop in stops {
    invariant every end: Address {
      mailboxes.has(end)
        == (stops[..done].has(end)
          and state.routes.receives(:at(end))
          and access.is_own(state, actor, end))
    }

    invariant every end: Address {
      emptied.has(end)
        == (stops[..done].has(end)
          and state.routes.goes_nowhere(:at(end))
          and access.is_own(state, actor, end))
    }

    invariant every target: Address {
      targets.has(target) == any earlier in stops[..done] {
        access.is_own(state, actor, earlier) and state.routes.sends(:at(earlier), :at(target))
      }
    }

    if not access.owns(state, actor, stop) { continue }

    if state.routes.is_recipient(:at(stop)) { mailboxes.add(stop) }
    if state.routes.is_emptied(:at(stop)) { emptied.add(stop) }
    targets.extend(addresses_among(state.routes.targets(:at(stop))))
  }

  prove every target: Address {
    targets.has(target) == is_own_target(state, actor, address, target)
  }

  missing = targets.filter(
    it => access.manages(state, actor, it.domain) and not state.routes.addresses.has(it)
  )
  Preview {
    mailboxes: in_order(mailboxes),
    undeliverable: in_order(missing.union(emptied)),
    elsewhere: in_order(targets.filter(it => not access.manages(state, actor, it.domain))),
  }
}

// The order that they were found in would show a hidden chain's shape.
fn in_order(addresses: Set<Address>) -> List<Address> {
  claim is_in_order(result)
  claim every address: Address { result.has(address) == addresses.has(address) }

  addresses.keys().sorted()
}
