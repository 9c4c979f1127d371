// Shows where a message would end up, as far as the caller may know.
import error
import json { Json }
import server/http { Request, SignedIn }
import server/verbs { Verbs }
import ./access
import ./names { Address, DomainName, LocalPart }
import ./state { database, Actor, State }

pub fn add_routes(edit router: http.Router<Text>) {
  router.read("GET /domains/:domain/addresses/:name/preview", show)
}

// There's no count of what's hidden, because that would show whether a guess at it was right.
data Preview is Json {
  mailboxes: List<Address>,      // the caller's mailboxes that get the message
  undeliverable: List<Address>,  // targets in the caller's domains that don't exist
  elsewhere: List<Address>,      // targets at which the message leaves the caller's domains
}

fn show(caller: SignedIn<Text>, request: Request, domain: DomainName, name: LocalPart) -> Preview {
  database.read(request, state => {
    actor = access.reader(state, caller)
    _ = access.domain(state, actor, domain)
    address = Address { domain, local: name }
    if not state.addresses.has(address) { fail error.not_found() }
    preview(state, actor, address)
  })
}

// Follows the message through everyone's domains, since it may come back to the actor's.
//
// A target is only shown if one of the actor's own addresses names it, even if it's in the actor's
// domain. Otherwise a reseller could add a popular provider's domain, and see all the addresses at
// that provider that someone else's list sends to.
fn preview(state: State, actor: Actor, address: Address) -> Preview {
  claim every shown in result.mailboxes { access.is_entitled(state, actor, shown) }
  claim every shown in result.undeliverable { access.is_entitled(state, actor, shown) }
  claim every shown in result.elsewhere { access.is_entitled(state, actor, shown) }

  // None of the actor's mailboxes is missed.
  claim every end: Address {
    if state.routes.delivers(address, end)
        and access.is_theirs(state, actor, end.domain)
        and state.addresses.row(end) is not none {
      result.mailboxes.has(end)
    }
  }

  var mailboxes = List<Address>(), undeliverable = Set<Address>(), elsewhere = Set<Address>()
  for stop in state.routes.downstream(address) {
    invariant every shown in undeliverable { access.is_entitled(state, actor, shown) }
    invariant every shown in elsewhere { access.is_entitled(state, actor, shown) }

    if not access.owns(state, actor, stop) { continue }

    if state.routes.is_recipient(stop) { mailboxes.push(stop) }
    for target in state.routes.targets(stop) {
      if not access.manages(state, actor, target.domain) {
        elsewhere.add(target)
      } else if not state.addresses.has(target) {
        undeliverable.add(target)
      }
    }
  }

  // They're sorted, since the order that they were found in would show a hidden chain's shape.
  Preview {
    mailboxes: mailboxes.sorted(),
    undeliverable: undeliverable.keys().sorted(),
    elsewhere: elsewhere.keys().sorted(),
  }
}
