// What a caller is told when a change is refused. An error's message can't hold an address, so the
// only way for one to get into an error is `naming`, below.
import error
import json
import server/http { Request, Response }
import ./access
import ./names { Address }
import ./routing { Node, Refusal, Routes }
import ./state { Actor, State }

// Who is told of a refusal, which decides the addresses that it may name.
pub type Audience { state: State, actor: Actor }

// The checks ask `may_see` while they edit the state's routes, when nothing else may read that
// state. So this keeps a copy from before the change. That's cheap, since a copy shares its tables'
// rows, and it's right, since a change to the routes doesn't alter who manages a domain.
pub fn Audience.new(state: State, actor: Actor) -> Audience {
  Audience { state: copy state, actor }
}

pub fn Audience.may_see(self, address: Address) -> Bool {
  claim result == access.is_theirs(@state, @actor, address.domain)

  access.manages(@state, @actor, address.domain)
}

// Whether this is what to tell the actor of a change that would lead to these routes.
pub spec fn is_right(refusal: Refusal, changed: Routes, state: State, actor: Actor) -> Bool {
  changed.calls_for(refusal, address => access.is_theirs(state, actor, address.domain))
}

// Whether the failure has just this address for `respond` to send, or with none, has no address.
spec fn names_just(failure: error.Error, address: Address?) -> Bool {
  match (failure.sentence(), address) {
    (none, none) => true
    (some((_, values)), some(named)) =>
      values.size == 1 and values[0].0 == "address" and values[0].1 == named.text()
    else => false
  }
}

pub fn explain(refusal: Refusal) -> error.Error {
  claim match refusal {
    :circle(target) => result.code == "circle" and names_just(result, target)
    :too_many(address) => result.code == "too_many_recipients" and names_just(result, address)
  }

  match refusal {
    // The caller has just sent this target.
    :circle(target) =>
      naming(error.conflict("Mail would go around in a circle.", code: "circle"), target)
    :too_many(address) => {
      plain = error.conflict(
        "An address would reach more recipients than the operator allows.",
        code: "too_many_recipients",
      )
      naming(plain, address)
    }
  }
}

fn naming(take plain: error.Error, named: Address?) -> error.Error {
  address = named else return plain
  error.with_sentence(plain, `{address}`, [("address", "{address}")])
}

// Makes the response for every failure.
pub fn respond(request: Request, failure: error.Error) -> Response {
  (_, [("address", address)]) = failure.sentence() else return http.coded_errors(request, failure)
  body = json.object()
    .put("error", failure.code)
    .put("message", failure.public_message())
    .put("address", address)
  http.json(failure.status, body.finish())
}

// Two servers refuse a change for too many recipients, and their routes differ at some aliases. If
// each of those is above the address that the first one names, or is out of reach of the actor's
// own addresses, then the second names the same.
pub proof fn hidden_aliases_change_nothing(
  one: State,
  other: State,
  actor: Actor,
  named: Address?,
  other_named: Address?,
) {
  require is_right(:too_many(named), one.routes, one, actor)
  require is_right(:too_many(other_named), other.routes, other, actor)
  require other.routes.has_no_circle(), one.routes.max_recipients == other.routes.max_recipients
  require every address: Address {
    access.is_own(one, actor, address) == access.is_own(other, actor, address)
  }

  require every alias: Node {
    one.routes.way_of(alias) == other.routes.way_of(alias)
      or (named is some(address) and other.routes.is_above(alias, :at(address)))
      or every own: Address {
        if access.is_own(other, actor, own) { not other.routes.leads_to(:at(own), alias) }
      }
  }

  claim other_named == named

  prove every own: Address {
    if access.is_own(other, actor, own)
        and not (named is some(address) and other.routes.is_above(:at(own), :at(address))) {
      one.routes.is_over(:at(own)) == other.routes.is_over(:at(own)) and every below: Node {
        one.routes.is_above(:at(own), below) == other.routes.is_above(:at(own), below)
      }
    }
  } by {
    prove every alias: Node, below: Node {
      if other.routes.leads_to(:at(own), alias) and other.routes.is_above(alias, below) {
        other.routes.is_above(:at(own), below)
      }
    } by {
      routing.stays_above(other.routes, :at(own), alias, below)
    }

    routing.same_below(other.routes, one.routes, :at(own))
  }

  prove every high: Node, middle: Node, low: Node {
    if other.routes.is_above(high, middle) and other.routes.is_above(middle, low) {
      other.routes.is_above(high, low)
    }
  } by {
    routing.first_hop(other.routes, high, middle)
  }
}
