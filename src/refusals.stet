// What a caller is told when a change is refused. An error's message can't hold an address, so the
// only way for one to get into an error is `naming`, below.
import error
import json
import server/http { Request, Response }
import ./access
import ./names { Address }
import ./routing { Refusal }
import ./state { Actor, State }

// The address that the actor may be told is at fault, if any.
fn shown_address(state: State, actor: Actor, refusal: Refusal) -> Address? {
  claim if result is some(shown) {
    refusal == :circle(shown) or access.is_theirs(state, actor, shown.domain)
  }

  match refusal {
    :circle(target) => target  // The actor has just sent this one.
    :too_many(address) => if access.manages(state, actor, address.domain) { address } else { none }
  }
}

pub fn explain(state: State, actor: Actor, refusal: Refusal) -> error.Error {
  plain = match refusal {
    :circle(_) => error.conflict("Mail would go around in a circle.", code: "circle")
    :too_many(_) => error.conflict(
      "An address would reach more recipients than the operator allows.",
      code: "too_many_recipients",
    )
  }

  address = shown_address(state, actor, refusal) else return plain
  naming(plain, address)
}

fn naming(take plain: error.Error, address: Address) -> error.Error {
  error.with_sentence(plain, `{address}`, [("address", "{address}")])
}

// Makes the response for every failure.
pub fn respond(request: Request, failure: error.Error) -> Response {
  (_, [("address", address)]) = failure.sentence() else return http.coded_errors(request, failure)
  body = json.object()
    .put("error", failure.code)
    .put("message", failure.public_message())
    .put("address", address)
  http.json(failure.status, body.finish())
}
