// What a caller is told when a change is refused. An error's message can't hold an address, so the
// only way for one to get into an error is `naming`, below.
import error
import json
import server/http { Request, Response }
import ./names { Address }
import ./routing { Refusal }

pub fn explain(refusal: Refusal) -> error.Error {
  match refusal {
    // The caller has just sent this target.
    :circle(target) =>
      naming(error.conflict("Mail would go around in a circle.", code: "circle"), target)
    :too_many(address) => {
      plain = error.conflict(
        "An address would reach more recipients than the operator allows.",
        code: "too_many_recipients",
      )
      naming(plain, address else return plain)
    }
  }
}

fn naming(take plain: error.Error, address: Address) -> error.Error {
  error.with_sentence(plain, `{address}`, [("address", "{address}")])
}

// Makes the response for every failure.
pub fn respond(request: Request, failure: error.Error) -> Response {
  (_, [("address", address)]) = failure.sentence() else return http.coded_errors(request, failure)
  body = json.object()
    .put("error", failure.code)
    .put("message", failure.public_message())
    .put("address", address)
  http.json(failure.status, body.finish())
}
