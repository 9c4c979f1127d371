// The routes for the operators' limit on how many recipients one address may reach.
import json { Json }
import server/http { Request, Response, SignedIn }
import server/verbs { Verbs }
import ./access
import ./refusals
import ./routing { RecipientLimit }
import ./state { database, Actor, State }

// Lowering the limit checks every route there is, which on a large server takes more than the
// second that a change usually gets. Other writers wait meanwhile.
const whole_table = http.Options { cpu: 20s, memory: 4 << 30 }

pub fn add_routes(edit router: http.Router<Text>) {
  router.read("GET /limits", show)
  router.with(whole_table, group => group.write("PUT /limits", set))
}

data Limits is Json { max_recipients: RecipientLimit }

fn show(_: SignedIn<Text>, request: Request) -> Limits {
  Limits { max_recipients: database.read(request, state => state.routes.max_recipients) }
}

fn set(caller: SignedIn<Text>, request: Request, new: Limits) -> Response {
  database.write(request, caller, (state, tx) => {
    save(edit state, access.writer(state, tx), new.max_recipients)
    http.json_of(200, new)
  })
}

fn save(edit state: State, actor: Actor, limit: RecipientLimit) {
  // A refusal may name any customer's address, so only an operator gets one. That address exists.
  claim before refusals.explain(refusal) {
    actor is :operator
      and refusal is :too_many(named)
      and if named is some(address) { (old state).routes.addresses.row(address) is not none }
  }

  claim if actor is :operator and fails failure { refusals.explain returned failure }

  access.permit_operator(actor)
  state.routes.set_max_recipients(limit, may_name: _ => true) catch refusal {
    fail refusals.explain(refusal)
  }
}
