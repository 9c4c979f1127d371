// Helpers for the tests that run the real server on a simulated network, disk and clock.
import json
import server/scenarios { Reply, TestClient, as_user }
import ./main

const operator_token = "an-operator-token-for-tests"

pub fn with_server(scene: fn()) {
  scenarios.run(main.main, settings: ["OPERATOR_TOKENS=olga:{operator_token}"], scene)
}

pub fn operator() -> TestClient {
  as_user("olga").with_header("authorization", "Bearer {operator_token}")
}

pub fn allowance(storage_mb: Int, addresses: Int) -> Text {
  json.object().put("storage_mb", storage_mb).put("addresses", addresses).finish()
}

pub fn account(name: Str, storage_mb: Int, addresses: Int) -> Text {
  "\{\"name\":{json.quote(name)},\"allowance\":{allowance(storage_mb, addresses)}}"
}

pub fn add_reseller(name: Str, storage_mb: Int, addresses: Int) -> Reply {
  operator().post("/resellers", account(name, storage_mb, addresses))
}

pub fn add_domain(reseller: Str, name: Str, storage_mb: Int, addresses: Int) -> Reply {
  operator().post("/resellers/{reseller}/domains", account(name, storage_mb, addresses))
}

// Issues a token for the account at this path, and returns a client that sends it.
pub fn holder_of(path: Str, name: Str) -> TestClient {
  issued = operator().post("{path}/tokens", json.object().put("label", name).finish())
  as_user(name).with_login(issued, token_at: "token")
}

// A refusal's status and code, as in "409 taken".
pub fn refusal(reply: Reply) -> Text { "{reply.status()} {reply.text_at("error")}" }
