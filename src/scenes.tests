// Helpers for the tests that run the real server on a simulated network, disk and clock.
import json
import server/scenarios { Reply, TestClient, as_user }
import ./main

const operator_token = "an-operator-token-for-tests"

pub fn with_server(scene: fn()) {
  scenarios.run(main.main, settings: ["OPERATOR_TOKENS=olga:{operator_token}"], scene)
}

pub fn operator() -> TestClient {
  as_user("olga").with_header("authorization", "Bearer {operator_token}")
}

pub fn allowance(storage_mb: Int, addresses: Int) -> Text {
  json.object().put("storage_mb", storage_mb).put("addresses", addresses).finish()
}

pub fn account(name: Str, storage_mb: Int, addresses: Int) -> Text {
  "\{\"name\":{json.quote(name)},\"allowance\":{allowance(storage_mb, addresses)}}"
}

pub fn add_reseller(name: Str, storage_mb: Int, addresses: Int) -> Reply {
  operator().post("/resellers", account(name, storage_mb, addresses))
}

pub fn add_domain(reseller: Str, name: Str, storage_mb: Int, addresses: Int) -> Reply {
  operator().post("/resellers/{reseller}/domains", account(name, storage_mb, addresses))
}

// Issues a token for the account at this path, and returns a client that sends it.
pub fn holder_of(path: Str, name: Str) -> TestClient {
  issued = operator().post("{path}/tokens", json.object().put("label", name).finish())
  as_user(name).with_login(issued, token_at: "token")
}

// Adds a domain of 100 MB and 10 addresses under a reseller of its own, and returns its
// administrator. For "ann" it's ann.test, under the reseller "ann".
pub fn new_customer(name: Str) -> TestClient {
  expect add_reseller(name, 100_000, 10_000).status() == 201
  expect add_domain(name, "{name}.test", 100, 10).status() == 201
  holder_of("/domains/{name}.test", name)
}

// North has a.test and n.test, and South has b.test. Returns those two resellers.
pub fn north_and_south() -> (TestClient, TestClient) {
  for name in ["north", "south"] { _ = add_reseller(name, 1_000, 1_000) }
  for (reseller, name) in [("north", "a.test"), ("north", "n.test"), ("south", "b.test")] {
    expect add_domain(reseller, name, 100, 100).status() == 201
  }

  (holder_of("/resellers/north", "north"), holder_of("/resellers/south", "south"))
}

pub fn admin_of(domain: Str) -> TestClient { holder_of("/domains/{domain}", domain) }

fn split(address: Str) -> (Text, Text) {
  (local, domain) = address.cut('@')
  (local, domain else panic("a test's address has an @"))
}

// For "addresses" and "a@b.test", this is /domains/b.test/addresses/a.
pub fn path_of(collection: Str, address: Str) -> Text {
  (local, domain) = split(address)
  "/domains/{domain}/{collection}/{local}"
}

pub fn add_mailbox(client: TestClient, address: Str, storage_mb: Int = 1) -> Reply {
  (local, domain) = split(address)
  body = json.object().put("name", local).put("storage_mb", storage_mb).finish()
  client.post("/domains/{domain}/mailboxes", body)
}

pub fn set_storage(client: TestClient, address: Str, storage_mb: Int) -> Reply {
  body = json.object().put("storage_mb", storage_mb).finish()
  client.put("{path_of("mailboxes", address)}/storage", body)
}

pub fn add_alias(client: TestClient, address: Str, targets: [Str]) -> Reply {
  (local, domain) = split(address)
  body = json.object().put("name", local).put("targets", targets).finish()
  client.post("/domains/{domain}/aliases", body)
}

pub fn set_targets(client: TestClient, address: Str, targets: [Str]) -> Reply {
  body = json.object().put("targets", targets).finish()
  client.put("{path_of("aliases", address)}/targets", body)
}

pub fn forward(client: TestClient, address: Str, targets: [Str], keep_copy: Bool) -> Reply {
  body = json.object().put("targets", targets).put("keep_copy", keep_copy).finish()
  client.put("{path_of("mailboxes", address)}/forwarding", body)
}

pub fn stop_forwarding(client: TestClient, address: Str) -> Reply {
  client.delete("{path_of("mailboxes", address)}/forwarding")
}

pub fn remove(client: TestClient, address: Str) -> Reply {
  client.delete(path_of("addresses", address))
}

pub fn take_off(client: TestClient, address: Str) -> Reply {
  client.delete("{path_of("addresses", address)}/memberships")
}

pub fn alias_domain(client: TestClient, domain: Str, of: Str) -> Reply {
  client.put("/domains/{domain}/fallback", json.object().put("domain", of).finish())
}

pub fn catch_all(client: TestClient, domain: Str, targets: [Str]) -> Reply {
  client.put("/domains/{domain}/fallback", json.object().put("targets", targets).finish())
}

pub fn end_fallback(client: TestClient, domain: Str) -> Reply {
  client.delete("/domains/{domain}/fallback")
}

// The address's preview, to compare with `showing`.
pub fn seen_by(client: TestClient, address: Str) -> Text {
  client.get("{path_of("addresses", address)}/preview").body
}

pub fn showing(mailboxes: [Str] = [], undeliverable: [Str] = [], elsewhere: [Str] = []) -> Text {
  json.object()
    .put("mailboxes", mailboxes)
    .put("undeliverable", undeliverable)
    .put("elsewhere", elsewhere)
    .finish()
}

// The JSON of each item of a list, read in pages of this size. `get` is given each page's query.
pub fn all_pages(limit: Int, get: fn(Str) -> Reply) -> List<Text> {
  var found = List<Text>(), cursor = ""
  loop {
    page = get("?limit={limit}&cursor={cursor}")
    count = page.int_at("items.size")
    for i in 0..count { found.push(page.json_at("items.{i}")) }
    if page.body.ends_with(`"next":null}`) {
      expect 1 <= count <= limit
      return found
    }

    expect count == limit
    cursor = page.text_at("next")
  }
}

// The items of a list of senders, or of the lists that an address was taken off.
pub fn senders_json(addresses: [Str], fallbacks: [Str]) -> Text {
  items = addresses.map(it => json.object().put("address", it).finish())
    + fallbacks.map(it => json.object().put("fallback", it).finish())
  "[{items.join(",")}]"
}

pub fn senders(client: TestClient, address: Str, query: Str = "") -> Reply {
  client.get("{path_of("addresses", address)}/senders{query}")
}

pub fn fallback_senders(client: TestClient, domain: Str, query: Str = "") -> Reply {
  client.get("/domains/{domain}/fallback/senders{query}")
}

pub fn suspend(client: TestClient, path: Str, suspended: Bool = true) -> Reply {
  client.put("{path}/suspension", "\{\"suspended\":{suspended}}")
}

pub fn about_suspensions(log_lines: [Text]) -> List<Text> {
  log_lines.filter(line => line.contains("suspended") or line.contains("lifted"))
}

// Whether the log's line says that the caller suspended this account, or else lifted that.
pub fn records(line: Str, caller: Str, account: Str, suspended: Bool) -> Bool {
  line.contains(caller)
    and line.contains(account)
    and line.contains("suspended") == suspended
    and line.contains("lifted") != suspended
}

pub fn set_limit(max_recipients: Int) -> Reply {
  operator().put("/limits", json.object().put("max_recipients", max_recipients).finish())
}

// A refusal's status and code, as in "409 taken".
pub fn refusal(reply: Reply) -> Text { "{reply.status()} {reply.text_at("error")}" }

// A refusal with the address that it names, if any, as in "409 circle a@b.test".
pub fn named(reply: Reply) -> Text {
  if reply.body.has('@') { "{refusal(reply)} {reply.text_at("address")}" } else { refusal(reply) }
}
