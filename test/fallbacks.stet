// Runs the built server with the largest catch-all, long lists above one, and many alias domains,
// and then kills it. The program's path is in PROGRAM, and its address in URL.
import exec
import json { Json }
import settings
import tasks
import web

const token: Literal = "an-operator-token-for-the-script"
const most_targets = 10_000
const alias_domain_count = 10_000

fn start() -> exec.Child {
  program = settings.program("PROGRAM") else panic("PROGRAM isn't set")
  options = exec.Start {
    output: :pipe,
    overrides: exec.any_environment(),
    settings: [exec.EnvVar { name: "OPERATOR_TOKENS", value: "olga:{token}" }],
  }

  :started(server) = exec.start(program, options) else panic("the server didn't start")
  if Exec.stream(server, :output)?.next() is none { panic("the server didn't start") }
  server
}

fn send(api: web.Client, method: Str, path: Url, body: Text) -> web.Response {
  request = web.Request { method, body: :bytes("application/json", copy body.bytes) }
  :response(response) = api.send(path, request) else panic("the server didn't answer")
  response
}

fn status_of(api: web.Client, method: Str, path: Url, body: Text) -> Int {
  send(api, method, path, body).status
}

fn expect_status(expected: Int, actual: Int) {
  if actual != expected { panic("expected {expected}, but got {actual}") }
}

fn add_alias(api: web.Client, domain: Str, name: Str, targets: [Text]) {
  body = json.object().put("name", name).put("targets", targets).finish()
  expect_status(201, status_of(api, "POST", "/domains/{domain}/aliases", body))
}

fn catch_all(api: web.Client, domain: Str, targets: [Text]) -> Int {
  status_of(
    api,
    "PUT",
    "/domains/{domain}/fallback",
    json.object().put("targets", targets).finish(),
  )
}

fn alias_domain(api: web.Client, domain: Str, of: Str) -> Int {
  status_of(api, "PUT", "/domains/{domain}/fallback", json.object().put("domain", of).finish())
}

fn account(name: Str, addresses: Int) -> Text {
  allowance = json.object().put("storage_mb", 0).put("addresses", addresses)
  json.object().put("name", name).object("allowance", allowance).finish()
}

fn add_domain(api: web.Client, reseller: Str, name: Str, addresses: Int = 1_000) {
  expect_status(
    201,
    status_of(api, "POST", "/resellers/{reseller}/domains", account(name, addresses)),
  )
}

fn set_limit(api: web.Client, limit: Int) -> Int {
  status_of(api, "PUT", "/limits", json.object().put("max_recipients", limit).finish())
}

data Preview is Json { undeliverable: List<Text>, elsewhere: List<Text> }

fn preview(api: web.Client, domain: Str, name: Str) -> Preview {
  api.get_json<Preview>("/domains/{domain}/addresses/{name}/preview")
}

// Walking the catch-all once for each name on the list would take 100 million steps.
fn longest_list_over_the_longest_catch_all(api: web.Client) {
  for name in ["big.test", "over.test"] { add_domain(api, "north", name) }
  label = "a".repeat(63)
  targets = List.filled_by(
    most_targets + 1,
    i => "{i.zero_pad(64)}@{label}.{label}.{label}.{"a".repeat(61)}",
  )
  expect_status(400, catch_all(api, "big.test", targets))
  expect_status(200, catch_all(api, "big.test", targets[1..]))
  add_alias(api, "over.test", "all", List.filled_by(most_targets, i => "{i}@big.test"))
  expect_status(200, catch_all(api, "big.test", targets[..most_targets]))
  expect_status(409, set_limit(api, most_targets - 1))
}

data Sender is Json { fallback: Text }
data Senders is Json { items: List<Sender>, next: Text? }

// Each of these passes every name to the hub, and is named by its list.
fn many_alias_domains(api: web.Client) {
  add_domain(api, "north", "hub.test")
  names = List.filled_by(alias_domain_count, i => "d{i}.test")
  _ = tasks.map(names, max_tasks: 32, name => {
    add_domain(api, "north", name, addresses: 1)
    expect_status(200, alias_domain(api, name, of: "hub.test"))
  })

  add_alias(api, "hub.test", "all", names.map(name => "{name}@{name}"))
  expect_status(409, catch_all(api, "hub.test", ["all@d7.test"]))
  expect_status(200, alias_domain(api, "hub.test", of: "big.test"))

  var found = List<Text>(), cursor = ""
  loop {
    page =
      api.get_json<Senders>("/domains/hub.test/addresses/all/senders?limit=200&cursor={cursor}")
    found.append(page.items.map(it => it.fallback))
    cursor = page.next else break
  }

  if found != names.sorted() { panic("each alias domain is a sender, once and in order") }
}

data Issued is Json { token: Text }

// The lists have two million recipients between them, which is more than one change can count.
fn long_lists_do_not_stop_emptying(api: web.Client, url: Url) {
  add_domain(api, "north", "a.test")
  add_domain(api, "south", "b.test")
  expect_status(200, catch_all(api, "a.test", ["x@far.test"]))
  _ = tasks.map_index(200, max_tasks: 4, i => {
    own = List.filled_by(most_targets - 10, k => "{k}@far{i}.test")
    add_alias(api, "b.test", "wide{i}", own + ["missing{i}@a.test"])
  })

  issued = send(api, "POST", "/domains/a.test/tokens", `{"label":"Ann"}`)
  secret = json.decode<Issued>(issued.body).token
  admin = web.Client { site: web.site(url), auth: web.bearer_from_secret(secret, url) }
  expect_status(200, catch_all(admin, "a.test", []))
  if preview(admin, "a.test", "missing0").undeliverable != ["missing0@a.test"] {
    panic("mail still goes to one who was taken off")
  }
}

fn main() {
  url = settings.url("URL") else panic("URL isn't set")
  api = web.Client { site: web.site(url), auth: web.bearer_from_secret(token, url) }
  var server = start()
  for name in ["north", "south"] {
    expect_status(201, status_of(api, "POST", "/resellers", account(name, 100_000)))
  }

  expect_status(200, set_limit(api, most_targets))
  longest_list_over_the_longest_catch_all(api)
  many_alias_domains(api)

  _ = exec.stop(server, :kill, 0s)
  server = start()
  for (domain, name) in [("over.test", "all"), ("d7.test", "all"), ("d7.test", "typo")] {
    if preview(api, domain, name).elsewhere.size != most_targets { panic("a fallback was lost") }
  }

  long_lists_do_not_stop_emptying(api, url)
  if exec.stop(server, :term, 10s) is not :exited(0) { panic("the server didn't stop cleanly") }
}
