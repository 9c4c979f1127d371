// Helpers for the scripts that run the built server many times. The program's path is in PROGRAM,
// and its address in URL.
import exec
import io
import json { Json }
import settings
import tasks
import web

const operator_token: Literal = "an-operator-token-for-the-script"

pub data Client { api: web.Client }
pub data Reply { status: Int, body: Text }

fn client(token: Str) -> Client {
  url = settings.url("URL") else panic("URL isn't set")
  Client { api: web.Client { site: web.site(url), auth: web.bearer_from_secret(token, url) } }
}

// Runs the server in a folder of this name, and gives the scene an operator.
pub fn serve<E>(name: Str, scene: fn(Client) fails E) {
  program = settings.program("PROGRAM") else panic("PROGRAM isn't set")
  folder: Path = "servers/{name}"
  io.make_folders(folder)
  options = exec.Start {
    folder,
    output: :pipe,
    overrides: exec.any_environment(),
    settings: [exec.EnvVar { name: "OPERATOR_TOKENS", value: "olga:{operator_token}" }],
  }

  :started(server) = exec.start(program, options) else panic("the server didn't start")
  if Exec.stream(server, :output)?.next() is none { panic("the server didn't start") }
  scene(client(operator_token))
  if exec.stop(server, :term, 10s) is not :exited(0) { panic("the server didn't stop cleanly") }
}

// On a new server, north has a.test with the mailbox ann, and south has b.test.
pub fn serve_north_and_south<E>(name: Str, scene: fn(Client) fails E) {
  serve(name, olga => {
    for (reseller, domain) in [("north", "a.test"), ("south", "b.test")] {
      olga.send("POST", "/resellers", account(reseller, 10_000_000)).expect_status(201)
      olga.add_domain(reseller, domain, addresses: 1_000_000)
    }

    olga.add_mailbox("ann@a.test")
    scene(olga)
  })
}

// Runs `step` for each number below `count`, many at a time.
pub fn times(count: Int, step: concurrent fn(Int)) {
  _ = tasks.map_index(count, max_tasks: 64, step)
}

data Refusal is Json { error: Text, address: Text? }

pub fn Reply.expect_that(self, is_right: Bool) {
  if is_right { return }
  Log.line("got {@status} {@body}")
  panic("that's the wrong reply")
}

pub fn Reply.expect_status(self, status: Int) { @expect_that(@status == status) }

pub fn Reply.expect_body(self, body: Str) { @expect_that(@status == 200 and @body == body) }

pub fn Reply.expect_conflict(self, code: Str, address: Text?) {
  refusal = Refusal { error: code, address }
  @expect_that(@status == 409 and json.try_decode<Refusal>(@body) == refusal)
}

pub fn Client.send(self, method: Str, path: Url, body: Text = "") -> Reply {
  request = web.Request { method, body: :bytes("application/json", copy body.bytes) }
  :response(response) = @api.send(path, request) else panic("the server didn't answer")
  Reply { status: response.status, body: response.body.utf8_lossy() }
}

data Issued is Json { token: Text }

// `kind` is "resellers" or "domains".
pub fn Client.holder_of(self, kind: Str, name: Str) -> Client {
  client(json.decode<Issued>(@send("POST", "/{kind}/{name}/tokens", `{"label":"Ann"}`).body).token)
}

pub fn Client.set_limit(self, limit: Int) -> Reply {
  @send("PUT", "/limits", json.object().put("max_recipients", limit).finish())
}

fn account(name: Str, addresses: Int) -> Text {
  allowance = json.object().put("storage_mb", 0).put("addresses", addresses)
  json.object().put("name", name).object("allowance", allowance).finish()
}

pub fn Client.add_domain(self, reseller: Str, name: Str, addresses: Int = 10) {
  @send("POST", "/resellers/{reseller}/domains", account(name, addresses)).expect_status(201)
}

pub fn Client.add_alias_domain(self, reseller: Str, name: Str, of: Str) {
  @add_domain(reseller, name)
  body = json.object().put("domain", of).finish()
  @send("PUT", "/domains/{name}/fallback", body).expect_status(200)
}

pub fn Client.catch_all(self, domain: Str, targets: [Text]) -> Reply {
  @send("PUT", "/domains/{domain}/fallback", json.object().put("targets", targets).finish())
}

fn split(address: Str) -> (Text, Text) {
  (local, domain) = address.cut('@')
  (local, domain else panic("a script's address has an @"))
}

pub fn Client.add_mailbox(self, address: Str) {
  (local, domain) = split(address)
  body = json.object().put("name", local).put("storage_mb", 0).finish()
  @send("POST", "/domains/{domain}/mailboxes", body).expect_status(201)
}

pub fn Client.add_alias(self, address: Str, targets: [Text]) {
  (local, domain) = split(address)
  body = json.object().put("name", local).put("targets", targets).finish()
  @send("POST", "/domains/{domain}/aliases", body).expect_status(201)
}

pub fn Client.empty_alias(self, address: Str) {
  (local, domain) = split(address)
  @send("PUT", "/domains/{domain}/aliases/{local}/targets", `{"targets":[]}`).expect_status(200)
}

pub fn Client.forward(self, address: Str, targets: [Text], keep_copy: Bool) -> Reply {
  (local, domain) = split(address)
  body = json.object().put("targets", targets).put("keep_copy", keep_copy).finish()
  @send("PUT", "/domains/{domain}/mailboxes/{local}/forwarding", body)
}

pub fn Client.stop_forwarding(self, address: Str) -> Reply {
  (local, domain) = split(address)
  @send("DELETE", "/domains/{domain}/mailboxes/{local}/forwarding")
}

pub fn Client.remove(self, address: Str) -> Reply {
  (local, domain) = split(address)
  @send("DELETE", "/domains/{domain}/addresses/{local}")
}

pub fn Client.take_off(self, address: Str) -> Reply {
  (local, domain) = split(address)
  @send("DELETE", "/domains/{domain}/addresses/{local}/memberships")
}
