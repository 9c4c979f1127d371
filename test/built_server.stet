// Helpers for the scripts, which run the built server. The program's path is in PROGRAM, and its
// address in URL. Each scene has a server of its own, and adds all that it needs.
import exec
import io
import json { Json }
import settings
import tasks
import web

const operator_token: Literal = "an-operator-token-for-the-script"

// How many targets one list may have, and the highest limit on recipients.
pub const most_targets = 10_000

// ## Running a server

pub type Server { name: Text, process: exec.Child }

// The server keeps its data in a folder of this name.
fn start(name: Str) -> Server {
  program = settings.program("PROGRAM") else panic("PROGRAM isn't set")
  folder: Path = "servers/{name}"
  io.make_folders(folder)
  options = exec.Start {
    folder,
    output: :pipe,
    overrides: exec.any_environment(),
    settings: [exec.EnvVar { name: "OPERATOR_TOKENS", value: "olga:{operator_token}" }],
  }

  :started(process) = exec.start(program, options) else panic("the server didn't start")
  if Exec.stream(process, :output)?.next() is none { panic("the server didn't start") }
  Server { name, process }
}

pub fn Server.kill_and_restart(edit self) {
  _ = exec.stop(@process, :kill, 0s)
  self = start(@name)
}

pub fn Server.stop(self) {
  if exec.stop(@process, :term, 10s) is not :exited(0) { panic("the server didn't stop cleanly") }
}

// On a new server, north has a.test with the mailbox ann, and south has b.test.
pub fn start_north_and_south(name: Str) -> Server {
  (server, olga) = (start(name), operator())
  for (reseller, domain) in [("north", "a.test"), ("south", "b.test")] {
    olga.add_reseller(reseller, addresses: 10_000_000)
    olga.add_domain(reseller, domain, addresses: 1_000_000)
  }

  olga.add_mailbox("ann@a.test")
  server
}

// Runs a scene on such a server, and then stops it.
pub fn serve_north_and_south<E>(name: Str, scene: fn(Client) fails E) {
  server = start_north_and_south(name)
  scene(operator())
  server.stop()
}

// Runs a scene on the data that the server of this name has saved, if any.
pub fn serve<E>(name: Str, scene: fn(Client) fails E) {
  server = start(name)
  scene(operator())
  server.stop()
}

// Runs `step` for each number below `count`, many at a time.
pub fn times(count: Int, at_once: Int = 64, step: concurrent fn(Int)) {
  _ = tasks.map_index(count, max_tasks: at_once, step)
}

pub fn far_addresses(count: Int) -> List<Text> { List.filled_by(count, i => "{i}@far.test") }

// These are as long as an address can be, and aren't hosted here.
pub fn longest_addresses(count: Int) -> List<Text> {
  label = "a".repeat(63)
  domain = "{label}.{label}.{label}.{"a".repeat(61)}"
  List.filled_by(count, i => "{i.zero_pad(64)}@{domain}")
}

// ## Replies

pub data Reply { status: Int, body: Text }

data Refusal is Json { error: Text, address: Text? }

pub fn Reply.expect_that(self, is_right: Bool) {
  if is_right { return }
  Log.line("got {@status} {@body}")
  panic("that's the wrong reply")
}

pub fn Reply.expect_status(self, status: Int) { @expect_that(@status == status) }

pub fn Reply.expect_body(self, body: Str) { @expect_that(@status == 200 and @body == body) }

pub fn Reply.expect_conflict(self, code: Str, address: Text?) {
  refusal = Refusal { error: code, address }
  @expect_that(@status == 409 and json.try_decode<Refusal>(@body) == refusal)
}

// ## Requests
//
// Those named `add_…` expect to succeed. Other changes return the reply, for the scene to judge.

pub data Client { api: web.Client }

fn client(token: Str) -> Client {
  url = settings.url("URL") else panic("URL isn't set")
  Client { api: web.Client { site: web.site(url), auth: web.bearer_from_secret(token, url) } }
}

pub fn operator() -> Client { client(operator_token) }

pub fn Client.send(self, method: Str, path: Url, body: Text = "") -> Reply {
  request = web.Request { method, body: :bytes("application/json", copy body.bytes) }
  :response(response) = @api.send(path, request) else panic("the server didn't answer")
  Reply { status: response.status, body: response.body.utf8_lossy() }
}

data Issued is Json { token: Text }

// `kind` is "resellers" or "domains".
pub fn Client.holder_of(self, kind: Str, name: Str) -> Client {
  client(json.decode<Issued>(@send("POST", "/{kind}/{name}/tokens", `{"label":"Ann"}`).body).token)
}

pub fn Client.set_limit(self, limit: Int) -> Reply {
  @send("PUT", "/limits", json.object().put("max_recipients", limit).finish())
}

fn account(name: Str, addresses: Int, storage_mb: Int) -> Text {
  allowance = json.object().put("storage_mb", storage_mb).put("addresses", addresses)
  json.object().put("name", name).object("allowance", allowance).finish()
}

pub fn Client.add_reseller(self, name: Str, addresses: Int, storage_mb: Int = 0) {
  @send("POST", "/resellers", account(name, addresses, storage_mb)).expect_status(201)
}

pub fn Client.add_domain(self, reseller: Str, name: Str, addresses: Int = 10, storage_mb: Int = 0) {
  body = account(name, addresses, storage_mb)
  @send("POST", "/resellers/{reseller}/domains", body).expect_status(201)
}

pub fn Client.alias_domain(self, domain: Str, of: Str) -> Reply {
  @send("PUT", "/domains/{domain}/fallback", json.object().put("domain", of).finish())
}

pub fn Client.add_alias_domain(self, reseller: Str, name: Str, of: Str) {
  @add_domain(reseller, name)
  @alias_domain(name, of).expect_status(200)
}

pub fn Client.catch_all(self, domain: Str, targets: [Text]) -> Reply {
  @send("PUT", "/domains/{domain}/fallback", json.object().put("targets", targets).finish())
}

fn split(address: Str) -> (Text, Text) {
  (local, domain) = address.cut('@')
  (local, domain else panic("a script's address has an @"))
}

pub fn Client.post_mailbox(self, address: Str, storage_mb: Int) -> Reply {
  (local, domain) = split(address)
  body = json.object().put("name", local).put("storage_mb", storage_mb).finish()
  @send("POST", "/domains/{domain}/mailboxes", body)
}

pub fn Client.add_mailbox(self, address: Str) { @post_mailbox(address, 0).expect_status(201) }

pub fn Client.post_alias(self, address: Str, targets: [Text]) -> Reply {
  (local, domain) = split(address)
  body = json.object().put("name", local).put("targets", targets).finish()
  @send("POST", "/domains/{domain}/aliases", body)
}

pub fn Client.add_alias(self, address: Str, targets: [Text]) {
  @post_alias(address, targets).expect_status(201)
}

// Adds wide0@b.test and so on. Each has nearly as many targets of its own as a list may have, and
// one that's given.
pub fn Client.add_long_lists(self, count: Int, last_target: concurrent fn(Int) -> Text) {
  times(count, at_once: 4, i => {
    own = List.filled_by(most_targets - 10, k => "{k}@far{i}.test")
    @add_alias("wide{i}@b.test", own + [last_target(i)])
  })
}

pub fn Client.set_targets(self, address: Str, targets: [Text]) -> Reply {
  (local, domain) = split(address)
  body = json.object().put("targets", targets).finish()
  @send("PUT", "/domains/{domain}/aliases/{local}/targets", body)
}

pub fn Client.forward(self, address: Str, targets: [Text], keep_copy: Bool) -> Reply {
  (local, domain) = split(address)
  body = json.object().put("targets", targets).put("keep_copy", keep_copy).finish()
  @send("PUT", "/domains/{domain}/mailboxes/{local}/forwarding", body)
}

pub fn Client.stop_forwarding(self, address: Str) -> Reply {
  (local, domain) = split(address)
  @send("DELETE", "/domains/{domain}/mailboxes/{local}/forwarding")
}

pub fn Client.remove(self, address: Str) -> Reply {
  (local, domain) = split(address)
  @send("DELETE", "/domains/{domain}/addresses/{local}")
}

pub fn Client.take_off(self, address: Str) -> Reply {
  (local, domain) = split(address)
  @send("DELETE", "/domains/{domain}/addresses/{local}/memberships")
}

// The lists that a reply to `take_off` names.
data Removal is Json { removed_from: List<Sender> }

pub fn Reply.expect_taken_off(self, list_count: Int) {
  @expect_that(@status == 200 and json.decode<Removal>(@body).removed_from.size == list_count)
}

pub data Preview is Json { undeliverable: List<Text>, elsewhere: List<Text> }

pub fn Client.preview(self, address: Str) -> Preview {
  (local, domain) = split(address)
  @api.get_json<Preview>("/domains/{domain}/addresses/{local}/preview")
}

pub type Sender = address(Text) | fallback(Text)
data SenderPage is Json { items: List<Sender>, next: Text? }

pub fn Client.senders(self, address: Str, page_size: Int = 50) -> List<Sender> {
  (local, domain) = split(address)
  all_pages(cursor => {
    @send("GET", "/domains/{domain}/addresses/{local}/senders?limit={page_size}&cursor={cursor}")
  })
}

pub fn Client.fallback_senders(self, domain: Str, page_size: Int = 50) -> List<Sender> {
  all_pages(cursor => {
    @send("GET", "/domains/{domain}/fallback/senders?limit={page_size}&cursor={cursor}")
  })
}

fn all_pages(get_page: fn(Str) -> Reply) -> List<Sender> {
  var found = List<Sender>(), cursor = ""
  loop {
    reply = get_page(cursor)
    reply.expect_status(200)
    page = json.decode<SenderPage>(reply.body)
    found.append(page.items)
    cursor = page.next else return found
  }
}
