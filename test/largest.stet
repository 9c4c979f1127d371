// Runs the built server with the largest list that it accepts, a long chain, tangled aliases and a
// crowd of callers, and then kills it. The program's path is in PROGRAM, and its address in URL.
import exec
import json { Json }
import settings
import tasks
import web

const token: Literal = "an-operator-token-for-the-script"
const most_targets = 10_000
const chain_length = 20_000
const tangle_width = 8_000
const tangle_top_count = 500
const long_list_count = 200

fn start() -> exec.Child {
  program = settings.program("PROGRAM") else panic("PROGRAM isn't set")
  options = exec.Start {
    output: :pipe,
    overrides: exec.any_environment(),
    settings: [exec.EnvVar { name: "OPERATOR_TOKENS", value: "olga:{token}" }],
  }

  :started(server) = exec.start(program, options) else panic("the server didn't start")
  if Exec.stream(server, :output)?.next() is none { panic("the server didn't start") }
  server
}

fn send(api: web.Client, method: Str, path: Url, body: Text) -> web.Response {
  request = web.Request { method, body: :bytes("application/json", copy body.bytes) }
  :response(response) = api.send(path, request) else panic("the server didn't answer")
  response
}

fn status_of(api: web.Client, method: Str, path: Url, body: Text) -> Int {
  send(api, method, path, body).status
}

fn expect_status(expected: Int, actual: Int) {
  if actual != expected { panic("expected {expected}, but got {actual}") }
}

fn add_alias(api: web.Client, name: Str, targets: [Text], domain: Str = "a.test") -> Int {
  body = json.object().put("name", name).put("targets", targets).finish()
  status_of(api, "POST", "/domains/{domain}/aliases", body)
}

fn set_targets(api: web.Client, name: Str, targets: [Text], domain: Str = "a.test") -> Int {
  body = json.object().put("targets", targets).finish()
  status_of(api, "PUT", "/domains/{domain}/aliases/{name}/targets", body)
}

fn account(name: Str) -> Text {
  allowance = json.object().put("storage_mb", 100).put("addresses", 100_000)
  json.object().put("name", name).object("allowance", allowance).finish()
}

fn set_up(api: web.Client) {
  for (reseller, domain) in [("north", "a.test"), ("south", "b.test")] {
    expect_status(201, status_of(api, "POST", "/resellers", account(reseller)))
    expect_status(201, status_of(api, "POST", "/resellers/{reseller}/domains", account(domain)))
  }
}

fn crowd_gets_no_more_than_the_allowance(api: web.Client) {
  statuses = tasks.map_index(200, max_tasks: 50, i => {
    body = json.object().put("name", "m{i}").put("storage_mb", 3).finish()
    status_of(api, "POST", "/domains/a.test/mailboxes", body)
  })

  if statuses.count(it => it == 201) != 33 or statuses.count(it => it == 409) != 167 {
    panic("33 mailboxes of 3 MB fit in 100 MB")
  }
}

fn far_addresses(count: Int) -> List<Text> { List.filled_by(count, i => "{i}@far.test") }

fn forward(api: web.Client, name: Str, targets: [Text], keep_copy: Bool = false) -> Int {
  body = json.object().put("targets", targets).put("keep_copy", keep_copy).finish()
  status_of(api, "PUT", "/domains/a.test/mailboxes/{name}/forwarding", body)
}

fn add_mailbox(api: web.Client, name: Str) {
  body = json.object().put("name", name).put("storage_mb", 0).finish()
  expect_status(201, status_of(api, "POST", "/domains/a.test/mailboxes", body))
}

// Each of the aliases on top has over 8,000 paths to one mailbox, so each has to be counted
// exactly. Walking down from every one would take more time than a change is given.
fn tangle_does_not_block_a_fair_change(api: web.Client) {
  add_mailbox(api, "ann")
  _ = tasks.map_index(tangle_width, max_tasks: 32, i => {
    expect_status(201, add_alias(api, "low{i}", ["ann@a.test"]))
  })

  expect_status(201, add_alias(api, "hub", List.filled_by(tangle_width, i => "low{i}@a.test")))
  _ = tasks.map_index(tangle_top_count, max_tasks: 32, i => {
    lows = List.filled_by(101, k => "low{(i + k) % tangle_width}@a.test")
    expect_status(201, add_alias(api, "top{i}", lows + ["hub@a.test"]))
  })

  expect_status(200, forward(api, "ann", far_addresses(1)))
  expect_status(200, forward(api, "ann", far_addresses(100)))
  expect_status(409, forward(api, "ann", far_addresses(101)))
}

fn add_longest_list(api: web.Client) {
  label = "a".repeat(63)
  domain = "{label}.{label}.{label}.{"a".repeat(61)}"
  targets = List.filled_by(most_targets + 1, i => "{i.zero_pad(64)}@{domain}")
  expect_status(400, add_alias(api, "list", targets))
  expect_status(201, add_alias(api, "list", targets[1..]))
}

// Short pieces are joined into longer ones, since each link checks all that it's joined to.
fn add_chain(api: web.Client) {
  var step = 1
  while step <= chain_length {
    var links = List<Int>()
    for i in step..=chain_length by 2 * step { links.push(i) }
    _ = tasks.map(links, max_tasks: 32, i => {
      expect_status(201, add_alias(api, "c{i}", ["c{i + 1}@a.test"]))
    })

    step *= 2
  }
}

data Used is Json { addresses: Int }
data Domain is Json { used: Used }

fn addresses_used(api: web.Client) -> Int { api.get_json<Domain>("/domains/a.test").used.addresses }

fn remove(api: web.Client, name: Str) {
  expect_status(204, status_of(api, "DELETE", "/domains/a.test/addresses/{name}", ""))
}

// Each of these has two ways to "gate", which doesn't exist yet.
fn add_aliases_over_gate(api: web.Client) {
  expect_status(201, add_alias(api, "side", ["gate@a.test"]))
  _ = tasks.map_index(10_000, max_tasks: 32, i => {
    expect_status(201, add_alias(api, "over{i}", ["gate@a.test", "side@a.test"]))
  })
}

// The chain ends in a short list here, so it's only walked once, however many aliases are over it.
fn gate_to_a_short_list_is_accepted(api: web.Client, last: Str) {
  expect_status(201, add_alias(api, last, far_addresses(100)))
  expect_status(201, add_alias(api, "gate", ["c1@a.test"]))
  remove(api, "gate")
  remove(api, last)
}

// Now it ends in the longest list, and each alias over the gate would need a walk down all of it.
// That's ten seconds' work or so, which is too much even for a far faster machine.
fn gate_to_a_long_list_runs_out_of_time(api: web.Client) {
  used = addresses_used(api)
  refused = send(api, "POST", "/domains/a.test/aliases", `{"name":"gate","targets":["c1@a.test"]}`)
  expect_status(422, refused.status)
  if not refused.body.contains("limit of 1000 ms") {
    panic("a 422 names the limit that was met: {refused.body.utf8_lossy()}")
  }

  expect_no_gate(api, used)
}

fn expect_no_gate(api: web.Client, used: Int) {
  expect_status(404, status_of(api, "GET", "/domains/a.test/addresses/gate", ""))
  if addresses_used(api) != used { panic("a change that ran out of time used an address") }

  preview = api.get_json<Preview>("/domains/a.test/addresses/over0/preview")
  if not preview.elsewhere.is_empty() { panic("a change that ran out of time left a route") }
}

data Preview is Json { elsewhere: List<Text> }

// The lists over "team" have two million recipients between them, which is more than one change
// has the time or the memory to count.
fn long_lists_do_not_stop_cutting_back(api: web.Client) {
  mailboxes = ["copied", "stopped", "removed"]
  for name in mailboxes {
    add_mailbox(api, name)
    expect_status(200, forward(api, name, ["{name}@far.test"], keep_copy: true))
  }

  add_mailbox(api, "deputy")
  expect_status(200, forward(api, "deputy", ["removed@a.test"], keep_copy: true))

  staying = mailboxes.map(name => "{name}@a.test") + ["deputy@a.test"]
  expect_status(201, add_alias(api, "team", staying + ["leaver@far.test"]))
  _ = tasks.map_index(long_list_count, max_tasks: 4, i => {
    own = List.filled_by(most_targets - 10, k => "{k}@far{i}.test")
    expect_status(201, add_alias(api, "wide{i}", own + ["team@a.test"], "b.test"))
  })

  expect_status(200, set_targets(api, "team", staying))
  expect_status(200, forward(api, "copied", ["copied@far.test"], keep_copy: false))
  expect_status(204, status_of(api, "DELETE", "/domains/a.test/mailboxes/stopped/forwarding", ""))
  remove(api, "removed")

  preview = api.get_json<Preview>("/domains/a.test/addresses/team/preview")
  if preview.elsewhere != ["copied@far.test"] { panic("mail still goes to one who was taken off") }
}

data Sender is Json { address: Text }
data Senders is Json { items: List<Sender>, next: Text? }

fn senders_of_team(api: web.Client) -> List<Text> {
  var found = List<Text>(), cursor = ""
  loop {
    page = api.get_json<Senders>("/domains/a.test/addresses/team/senders?limit=50&cursor={cursor}")
    found.append(page.items.map(it => it.address))
    cursor = page.next else return found
  }
}

data Issued is Json { token: Text }

fn administrator(api: web.Client, url: Url) -> web.Client {
  issued = send(api, "POST", "/domains/a.test/tokens", `{"label":"Ann"}`)
  secret = json.decode<Issued>(issued.body).token
  web.Client { site: web.site(url), auth: web.bearer_from_secret(secret, url) }
}

data Removal is Json { removed_from: List<Sender> }

fn take_off(api: web.Client, name: Str) -> web.Response {
  send(api, "DELETE", "/domains/a.test/addresses/{name}/memberships", "")
}

fn expect_taken_off(api: web.Client, name: Str, count: Int) {
  response = take_off(api, name)
  expect_status(200, response.status)
  changed = json.decode<Removal>(response.body).removed_from.size
  if changed != count { panic("{name} came off {changed} lists, and not {count}") }
}

fn leaver_comes_off_many_aliases(api: web.Client, admin: web.Client) {
  _ = tasks.map_index(2_000, max_tasks: 32, i => {
    expect_status(201, add_alias(admin, "club{i}", ["ann@a.test", "x@far.test"]))
  })

  expect_taken_off(admin, "ann", 2_000)
  if not api.get_json<Senders>("/domains/a.test/addresses/ann/senders").items.is_empty() {
    panic("a list still names one who was taken off")
  }
}

// Counting the list once for each forwarding that ends would take 9 million steps.
fn many_forwardings_end_under_one_list(admin: web.Client) {
  names = List.filled_by(3_000, i => "desk{i}")
  _ = tasks.map(names, max_tasks: 32, name => {
    add_mailbox(admin, name)
    expect_status(200, forward(admin, name, ["bo@a.test"]))
  })

  expect_status(201, add_alias(admin, "desks", names.map(name => "{name}@a.test")))
  expect_taken_off(admin, "bo", names.size)
}

// The long lists are above both lists that name "removed". They name "team" themselves, and are too
// long to change at once.
fn long_lists_only_stop_taking_off_themselves(api: web.Client, admin: web.Client) {
  expect_taken_off(admin, "removed", 2)
  expect_taken_off(admin, "team", 0)
  status = take_off(api, "team").status
  if status is not 413 | 422 { panic("changing all of the long lists got {status}") }
  if senders_of_team(api).size != long_list_count { panic("a refused change altered a list") }
}

// Removing "team" would have to count those lists, until they've been emptied.
fn operator_clears_the_long_lists(api: web.Client, url: Url) {
  names = List.filled_by(long_list_count, i => "wide{i}")
  if senders_of_team(api).sorted() != names.map(name => "{name}@b.test").sorted() {
    panic("each long list is a sender, once")
  }

  expect_status(200, set_targets(administrator(api, url), "team", []))
  for name in names { expect_status(200, set_targets(api, name, [], "b.test")) }
  remove(api, "team")
}

fn main() {
  url = settings.url("URL") else panic("URL isn't set")
  api = web.Client { site: web.site(url), auth: web.bearer_from_secret(token, url) }
  var server = start()
  set_up(api)
  admin = administrator(api, url)
  crowd_gets_no_more_than_the_allowance(api)
  leaver_comes_off_many_aliases(api, admin)
  tangle_does_not_block_a_fair_change(api)
  add_chain(api)
  add_aliases_over_gate(api)

  last = "c{chain_length + 1}"
  gate_to_a_short_list_is_accepted(api, last)

  expect_status(200, status_of(api, "PUT", "/limits", `{"max_recipients":10000}`))
  add_longest_list(api)
  expect_status(409, add_alias(api, last, ["c1@a.test"]))
  expect_status(409, add_alias(api, last, ["list@a.test", "m0@a.test"]))
  expect_status(201, add_alias(api, last, ["list@a.test"]))
  expect_status(409, status_of(api, "PUT", "/limits", `{"max_recipients":9999}`))

  gate_to_a_long_list_runs_out_of_time(api)

  // This write would take along anything that the last one had left behind.
  add_mailbox(api, "after")
  used = addresses_used(api)

  _ = exec.stop(server, :kill, 0s)
  server = start()
  expect_no_gate(api, used)
  preview = api.get_json<Preview>("/domains/a.test/addresses/c1/preview")
  if preview.elsewhere.size != most_targets { panic("the chain or the list was lost") }

  many_forwardings_end_under_one_list(admin)
  long_lists_do_not_stop_cutting_back(api)
  long_lists_only_stop_taking_off_themselves(api, admin)
  operator_clears_the_long_lists(api, url)
  if exec.stop(server, :term, 10s) is not :exited(0) { panic("the server didn't stop cleanly") }
}
