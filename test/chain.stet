// Runs the built server with a chain of 20,000 aliases, and the largest list that it accepts.
import json { Json }
import ./built_server {
  Client, far_addresses, longest_addresses, most_targets, operator, serve_north_and_south,
  start_north_and_south, times,
}

const chain_length = 20_000

// The chain's last link names its end, which is left for a scene to add.
const chain_start = "c1@a.test"
const chain_end = "c{chain_length + 1}@a.test"

// Short pieces are joined into longer ones, since each link checks all that it's joined to.
fn add_chain(olga: Client) {
  var step = 1
  while step <= chain_length {
    var links = List<Int>()
    for i in step..=chain_length by 2 * step { links.push(i) }
    times(links.size, i => olga.add_alias("c{links[i]}@a.test", ["c{links[i] + 1}@a.test"]))
    step *= 2
  }
}

// Adds list@a.test, which has as many recipients as any limit allows.
fn add_longest_list(olga: Client) {
  olga.set_limit(most_targets).expect_status(200)
  olga.add_alias("list@a.test", longest_addresses(most_targets))
}

// Each of these has two ways to gate@a.test, which doesn't exist yet.
fn add_aliases_over_gate(olga: Client) {
  olga.add_alias("side@a.test", ["gate@a.test"])
  times(10_000, i => olga.add_alias("over{i}@a.test", ["gate@a.test", "side@a.test"]))
}

fn chain_to_the_longest_list_is_checked_and_outlasts_a_kill() {
  var server = start_north_and_south("chain")
  olga = operator()
  admin = olga.holder_of("domains", "a.test")
  add_chain(olga)
  add_longest_list(olga)
  olga.post_alias("longer@a.test", longest_addresses(most_targets + 1)).expect_status(400)
  olga.post_alias(chain_end, [chain_start]).expect_status(409)
  olga.post_alias(chain_end, ["list@a.test", "ann@a.test"]).expect_status(409)
  olga.post_alias(chain_end, ["list@a.test"]).expect_status(201)
  olga.set_limit(most_targets - 1).expect_status(409)

  server.kill_and_restart()
  if admin.preview(chain_start).elsewhere.size != most_targets {
    panic("the chain or the list was lost")
  }

  server.stop()
}

// The chain ends in a short list here, so it's only walked once, however many aliases are over it.
fn gate_to_a_short_list_is_accepted() {
  serve_north_and_south("short-gate", olga => {
    add_chain(olga)
    add_aliases_over_gate(olga)
    olga.add_alias(chain_end, far_addresses(100))
    olga.post_alias("gate@a.test", [chain_start]).expect_status(201)
    for address in ["gate@a.test", chain_end] { olga.remove(address).expect_status(204) }
  })
}

data Used is Json { addresses: Int }
data Domain is Json { used: Used }

fn addresses_used(olga: Client) -> Int {
  olga.api.get_json<Domain>("/domains/a.test").used.addresses
}

fn expect_no_gate(olga: Client, used: Int) {
  olga.send("GET", "/domains/a.test/addresses/gate").expect_status(404)
  if addresses_used(olga) != used { panic("a change that ran out of time used an address") }
  if not olga.preview("over0@a.test").elsewhere.is_empty() {
    panic("a change that ran out of time left a route")
  }
}

// Here it ends in the longest list, and each alias over the gate would need a walk down all of it.
// That's ten seconds' work or so, which is too much even for a far faster machine.
fn gate_to_a_long_list_runs_out_of_time_and_saves_nothing() {
  var server = start_north_and_south("long-gate")
  olga = operator()
  add_chain(olga)
  add_aliases_over_gate(olga)
  add_longest_list(olga)
  olga.add_alias(chain_end, ["list@a.test"])

  used = addresses_used(olga)
  refused = olga.post_alias("gate@a.test", [chain_start])
  refused.expect_that(refused.status == 422 and refused.body.contains("limit of 1000 ms"))
  expect_no_gate(olga, used)

  // This write would take along anything that the last one had left behind.
  olga.add_mailbox("after@a.test")
  server.kill_and_restart()
  expect_no_gate(olga, used + 1)
  server.stop()
}

fn main() {
  chain_to_the_longest_list_is_checked_and_outlasts_a_kill()
  gate_to_a_short_list_is_accepted()
  gate_to_a_long_list_runs_out_of_time_and_saves_nothing()
}
