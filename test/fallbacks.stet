// Runs the built server with the largest catch-all, long lists above one, and many alias domains.
import ./built_server {
  Client, Sender, longest_addresses, most_targets, operator, serve_north_and_south,
  start_north_and_south, times,
}

const alias_domain_count = 10_000

fn add_longest_catch_all(olga: Client, domain: Str) {
  olga.set_limit(most_targets).expect_status(200)
  olga.add_domain("north", domain)
  olga.catch_all(domain, longest_addresses(most_targets + 1)[1..]).expect_status(200)
}

fn expect_to_reach_longest_catch_all(olga: Client, address: Str) {
  if olga.preview(address).elsewhere.size != most_targets { panic("a fallback was lost") }
}

// Walking the catch-all once for each name on the list would take 100 million steps.
fn longest_list_over_the_longest_catch_all() {
  var server = start_north_and_south("longest")
  olga = operator()
  add_longest_catch_all(olga, "big.test")
  olga.catch_all("big.test", longest_addresses(most_targets + 1)).expect_status(400)
  olga.add_alias("all@a.test", List.filled_by(most_targets, i => "{i}@big.test"))
  olga.catch_all("big.test", longest_addresses(most_targets)).expect_status(200)
  olga.set_limit(most_targets - 1).expect_status(409)

  server.kill_and_restart()
  expect_to_reach_longest_catch_all(olga, "all@a.test")
  server.stop()
}

// Each of these passes every name to the hub, and is named by its list.
fn many_alias_domains() {
  var server = start_north_and_south("alias-domains")
  olga = operator()
  add_longest_catch_all(olga, "big.test")
  olga.add_domain("north", "hub.test")
  names = List.filled_by(alias_domain_count, i => "d{i}.test")
  times(names.size, i => olga.add_alias_domain("north", names[i], of: "hub.test"))

  olga.add_alias("all@hub.test", names.map(name => "{name}@{name}"))
  olga.catch_all("hub.test", ["all@d7.test"]).expect_status(409)
  olga.alias_domain("hub.test", of: "big.test").expect_status(200)
  if olga.senders("all@hub.test", page_size: 200) != names.sorted().map(it => Sender.fallback(it)) {
    panic("each alias domain is a sender, once and in order")
  }

  server.kill_and_restart()
  for address in ["all@d7.test", "typo@d7.test"] {
    expect_to_reach_longest_catch_all(olga, address)
  }

  server.stop()
}

// The lists have two million recipients between them, which is more than one change can count.
fn long_lists_do_not_stop_emptying() {
  serve_north_and_south("long-lists", olga => {
    olga.set_limit(most_targets).expect_status(200)
    olga.catch_all("a.test", ["x@far.test"]).expect_status(200)
    olga.add_long_lists(200, i => "missing{i}@a.test")

    admin = olga.holder_of("domains", "a.test")
    admin.catch_all("a.test", []).expect_status(200)
    if admin.preview("missing0@a.test").undeliverable != ["missing0@a.test"] {
      panic("mail still goes to one who was taken off")
    }
  })
}

fn main() {
  longest_list_over_the_longest_catch_all()
  many_alias_domains()
  long_lists_do_not_stop_emptying()
}
