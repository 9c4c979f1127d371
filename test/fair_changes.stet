// Changes a mailbox that many lists and domains lead to, on the built server. Each change has to be
// judged by the rules, and not run out of time.
import ./built_server { Client, Reply, Sender, serve, serve_north_and_south, times }

fn forward_with_copy(admin: Client) -> Reply {
  admin.forward("ann@a.test", ["y@far.test"], keep_copy: true)
}

// ## Many lists, and many alias domains

fn add_lists_and_alias_domains(olga: Client, lists: Int, domains: Int, reseller: Str) {
  olga.add_mailbox("bo@a.test")
  olga.forward("ann@a.test", ["bo@a.test"], keep_copy: false).expect_status(200)
  times(lists, i => olga.add_alias("l{i}@a.test", ["ann@a.test"]))
  times(domains, i => olga.add_alias_domain(reseller, "d{i}.test", of: "a.test"))
}

fn alias_domains_stop_no_fair_change(lists: Int, domains: Int, reseller: Str) {
  serve_north_and_south("fair-{lists}-{reseller}", olga => {
    add_lists_and_alias_domains(olga, lists, domains, reseller)
    admin = olga.holder_of("domains", "a.test")
    admin.take_off("bo@a.test").expect_body(`{"removed_from":[{"address":"ann@a.test"}]}`)
    forward_with_copy(admin).expect_status(200)
    admin.forward("ann@a.test", ["l7@d7.test"], true).expect_conflict("circle", "l7@d7.test")
    admin.stop_forwarding("ann@a.test").expect_status(204)
    admin.remove("ann@a.test").expect_status(204)
  })
}

fn a_list_behind_one_alias_domain_still_counts() {
  serve_north_and_south("pinned", olga => {
    olga.set_limit(2).expect_status(200)
    add_lists_and_alias_domains(olga, 2_000, 400, "north")
    olga.add_alias("pin@b.test", ["l7@d7.test", "z@far.test"])
    admin = olga.holder_of("domains", "a.test")
    forward_with_copy(admin).expect_conflict("too_many_recipients", none)
    shown = admin.send("GET", "/domains/a.test/addresses/ann")
    shown.expect_that(shown.body.contains(`{"targets":["bo@a.test"],"keep_copy":false}`))
    admin.forward("ann@a.test", ["y@far.test"], keep_copy: false).expect_status(200)
  })
}

// A million names at an alias domain are too many to read, and none of them leads to ann.
fn long_lists_at_an_alias_domain_stop_no_fair_change() {
  serve_north_and_south("long-lists", olga => {
    add_lists_and_alias_domains(olga, 2_000, 400, "north")
    olga.set_limit(10_000).expect_status(200)
    for list in 0..100 {
      olga.add_alias("wide{list}@b.test", List.filled_by(10_000, i => "m{list}-{i}@d7.test"))
    }

    forward_with_copy(olga).expect_status(200)
  })
}

// ## Many catch-alls, and lists that only name addresses that exist there

fn add_postmasters(olga: Client, domains: Int, lists: Int) {
  olga.add_mailbox("ops@a.test")
  times(domains, i => {
    olga.add_domain("north", "c{i}.test")
    olga.catch_all("c{i}.test", ["ann@a.test"]).expect_status(200)
    olga.add_alias("postmaster@c{i}.test", ["ops@a.test"])
  })

  postmasters = List.filled_by(domains, i => "postmaster@c{i}.test")
  olga.add_alias("all@a.test", postmasters)
  for i in 1..lists { olga.add_alias("all{i}@a.test", postmasters) }
}

fn lists_of_postmasters_stop_no_fair_change(domains: Int, lists: Int) {
  serve_north_and_south("postmasters-{domains}", olga => {
    add_postmasters(olga, domains, lists)
    admin = olga.holder_of("domains", "a.test")
    forward_with_copy(admin).expect_status(200)
    admin.forward("ann@a.test", ["nobody@c7.test"], true)
      .expect_conflict("circle", "nobody@c7.test")
  })
}

fn a_list_counts_while_one_postmaster_is_missing() {
  serve_north_and_south("missing", olga => {
    olga.set_limit(2).expect_status(200)
    add_postmasters(olga, 6_000, 1)
    olga.holder_of("resellers", "north").remove("postmaster@c7.test").expect_status(204)
  })

  serve("missing", olga => {
    admin = olga.holder_of("domains", "a.test")
    forward_with_copy(admin).expect_conflict("too_many_recipients", "all@a.test")
    olga.holder_of("resellers", "north").add_alias("postmaster@c7.test", ["ops@a.test"])
    forward_with_copy(admin).expect_status(200)
  })
}

// ## Long lists that do lead to the catch-all

fn an_operator_clears_the_lists_behind_a_catch_all() {
  serve_north_and_south("trail", olga => {
    olga.catch_all("a.test", ["ann@a.test"]).expect_status(200)
    names = List.filled_by(100, list => "wide{list}")
    for number, name in names {
      olga.add_alias("{name}@b.test", List.filled_by(10_000, i => "m{number}-{i}@a.test"))
    }

    found = olga.fallback_senders("a.test", page_size: 30)
    if found != names.sorted().map(name => Sender.address("{name}@b.test")) {
      panic("each long list is a sender, once and in order")
    }

    for name in names { olga.set_targets("{name}@b.test", []).expect_status(200) }
    if not olga.fallback_senders("a.test").is_empty() { panic("an emptied list is no sender") }
    forward_with_copy(olga.holder_of("domains", "a.test")).expect_status(200)
  })
}

fn main() {
  alias_domains_stop_no_fair_change(2_000, 400, "north")
  alias_domains_stop_no_fair_change(2_000, 400, "south")
  alias_domains_stop_no_fair_change(20_000, 30, "north")
  a_list_behind_one_alias_domain_still_counts()
  long_lists_at_an_alias_domain_stop_no_fair_change()
  lists_of_postmasters_stop_no_fair_change(6_000, 1)
  lists_of_postmasters_stop_no_fair_change(1_000, 30)
  a_list_counts_while_one_postmaster_is_missing()
  an_operator_clears_the_lists_behind_a_catch_all()
}
