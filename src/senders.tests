import server/scenarios
import ./scenes {
  add_alias, add_mailbox, admin_of, alias_domain, catch_all, end_fallback, new_customer,
  north_and_south, operator, refusal, with_server,
}

with scenarios

// ## The senders of an address

const no_senders = `{"items":[],"next":null}`

test "an operator finds the alias that's in the way, and nobody else may look" {
  with_server(() => {
    (a, b) = (new_customer("a"), new_customer("b"))
    _ = add_mailbox(a, "ann@a.test")
    _ = scenes.forward(a, "ann@a.test", ["ex@b.test"], keep_copy: false)
    _ = add_alias(b, "pin@b.test", ["ann@a.test", "ex@b.test", "x@far.test"])
    _ = scenes.forward(a, "ann@a.test", [], keep_copy: false)
    for address in ["ann@a.test", "ex@b.test"] {
      expect scenes.senders(operator(), address).body
        == `{"items":[{"address":"pin@b.test"}],"next":null}`
    }

    expect scenes.senders(operator(), "x@far.test").status() == 404
    for manager in [a, scenes.holder_of("/resellers/a", "north")] {
      expect refusal(scenes.senders(manager, "ann@a.test")) == "403 forbidden"
    }

    for outsider in [b, scenes.holder_of("/resellers/b", "south")] {
      expect refusal(scenes.senders(outsider, "ann@a.test")) == "404 not_found"
    }

    _ = scenes.set_targets(operator(), "pin@b.test", [])
    expect scenes.senders(operator(), "ann@a.test").body == no_senders
  })
}

test "senders are listed in pages, and are only those that name the address themselves" {
  with_server(() => {
    (a, b) = (new_customer("a"), new_customer("b"))
    _ = add_mailbox(b, "m@b.test")
    _ = scenes.forward(b, "m@b.test", ["team@a.test"], keep_copy: true)
    _ = add_alias(b, "list@b.test", ["team@a.test", "Team@a.test"])
    _ = add_alias(a, "own@a.test", ["team@a.test"])
    _ = add_alias(a, "above@a.test", ["own@a.test"])

    first = scenes.senders(operator(), "team@a.test", "?limit=2")
    expect first.json_at("items") == `[{"address":"own@a.test"},{"address":"list@b.test"}]`
    expect scenes.senders(operator(), "team@a.test", "?limit=2&cursor={first.text_at("next")}").body
      == `{"items":[{"address":"m@b.test"}],"next":null}`
  })
}

fn all_senders(address: Str, limit: Int) -> List<Text> {
  scenes.all_pages(limit, query => scenes.senders(operator(), address, query))
}

test "the fallbacks that send to an address follow its other senders, in pages of any size" {
  with_server(() => {
    (north, south) = north_and_south()
    _ = add_mailbox(north, "ann@a.test")
    _ = add_alias(north, "info@a.test", ["ann@a.test"])
    _ = alias_domain(north, "n.test", of: "a.test")
    _ = catch_all(south, "b.test", ["ann@a.test"])
    senders: List<Text> = [
      `{"address":"info@a.test"}`,
      `{"fallback":"b.test"}`,
      `{"fallback":"n.test"}`,
    ]
    for limit in 1..=4 { expect all_senders("ann@a.test", limit) == senders }

    _ = add_mailbox(north, "ann@n.test")
    for limit in 1..=4 { expect all_senders("ann@a.test", limit) == senders[..2] }

    // The two kinds of fallback share one order.
    _ = alias_domain(south, "b.test", of: "a.test")
    _ = catch_all(north, "n.test", ["ann@a.test"])
    for limit in 1..=4 { expect all_senders("ann@a.test", limit) == senders }
  })
}

// ## The senders of a fallback

fn expect_fallback_senders(domain: Str, senders: [Text]) {
  for limit in 1..=senders.size + 1 {
    expect scenes.all_pages(limit, query => scenes.fallback_senders(operator(), domain, query))
      == senders
  }
}

test "an operator finds who sends to the names that a domain lacks, and nobody else may look" {
  with_server(() => {
    (north, south) = north_and_south()
    _ = add_mailbox(north, "ann@a.test")
    _ = catch_all(north, "a.test", ["ann@a.test"])
    _ = alias_domain(north, "n.test", of: "a.test")
    _ = add_alias(south, "w@b.test", ["m1@a.test", "m2@a.test"])
    _ = add_alias(south, "v@b.test", ["ann@a.test"])
    _ = add_mailbox(south, "cy@b.test")
    _ = scenes.forward(south, "cy@b.test", ["m3@a.test"], keep_copy: false)
    _ = catch_all(south, "b.test", ["m4@a.test"])
    senders: List<Text> = [
      `{"address":"cy@b.test"}`,
      `{"address":"w@b.test"}`,
      `{"fallback":"b.test"}`,
      `{"fallback":"n.test"}`,
    ]
    expect_fallback_senders("a.test", senders)

    expect add_mailbox(north, "m3@a.test").status() == 201
    expect_fallback_senders("a.test", senders[1..])
    expect scenes.remove(north, "m3@a.test").status() == 204
    expect_fallback_senders("a.test", senders)
    expect end_fallback(north, "a.test").status() == 204
    expect_fallback_senders("a.test", senders)

    for manager in [north, admin_of("a.test")] {
      expect refusal(scenes.fallback_senders(manager, "a.test")) == "403 forbidden"
    }

    expect refusal(scenes.fallback_senders(south, "a.test")) == "404 not_found"
    expect refusal(scenes.fallback_senders(operator(), "far.test")) == "404 not_found"
  })
}

// ## Cursors

test "a cursor that a list of senders didn't give gets its first page" {
  with_server(() => {
    (north, _) = north_and_south()
    for name in ["v", "w"] {
      _ = add_alias(north, "{name}@n.test", ["m@a.test", "m@b.test"])
    }

    first = scenes.fallback_senders(operator(), "a.test", "?limit=1").body
    for cursor in [
      "nonsense",
      scenes.senders(operator(), "m@a.test", "?limit=1").text_at("next"),
      scenes.fallback_senders(operator(), "b.test", "?limit=1").text_at("next"),
    ] {
      expect scenes.fallback_senders(operator(), "a.test", "?limit=1&cursor={cursor}").body == first
    }
  })
}

test "a cursor that begins with fallback. skips the addresses, whoever made it" {
  with_server(() => {
    (north, _) = north_and_south()
    _ = add_mailbox(north, "ann@a.test")
    _ = alias_domain(north, "n.test", of: "a.test")
    _ = add_alias(north, "team@a.test", ["ann@a.test", "gone@a.test"])
    for (cursor, page) in [
      ("nonsense", `{"items":[{"address":"team@a.test"},{"fallback":"n.test"}],"next":null}`),
      ("fallback.", `{"items":[{"fallback":"n.test"}],"next":null}`),
      ("fallback.n.test", `{"items":[],"next":null}`),
    ] {
      expect scenes.senders(operator(), "ann@a.test", "?cursor={cursor}").body == page
      expect scenes.fallback_senders(operator(), "a.test", "?cursor={cursor}").body == page
    }
  })
}
