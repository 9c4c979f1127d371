import tasks
import server/scenarios { power_loss, start }
import ./scenes {
  add_alias, add_mailbox, admin_of, alias_domain, allowance, catch_all, end_fallback, named,
  north_and_south, operator, refusal, seen_by, set_limit, showing, with_server,
}

with scenarios

fn allow_addresses(domain: Str, count: Int) {
  expect operator().put("/domains/{domain}/allowance", allowance(100, count)).status() == 200
}

test "an alias domain is saved and shown, and takes one address" {
  with_server(() => {
    (north, _) = north_and_south()
    admin = admin_of("n.test")
    _ = add_mailbox(north, "ann@a.test")
    _ = add_alias(north, "info@a.test", ["ann@a.test", "x@far.test"])
    allow_addresses("n.test", 2)
    saved = alias_domain(admin, "n.test", of: "A.test")
    expect saved.status() == 200 and saved.body == `{"domain":"a.test"}`

    power_loss()
    start([])
    shown = admin.get("/domains/n.test")
    expect shown.json_at("fallback") == saved.body and shown.int_at("used.addresses") == 1
    expect north.get("/resellers/north/domains").json_at("items.1") == shown.body
    expect north.put("/domains/n.test/allowance", allowance(100, 2)).body == shown.body
    expect refusal(north.delete("/domains/n.test")) == "409 not_empty"
    expect admin.get("/domains/n.test/addresses").int_at("items.size") == 0

    expect seen_by(north, "info@n.test")
      == showing(mailboxes: ["ann@a.test"], elsewhere: ["x@far.test"])
    expect seen_by(north, "typo@n.test") == showing(undeliverable: ["typo@a.test"])
    expect seen_by(admin, "info@n.test") == showing(elsewhere: ["info@a.test"])

    expect add_mailbox(admin, "ann@n.test").status() == 201
    expect seen_by(north, "ann@n.test") == showing(mailboxes: ["ann@n.test"])
    expect refusal(add_mailbox(admin, "bo@n.test")) == "409 addresses_exceeded"
    expect catch_all(admin, "n.test", ["b@far.test", "a@far.test", "B@far.test"]).body
      == `{"targets":["b@far.test","a@far.test"]}`

    for _ in 0..2 {
      expect end_fallback(admin, "n.test").status() == 204
      ended = admin.get("/domains/n.test")
      expect ended.int_at("used.addresses") == 1 and not ended.contains("fallback")
    }

    expect admin.get("/domains/n.test/addresses/info/preview").status() == 404
  })
}

test "a circle through fallbacks is refused, though no address is on it" {
  with_server(() => {
    (north, _) = north_and_south()
    _ = add_mailbox(north, "ann@a.test")
    _ = catch_all(north, "a.test", ["ann@a.test"])
    _ = alias_domain(north, "n.test", of: "a.test")
    before = north.get("/domains/a.test").body
    expect seen_by(north, "typo@n.test") == showing(mailboxes: ["ann@a.test"])
    expect north.get("/domains/n.test/addresses/typo").status() == 404

    expect named(scenes.remove(north, "ann@a.test")) == "409 circle"
    expect named(alias_domain(north, "a.test", of: "n.test")) == "409 circle"
    expect named(alias_domain(north, "a.test", of: "a.test")) == "409 circle"
    expect named(catch_all(north, "a.test", ["x@far.test", "nobody@n.test"]))
      == "409 circle nobody@n.test"
    expect named(scenes.forward(north, "ann@a.test", ["typo@n.test"], true))
      == "409 circle typo@n.test"
    expect north.get("/domains/a.test").body == before
  })
}

test "a fallback is either a domain or targets" {
  with_server(() => {
    (north, _) = north_and_south()
    for body in [
      `{}`,
      `{"domain":"n.test","targets":[]}`,
      `{"domain":null,"targets":[]}`,
      `{"domain":"nonsense"}`,
      `{"targets":["nonsense"]}`,
    ] {
      expect north.put("/domains/a.test/fallback", body).status() == 400
    }
  })
}

test "a list at the limit can stop any change to the names it uses, but not emptying" {
  with_server(() => {
    (north, _) = north_and_south()
    admin = admin_of("b.test")
    _ = set_limit(2)
    _ = catch_all(admin, "b.test", ["q@far.test"])
    expect add_alias(north, "list@a.test", ["p@b.test", "q@far.test", "r@far.test"]).status() == 201

    for (client, suffix) in [(copy admin, ""), (operator(), " list@a.test")] {
      for refused in [
        add_mailbox(client, "p@b.test"),
        end_fallback(client, "b.test"),
        catch_all(client, "b.test", ["s@far.test"]),
        alias_domain(client, "b.test", of: "far.test"),
      ] {
        expect named(refused) == "409 too_many_recipients{suffix}"
      }
    }

    expect add_mailbox(admin, "o@b.test").status() == 201
    expect catch_all(admin, "b.test", []).body == `{"targets":[]}`
    expect seen_by(admin, "p@b.test") == showing(undeliverable: ["p@b.test"])
  })
}

test "the limit covers a catch-all that nothing names" {
  with_server(() => {
    _ = north_and_south()
    admin = admin_of("b.test")
    _ = set_limit(3)
    far = ["x@far.test", "y@far.test", "z@far.test", "w@far.test"]
    expect named(catch_all(admin, "b.test", far)) == "409 too_many_recipients"
    expect catch_all(admin, "b.test", far[..3]).status() == 200
    expect named(set_limit(2)) == "409 too_many_recipients"

    expect add_mailbox(admin, "p@b.test").status() == 201
    expect add_alias(admin, "two@b.test", ["p@b.test", "q@far.test"]).status() == 201
    expect named(scenes.remove(admin, "p@b.test")) == "409 too_many_recipients two@b.test"
  })
}

test "of two domains that would be aliases of each other at once, one is refused" {
  with_server(() => {
    (north, south) = north_and_south()
    replies = simulate(only: [], () => tasks.map_index(2, i => match i {
      0 => alias_domain(north, "a.test", of: "b.test")
      else => alias_domain(south, "b.test", of: "a.test")
    }))

    expect replies.count(it => it.status() == 200) == 1
    expect replies.count(it => it.status() == 409 and named(it) == "409 circle") == 1
  })
}

test "a fallback needs a manager who isn't suspended, and an address to spare" {
  with_server(() => {
    (north, south) = north_and_south()
    admin = admin_of("n.test")
    expect alias_domain(south, "n.test", of: "b.test").status() == 404
    expect end_fallback(south, "n.test").status() == 404

    _ = scenes.suspend(north, "/domains/n.test")
    expect refusal(alias_domain(admin, "n.test", of: "a.test")) == "403 suspended"
    expect refusal(end_fallback(admin, "n.test")) == "403 suspended"

    allow_addresses("n.test", 0)
    expect refusal(alias_domain(north, "n.test", of: "a.test")) == "409 addresses_exceeded"
  })
}

test "a fallback doesn't spell out the names on someone else's list" {
  with_server(() => {
    (north, south) = north_and_south()
    _ = add_mailbox(north, "ann@a.test")
    _ = add_alias(north, "mine@a.test", ["list@b.test"])
    _ = add_alias(south, "list@b.test", ["secret@n.test", "ann@n.test"])

    _ = alias_domain(north, "n.test", of: "a.test")
    expect seen_by(north, "mine@a.test")
      == showing(mailboxes: ["ann@a.test"], elsewhere: ["list@b.test"])
    _ = alias_domain(north, "n.test", of: "far.test")
    expect seen_by(north, "mine@a.test") == showing(elsewhere: ["list@b.test"])
    _ = catch_all(north, "n.test", ["c@far.test"])
    expect seen_by(north, "mine@a.test") == showing(elsewhere: ["list@b.test", "c@far.test"])
    _ = catch_all(north, "n.test", [])
    expect seen_by(north, "mine@a.test") == showing(elsewhere: ["list@b.test"])
  })
}

test "an address that exists never uses the fallback, even if it's emptied or is named *" {
  with_server(() => {
    (north, _) = north_and_south()
    _ = add_alias(north, "*@a.test", ["star@far.test"])
    _ = catch_all(north, "a.test", ["rest@far.test"])
    expect seen_by(north, "typo@a.test") == showing(elsewhere: ["rest@far.test"])
    expect seen_by(north, "*@a.test") == showing(elsewhere: ["star@far.test"])

    _ = scenes.set_targets(north, "*@a.test", [])
    expect seen_by(north, "*@a.test") == showing(undeliverable: ["*@a.test"])
  })
}

test "an alias domain outlasts the domain that it names, whose names are then elsewhere" {
  with_server(() => {
    (north, _) = north_and_south()
    _ = scenes.add_domain("north", "old.test", 1, 1)
    _ = alias_domain(north, "n.test", of: "old.test")
    expect seen_by(north, "x@n.test") == showing(undeliverable: ["x@old.test"])

    expect north.delete("/domains/old.test").status() == 204
    expect north.get("/domains/n.test").json_at("fallback") == `{"domain":"old.test"}`
    expect seen_by(north, "x@n.test") == showing(elsewhere: ["x@old.test"])
  })
}
