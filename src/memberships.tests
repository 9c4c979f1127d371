import tasks
import server/scenarios { checkpoint, power_loss, start }
import ./scenes {
  add_alias, add_mailbox, admin_of, catch_all, forward, named, north_and_south, operator, refusal,
  seen_by, showing, with_server,
}

with scenarios

// The reply's body, if these lists have changed.
fn removed_from(addresses: [Str], fallbacks: [Str] = []) -> Text {
  "\{\"removed_from\":{scenes.senders_json(addresses, fallbacks)}}"
}

fn shown(address: Str) -> scenarios.Reply { operator().get(scenes.path_of("addresses", address)) }

test "an address comes off the aliases that name it, and nothing else changes" {
  with_server(() => {
    _ = north_and_south()
    admin = admin_of("a.test")
    for address in ["ann@a.test", "bo@a.test"] { _ = add_mailbox(admin, address) }
    _ = add_alias(admin, "team@a.test", ["x@far.test", "ann@a.test", "bo@a.test"])
    _ = add_alias(admin, "annie@a.test", ["ann@a.test"])
    _ = add_alias(admin, "all@a.test", ["team@a.test"])
    (all, ann) = (shown("all@a.test").body, shown("ann@a.test").body)

    reply = scenes.take_off(admin, "Ann@a.test")
    expect reply.status() == 200
    expect reply.body == `{"removed_from":[{"address":"annie@a.test"},{"address":"team@a.test"}]}`

    power_loss()
    start([])
    expect shown("team@a.test").json_at("targets") == `["x@far.test","bo@a.test"]`
    expect shown("annie@a.test").json_at("targets") == "[]"
    expect shown("all@a.test").body == all and shown("ann@a.test").body == ann
    expect admin.get("/domains/a.test").int_at("used.addresses") == 5

    again = scenes.take_off(admin, "ann@a.test")
    expect again.status() == 200 and again.body == `{"removed_from":[]}`
  })
}

test "a forwarding with no targets left ends, and one with some keeps its keep_copy" {
  with_server(() => {
    _ = north_and_south()
    admin = admin_of("a.test")
    keep_copy = each(false, true)
    for name in ["ann", "bo", "cy", "di"] { _ = add_mailbox(admin, "{name}@a.test") }
    ann = forward(admin, "ann@a.test", ["y@far.test"], keep_copy: true).body
    _ = forward(admin, "bo@a.test", ["ann@a.test"], keep_copy: true)
    _ = forward(admin, "cy@a.test", ["ann@a.test"], keep_copy: false)
    _ = forward(admin, "di@a.test", ["ann@a.test", "x@far.test"], keep_copy)

    expect scenes.take_off(admin, "ann@a.test").body
      == removed_from(["bo@a.test", "cy@a.test", "di@a.test"])
    for address in ["bo@a.test", "cy@a.test"] {
      expect not shown(address).contains("forwarding")
      expect seen_by(admin, address) == showing(mailboxes: [address])
    }

    expect shown("di@a.test").json_at("forwarding.targets") == `["x@far.test"]`
    expect shown("di@a.test").json_at("forwarding.keep_copy") == "{keep_copy}"
    expect shown("ann@a.test").body == ann
  })
}

test "a catch-all with no targets left stays, and then the address can be removed" {
  with_server(() => {
    _ = north_and_south()
    admin = admin_of("a.test")
    _ = add_mailbox(admin, "ann@a.test")
    _ = catch_all(admin, "a.test", ["ann@a.test"])
    expect refusal(scenes.remove(admin, "ann@a.test")) == "409 circle"

    expect scenes.take_off(admin, "ann@a.test").body == `{"removed_from":[{"fallback":"a.test"}]}`
    domain = admin.get("/domains/a.test")
    expect domain.json_at("fallback") == `{"targets":[]}` and domain.int_at("used.addresses") == 2
    expect scenes.remove(admin, "ann@a.test").status() == 204
  })
}

test "each caller changes just the lists that they manage, though the address doesn't exist" {
  with_server(() => {
    (north, _) = north_and_south()
    (lists, targets) =
      (["list@a.test", "list@n.test", "list@b.test"], ["gone@a.test", "x@far.test"])
    for list in lists { _ = add_alias(operator(), list, targets) }
    _ = catch_all(north, "n.test", targets)

    expect scenes.take_off(admin_of("a.test"), "gone@a.test").body == removed_from(["list@a.test"])
    expect scenes.take_off(north, "gone@a.test").body
      == removed_from(["list@n.test"], fallbacks: ["n.test"])
    expect scenes.take_off(operator(), "gone@a.test").body == removed_from(["list@b.test"])
    for list in lists { expect shown(list).json_at("targets") == `["x@far.test"]` }
    expect north.get("/domains/n.test").json_at("fallback.targets") == `["x@far.test"]`
  })
}

test "the reply is in the order of senders, whether a reseller has more domains or more lists" {
  with_server(() => {
    (north, south) = north_and_south()
    for i in 0..each(0, 20) { _ = scenes.add_domain("north", "spare{i}.test", 0, 0) }
    for domain in ["a.test.x", "a.test-x"] { _ = scenes.add_domain("north", domain, 0, 10) }
    _ = add_mailbox(north, "ann@n.test")
    for domain in ["n.test", "a.test.x", "a.test", "a.test-x"] {
      _ = catch_all(north, domain, ["ann@n.test"])
      for name in ["~".repeat(64), "b.c", "b", "#"] {
        _ = add_alias(north, "{name}@{domain}", ["ann@n.test"])
      }
    }

    own = scenes.senders(operator(), "ann@n.test")
    expect own.int_at("items.size") == 20

    _ = scenes.add_domain("south", "a.test.y", 0, 10)
    expect add_alias(south, "b@a.test.y", ["ann@n.test"]).status() == 201
    expect scenes.take_off(north, "ann@n.test").json_at("removed_from") == own.json_at("items")
  })
}

test "the same name at an alias domain is another target, and stays" {
  with_server(() => {
    (north, _) = north_and_south()
    _ = scenes.alias_domain(north, "n.test", of: "a.test")
    _ = add_mailbox(north, "ann@a.test")
    _ = add_alias(north, "team@a.test", ["ann@n.test", "ann@a.test"])

    expect scenes.take_off(north, "ann@a.test").body == removed_from(["team@a.test"])
    expect shown("team@a.test").json_at("targets") == `["ann@n.test"]`
    expect north.get("/domains/n.test").json_at("fallback") == `{"domain":"a.test"}`
    expect seen_by(north, "team@a.test") == showing(mailboxes: ["ann@a.test"])
  })
}

test "a list that names a leaver at an alias domain goes to the catch-all, until that name is off" {
  with_server(() => {
    (north, _) = north_and_south()
    for address in ["ann@a.test", "boss@a.test"] { _ = add_mailbox(north, address) }
    _ = catch_all(north, "a.test", ["boss@a.test"])
    _ = scenes.alias_domain(north, "n.test", of: "a.test")
    _ = add_alias(north, "hr@a.test", ["ann@n.test"])

    expect scenes.take_off(north, "ann@a.test").body == `{"removed_from":[]}`
    expect scenes.remove(north, "ann@a.test").status() == 204
    expect seen_by(north, "hr@a.test") == showing(mailboxes: ["boss@a.test"])

    expect scenes.take_off(north, "ann@n.test").body == `{"removed_from":[{"address":"hr@a.test"}]}`
    expect seen_by(north, "hr@a.test") == showing(undeliverable: ["hr@a.test"])
  })
}

test "only those who manage the address's domain take it off, and not while they're suspended" {
  with_server(() => {
    (north, south) = north_and_south()
    admin = admin_of("a.test")
    team = add_alias(admin, "team@a.test", ["ann@a.test"]).body
    for outsider in [south, admin_of("n.test")] {
      expect refusal(scenes.take_off(outsider, "ann@a.test")) == "404 not_found"
    }

    expect refusal(scenes.take_off(operator(), "x@far.test")) == "404 not_found"

    _ = scenes.suspend(north, "/domains/a.test")
    expect refusal(scenes.take_off(admin, "ann@a.test")) == "403 suspended"
    expect shown("team@a.test").body == team
    expect scenes.take_off(north, "ann@a.test").body == removed_from(["team@a.test"])
  })
}

test "no list changes if ending a forwarding would put another over the limit" {
  with_server(() => {
    (north, south) = north_and_south()
    _ = scenes.set_limit(2)
    _ = add_mailbox(north, "cy@a.test")
    _ = forward(north, "cy@a.test", ["ann@a.test"], keep_copy: false)
    _ = add_alias(north, "all@a.test", ["ann@a.test", "x@far.test"])
    _ = catch_all(north, "n.test", ["ann@a.test"])
    _ = add_alias(south, "pin@b.test", ["cy@a.test", "ann@a.test", "x@far.test"])
    senders = scenes.senders(operator(), "ann@a.test").body

    expect named(scenes.take_off(north, "ann@a.test")) == "409 too_many_recipients"
    _ = add_alias(north, "top@n.test", ["pin@b.test"])
    expect named(scenes.take_off(north, "ann@a.test")) == "409 too_many_recipients top@n.test"
    expect scenes.senders(operator(), "ann@a.test").body == senders

    // South can't stop the forwarding from being emptied, and then has no hold on the rest.
    expect forward(north, "cy@a.test", [], keep_copy: false).status() == 200
    expect scenes.take_off(north, "ann@a.test").body
      == removed_from(["all@a.test"], fallbacks: ["n.test"])
    expect seen_by(north, "cy@a.test") == showing(undeliverable: ["cy@a.test"])
  })
}

test "of a taking off and a new list that are over the limit together, one is refused" {
  with_server(() => {
    (north, south) = north_and_south()
    _ = scenes.set_limit(1)
    _ = add_mailbox(north, "cy@a.test")
    _ = forward(north, "cy@a.test", ["ann@a.test"], keep_copy: false)
    replies = simulate(only: [], () => tasks.map_index(2, i => match i {
      0 => scenes.take_off(north, "ann@a.test")
      else => add_alias(south, "pin@b.test", ["cy@a.test", "ann@a.test"])
    }))

    expect (replies[0].status(), replies[1].status()) is (200, 409) | (409, 201)
  })
}

test "whatever fails, all of the lists change or none, and a retry gets the first reply" {
  with_server(() => {
    (north, _) = north_and_south()
    for list in ["list@a.test", "list@n.test"] { _ = add_alias(north, list, ["ann@a.test"]) }
    _ = catch_all(north, "n.test", ["ann@a.test"])
    retrying = north.with_header("idempotency-key", "key")
    reply = simulate(() => scenes.take_off(retrying, "ann@a.test"))
    left = scenes.senders(operator(), "ann@a.test").int_at("items.size")
    expect left == 0 or (left == 3 and reply.end is not :status(200))

    expect scenes.take_off(retrying, "ann@a.test").body
      == removed_from(["list@a.test", "list@n.test"], fallbacks: ["n.test"])
  })
}

test "the log says who took which address off" {
  with_server(() => {
    _ = north_and_south()
    since = checkpoint()
    _ = scenes.take_off(operator(), "leaver@a.test")
    expect since.log_lines().any(line => {
      ["olga", "memberships", "leaver", "a.test"].all(word => line.contains(word))
    })
  })
}
