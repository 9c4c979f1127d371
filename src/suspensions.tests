import tasks
import server/scenarios { checkpoint, power_loss, start }
import ./scenes {
  account, add_alias, add_mailbox, holder_of, new_customer, operator, refusal, suspend, with_server,
}

with scenarios

test "a suspended domain's administrator can read but not write, until it's lifted" {
  with_server(() => {
    (ann, rae) = (new_customer("ann"), holder_of("/resellers/ann", "rae"))
    expect suspend(rae, "/domains/ann.test").status() == 200
    expect ann.get("/domains/ann.test").json_at("suspended") == "true"
    expect refusal(add_mailbox(ann, "m@ann.test")) == "403 suspended"
    expect suspend(ann, "/domains/ann.test", false).status() == 403
    expect add_mailbox(rae, "r@ann.test").status() == 201

    expect suspend(rae, "/domains/ann.test", false).status() == 200
    expect add_mailbox(ann, "m@ann.test").status() == 201
  })
}

test "a suspended reseller can't write, even with its domains' tokens" {
  with_server(() => {
    (ann, rae) = (new_customer("ann"), holder_of("/resellers/ann", "rae"))
    expect suspend(operator(), "/resellers/ann").status() == 200
    expect rae.get("/resellers/ann").json_at("suspended") == "true"
    expect refusal(rae.post("/resellers/ann/domains", account("b.test", 1, 1))) == "403 suspended"
    expect refusal(rae.post("/domains/ann.test/tokens", `{"label":"back door"}`)) == "403 suspended"
    expect suspend(rae, "/resellers/ann", false).status() == 403
    expect refusal(add_mailbox(ann, "m@ann.test")) == "403 suspended"
  })
}

test "a suspended reseller's domains are still read and routed, and can write once it's lifted" {
  with_server(() => {
    (a, b) = (new_customer("a"), new_customer("b"))
    _ = add_mailbox(a, "ann@a.test")
    _ = suspend(operator(), "/resellers/a")
    expect refusal(add_mailbox(a, "new@a.test")) == "403 suspended"
    expect scenes.seen_by(a, "ann@a.test") == scenes.showing(mailboxes: ["ann@a.test"])
    expect a.get("/domains/a.test").json_at("suspended") == "false"
    expect add_mailbox(b, "new@b.test").status() == 201

    _ = suspend(operator(), "/resellers/a", false)
    expect add_mailbox(a, "new@a.test").status() == 201
  })
}

test "only an operator lifts an operator's suspension of a domain, or removes the domain" {
  with_server(() => {
    (_, north, path) = (new_customer("a"), holder_of("/resellers/a", "north"), "/domains/a.test")
    for client in [copy north, operator(), copy north] {
      expect suspend(client, path).status() == 200
    }

    power_loss()
    start([])
    expect refusal(suspend(north, path, false)) == "403 forbidden"
    expect refusal(north.delete(path)) == "403 forbidden"
    expect add_mailbox(north, "m@a.test").status() == 201
    expect north.put("{path}/allowance", scenes.allowance(50, 5)).status() == 200
    expect refusal(north.delete(path)) == "403 forbidden"
    expect refusal(operator().delete(path)) == "409 not_empty"

    expect suspend(operator(), path, false).status() == 200
    expect suspend(north, path).status() == 200
    expect suspend(north, path, false).status() == 200
  })
}

test "a domain is removed by whoever may lift its suspension" {
  with_server(() => {
    (_, north) = (new_customer("a"), holder_of("/resellers/a", "north"))
    for client in [operator(), copy north] {
      expect suspend(client, "/domains/a.test").status() == 200
      expect client.delete("/domains/a.test").status() == 204
      expect scenes.add_domain("a", "a.test", 1, 1).json_at("suspended") == "false"
    }
  })
}

test "an operator's suspension holds, whatever the reseller sends at the same time" {
  with_server(() => {
    (_, north) = (new_customer("a"), holder_of("/resellers/a", "north"))
    _ = simulate(only: [], () => tasks.map_index(3, i => match i {
      0 => suspend(operator(), "/domains/a.test").status()
      else => suspend(north, "/domains/a.test", i == 1).status()
    }))

    expect north.get("/domains/a.test").json_at("suspended") == "true"
    expect refusal(suspend(north, "/domains/a.test", false)) == "403 forbidden"
  })
}

test "a suspended domain's aliases still count in the checks" {
  with_server(() => {
    (ann, bo) = (new_customer("ann"), new_customer("bo"))
    _ = add_alias(bo, "b@bo.test", ["a@ann.test"])
    _ = suspend(operator(), "/domains/bo.test")
    expect refusal(add_alias(ann, "a@ann.test", ["b@bo.test"])) == "409 circle"
  })
}

test "the log tells a suspension from the lifting of one, and has neither for a refusal" {
  with_server(() => {
    (north, _) = scenes.north_and_south()
    since = checkpoint()
    expect suspend(operator(), "/domains/a.test").status() == 200
    expect suspend(north, "/domains/a.test", false).status() == 403
    expect suspend(operator(), "/domains/a.test", false).status() == 200
    expect suspend(operator(), "/resellers/south").status() == 200
    expect suspend(operator(), "/resellers/south", false).status() == 200

    lines = scenes.about_suspensions(since.log_lines())
    expect lines.size == 4
    for at, account in ["a.test", "a.test", "south", "south"] {
      expect scenes.records(lines[at], "olga", account, suspended: at % 2 == 0)
    }
  })
}
