import tasks
import server/scenarios { Reply, TestClient, power_loss, start }
import ./scenes {
  add_domain, allowance, new_customer, operator, refusal, seen_by, showing, with_server,
}

with scenarios

fn used_by(ann: TestClient) -> Text { ann.get("/domains/ann.test").json_at("used") }

fn addresses_in(page: Reply) -> List<Text> {
  List.filled_by(page.int_at("items.size"), i => page.text_at("items.{i}.address"))
}

test "mailboxes can take all of a domain's allowance, and no more" {
  with_server(() => {
    ann = new_customer("ann")
    expect refusal(scenes.add_mailbox(ann, "big@ann.test", 101)) == "409 storage_exceeded"
    for i in 0..10 {
      expect scenes.add_mailbox(ann, "m{i}@ann.test", 10).status() == 201
    }

    expect refusal(scenes.add_mailbox(ann, "more@ann.test", 0)) == "409 addresses_exceeded"
    expect used_by(ann) == allowance(100, 10)
  })
}

test "resizing or removing a mailbox gives its share back" {
  with_server(() => {
    ann = new_customer("ann")
    _ = scenes.add_mailbox(ann, "m@ann.test", 60)
    expect refusal(scenes.set_storage(ann, "m@ann.test", 101)) == "409 storage_exceeded"
    expect scenes.set_storage(ann, "m@ann.test", 100).status() == 200
    expect used_by(ann) == allowance(100, 1)

    expect refusal(operator().put("/domains/ann.test/allowance", allowance(99, 1)))
      == "409 allowance_in_use"
    expect refusal(operator().delete("/domains/ann.test")) == "409 not_empty"

    expect scenes.remove(ann, "m@ann.test").status() == 204
    expect used_by(ann) == allowance(0, 0)
  })
}

test "a domain lists only its own addresses, each under one spelling" {
  with_server(() => {
    (ann, bo) = (new_customer("ann"), new_customer("bo"))
    _ = add_domain("bo", "ann.testing", 1, 1)
    expect scenes.add_mailbox(operator(), "x@ann.testing").status() == 201
    expect scenes.add_mailbox(ann, "Info@ann.test", 5).status() == 201
    expect refusal(scenes.add_mailbox(ann, "INFO@ann.test")) == "409 taken"

    shown = `{"kind":"mailbox","address":"info@ann.test","storage_mb":5}`
    expect ann.get("/domains/ann.test/addresses/iNfo").body == shown
    expect ann.get("/domains/ann.test/addresses").json_at("items") == "[{shown}]"
    expect bo.get("/domains/ann.test/addresses/info").status() == 404
    expect scenes.add_mailbox(bo, "info@ann.test").status() == 404
  })
}

test "a page has 50 addresses, unless it's asked for 1 to 200" {
  with_server(() => {
    (north, _) = scenes.north_and_south()
    names = ["ann@a.test"] + List.filled_by(50, i => "m{i.zero_pad(2)}@a.test")
    for name in names { expect scenes.add_mailbox(north, name).status() == 201 }

    path = "/domains/a.test/addresses"
    first = north.get(path)
    expect addresses_in(first) == names[..50]
    second = north.get("{path}?cursor={first.text_at("next")}")
    expect addresses_in(second) == ["m49@a.test"] and second.json_at("next") == "null"

    expect addresses_in(north.get("{path}?limit=200")) == names
    for limit in [0, 201] {
      expect refusal(north.get("{path}?limit={limit}")) == "400 bad_request"
    }

    for cursor in ["nonsense", "fallback."] {
      expect north.get("{path}?cursor={cursor}").body == first.body
    }
  })
}

test "of three requests for the same storage at once, only one gets it" {
  with_server(() => {
    ann = new_customer("ann")
    _ = scenes.add_mailbox(ann, "old@ann.test", 0)
    statuses = simulate(only: [], () => tasks.map_index(3, i => match i {
      0 => operator().put("/domains/ann.test/allowance", allowance(50, 10)).status()
      1 => scenes.set_storage(ann, "old@ann.test", 60).status()
      else => scenes.add_mailbox(ann, "new@ann.test", 60).status()
    }))

    expect statuses.count(status => status == 409) == 2
    expect statuses.count(status => status == 200 or status == 201) == 1
  })
}

test "whatever fails, an acknowledged mailbox is kept, and a retry isn't counted twice" {
  with_server(() => {
    ann = new_customer("ann")
    retrying = ann.with_header("idempotency-key", "key")
    reply = simulate(() => scenes.add_mailbox(retrying, "m@ann.test", 60))
    if reply.end is :status(201) { expect used_by(ann) == allowance(60, 1) }

    expect scenes.add_mailbox(retrying, "m@ann.test", 60).status() == 201
    expect used_by(ann) == allowance(60, 1)
  })
}

// ## Aliases and forwarding

test "an alias takes one address and no storage, and outlasts a power failure" {
  with_server(() => {
    ann = new_customer("ann")
    created = scenes.add_alias(ann, "team@ann.test", ["b@far.test", "a@far.test", "B@FAR.test"])
    expect created.status() == 201 and created.json_at("targets") == `["b@far.test","a@far.test"]`
    expect used_by(ann) == allowance(0, 1)

    power_loss()
    start([])
    expect ann.get("/domains/ann.test/addresses/team").body == created.body
    expect refusal(scenes.add_mailbox(ann, "team@ann.test")) == "409 taken"
    expect scenes.set_storage(ann, "team@ann.test", 1).status() == 404
    expect scenes.stop_forwarding(ann, "team@ann.test").status() == 404
    expect scenes.set_targets(ann, "team@ann.test", ["nonsense"]).status() == 400
  })
}

test "a mailbox's forwarding can be stopped, and goes with the mailbox" {
  with_server(() => {
    ann = new_customer("ann")
    _ = scenes.add_mailbox(ann, "m@ann.test")
    plain = ann.get("/domains/ann.test/addresses/m").body
    expect scenes.set_targets(ann, "m@ann.test", ["m@far.test"]).status() == 404
    expect scenes.forward(ann, "m@ann.test", ["m@far.test"], true).json_at("forwarding")
      == `{"targets":["m@far.test"],"keep_copy":true}`
    expect scenes.stop_forwarding(ann, "m@ann.test").status() == 204
    expect ann.get("/domains/ann.test/addresses/m").body == plain

    _ = scenes.forward(ann, "m@ann.test", ["m@far.test"], false)
    _ = scenes.remove(ann, "m@ann.test")
    expect scenes.add_mailbox(ann, "m@ann.test").body == plain
  })
}

test "a circle through another customer's domain is refused, and shows nothing of theirs" {
  with_server(() => {
    (ann, bo) = (new_customer("ann"), new_customer("bo"))
    _ = scenes.add_alias(bo, "front@bo.test", ["secret@bo.test"])
    _ = scenes.add_mailbox(bo, "secret@bo.test")
    _ = scenes.forward(bo, "secret@bo.test", ["a@ann.test"], true)
    power_loss()
    start([])

    refused = scenes.add_alias(ann, "A@ann.test", ["x@far.test", "Front@BO.test"])
    expect refusal(refused) == "409 circle" and refused.text_at("address") == "front@bo.test"
    expect not refused.contains("secret")
    expect used_by(ann) == allowance(0, 0)
  })
}

test "of three requests that would close a circle together, one is refused" {
  with_server(() => {
    names = ["ann", "bo", "cy"]
    admins = names.map(name => new_customer(name))
    statuses = simulate(only: [], () => tasks.map_index(3, i => {
      scenes.add_alias(admins[i], "a@{names[i]}.test", ["a@{names[(i + 1) % 3]}.test"]).status()
    }))

    expect statuses.sorted() == [201, 201, 409]
  })
}

// ## Emptying an address

test "Ann can stop her mail going to someone, though their alias pins her forwarding" {
  with_server(() => {
    (a, b) = (new_customer("a"), new_customer("b"))
    _ = scenes.set_limit(2)
    _ = scenes.add_mailbox(a, "ann@a.test")
    _ = scenes.forward(a, "ann@a.test", ["ex@b.test"], keep_copy: false)
    _ = scenes.add_alias(b, "pin@b.test", ["ann@a.test", "ex@b.test", "x@far.test"])
    expect refusal(scenes.remove(a, "ann@a.test")) == "409 too_many_recipients"

    emptied = scenes.forward(a, "ann@a.test", [], keep_copy: false)
    expect emptied.status() == 200
    expect emptied.json_at("forwarding") == `{"targets":[],"keep_copy":false}`
    expect seen_by(a, "ann@a.test") == showing(undeliverable: ["ann@a.test"])

    power_loss()
    start([])
    expect a.get("/domains/a.test/addresses/ann").body == emptied.body
    expect seen_by(a, "ann@a.test") == showing(undeliverable: ["ann@a.test"])
    expect seen_by(b, "pin@b.test")
      == showing(undeliverable: ["ex@b.test"], elsewhere: ["ann@a.test", "x@far.test"])

    refused = scenes.stop_forwarding(a, "ann@a.test")
    expect refusal(refused) == "409 too_many_recipients" and not refused.body.has('@')

    expect scenes.set_targets(operator(), "pin@b.test", []).status() == 200
    expect scenes.stop_forwarding(a, "ann@a.test").status() == 204
    expect seen_by(a, "ann@a.test") == showing(mailboxes: ["ann@a.test"])
  })
}

test "an emptied alias keeps its share but is no recipient, and its next change is checked" {
  with_server(() => {
    a = new_customer("a")
    _ = scenes.set_limit(2)
    _ = scenes.add_alias(a, "gone@a.test", ["r@far.test"])
    expect scenes.set_targets(a, "gone@a.test", []).body
      == `{"kind":"alias","address":"gone@a.test","targets":[]}`
    expect scenes.add_alias(a, "list@a.test", ["p@far.test", "q@far.test", "gone@a.test"]).status()
      == 201
    expect seen_by(a, "list@a.test")
      == showing(undeliverable: ["gone@a.test"], elsewhere: ["p@far.test", "q@far.test"])
    expect a.get("/domains/a.test").int_at("used.addresses") == 2

    for refused in [
      scenes.set_targets(a, "gone@a.test", ["r@far.test"]),
      scenes.remove(a, "gone@a.test"),
    ] {
      expect refusal(refused) == "409 too_many_recipients"
      expect refused.text_at("address") == "list@a.test"
    }

    expect refusal(scenes.set_targets(a, "gone@a.test", ["list@a.test"])) == "409 circle"
    expect scenes.set_targets(a, "gone@a.test", ["p@far.test"]).status() == 200
  })
}

test "a new alias needs targets, and so does a forwarding that keeps a copy" {
  with_server(() => {
    a = new_customer("a")
    _ = scenes.add_mailbox(a, "ann@a.test")
    expect scenes.add_alias(a, "new@a.test", []).status() == 400
    expect scenes.forward(a, "ann@a.test", [], keep_copy: true).status() == 400
  })
}
