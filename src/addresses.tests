import tasks
import server/scenarios { TestClient }
import ./scenes { add_domain, allowance, new_customer, operator, refusal, with_server }

with scenarios

fn used_by(ann: TestClient) -> Text { ann.get("/domains/ann.test").json_at("used") }

test "mailboxes can take all of a domain's allowance, and no more" {
  with_server(() => {
    ann = new_customer("ann")
    expect refusal(scenes.add_mailbox(ann, "big@ann.test", 101)) == "409 storage_exceeded"
    for i in 0..10 {
      expect scenes.add_mailbox(ann, "m{i}@ann.test", 10).status() == 201
    }

    expect refusal(scenes.add_mailbox(ann, "more@ann.test", 0)) == "409 addresses_exceeded"
    expect used_by(ann) == allowance(100, 10)
  })
}

test "resizing or removing a mailbox gives its share back" {
  with_server(() => {
    ann = new_customer("ann")
    _ = scenes.add_mailbox(ann, "m@ann.test", 60)
    expect refusal(scenes.set_storage(ann, "m@ann.test", 101)) == "409 storage_exceeded"
    expect scenes.set_storage(ann, "m@ann.test", 100).status() == 200
    expect used_by(ann) == allowance(100, 1)

    expect refusal(operator().put("/domains/ann.test/allowance", allowance(99, 1)))
      == "409 allowance_in_use"
    expect refusal(operator().delete("/domains/ann.test")) == "409 not_empty"

    expect scenes.remove(ann, "m@ann.test").status() == 204
    expect used_by(ann) == allowance(0, 0)
  })
}

test "a domain lists only its own addresses, each under one spelling" {
  with_server(() => {
    (ann, bo) = (new_customer("ann"), new_customer("bo"))
    _ = add_domain("bo", "ann.testing", 1, 1)
    expect scenes.add_mailbox(operator(), "x@ann.testing").status() == 201
    expect scenes.add_mailbox(ann, "Info@ann.test", 5).status() == 201
    expect refusal(scenes.add_mailbox(ann, "INFO@ann.test")) == "409 taken"

    shown = `{"kind":"mailbox","address":"info@ann.test","storage_mb":5}`
    expect ann.get("/domains/ann.test/addresses/iNfo").body == shown
    expect ann.get("/domains/ann.test/addresses").json_at("items") == "[{shown}]"
    expect bo.get("/domains/ann.test/addresses/info").status() == 404
    expect scenes.add_mailbox(bo, "info@ann.test").status() == 404
  })
}

test "of three requests for the same storage at once, only one gets it" {
  with_server(() => {
    ann = new_customer("ann")
    _ = scenes.add_mailbox(ann, "old@ann.test", 0)
    statuses = simulate(only: [], () => tasks.map_index(3, i => match i {
      0 => operator().put("/domains/ann.test/allowance", allowance(50, 10)).status()
      1 => scenes.set_storage(ann, "old@ann.test", 60).status()
      else => scenes.add_mailbox(ann, "new@ann.test", 60).status()
    }))

    expect statuses.count(status => status == 409) == 2
    expect statuses.count(status => status == 200 or status == 201) == 1
  })
}

test "whatever fails, an acknowledged mailbox is kept, and a retry isn't counted twice" {
  with_server(() => {
    ann = new_customer("ann")
    retrying = ann.with_header("idempotency-key", "key")
    reply = simulate(() => scenes.add_mailbox(retrying, "m@ann.test", 60))
    if reply.end is :status(201) { expect used_by(ann) == allowance(60, 1) }

    expect scenes.add_mailbox(retrying, "m@ann.test", 60).status() == 201
    expect used_by(ann) == allowance(60, 1)
  })
}
