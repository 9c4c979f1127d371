import tasks
import server/scenarios { Reply, TestClient, power_loss, start }
import ./scenes {
  add_alias, holder_of, new_customer, operator, refusal, set_limit, set_targets, with_server,
}

with scenarios

test "only an operator sets the limit, and not below what an address reaches" {
  with_server(() => {
    ann = new_customer("ann")
    expect ann.get("/limits").int_at("max_recipients") == 100
    for client in [copy ann, holder_of("/resellers/ann", "rae")] {
      expect client.put("/limits", `{"max_recipients":999}`).status() == 403
    }

    _ = add_alias(ann, "pair@ann.test", ["1@far.test", "2@far.test"])
    expect set_limit(0).status() == 400
    expect refusal(set_limit(1)) == "409 too_many_recipients"
    expect set_limit(1).text_at("address") == "pair@ann.test"
    expect set_limit(2).status() == 200

    power_loss()
    start([])
    expect ann.get("/limits").int_at("max_recipients") == 2
  })
}

test "an address further up the chain is named only to those who manage it" {
  with_server(() => {
    (ann, bo) = (new_customer("ann"), new_customer("bo"))
    _ = set_limit(2)
    _ = add_alias(ann, "a@ann.test", ["1@far.test"])
    _ = add_alias(bo, "middle@bo.test", ["a@ann.test"])
    _ = add_alias(bo, "secret@bo.test", ["middle@bo.test", "3@far.test"])

    pair = ["1@far.test", "2@far.test"]
    for client in [copy ann, holder_of("/resellers/ann", "rae")] {
      refused = set_targets(client, "a@ann.test", pair)
      expect refusal(refused) == "409 too_many_recipients" and not refused.body.has('@')
    }

    expect set_targets(operator(), "a@ann.test", pair).text_at("address") == "secret@bo.test"
    expect set_targets(ann, "a@ann.test", ["1@far.test", "2@far.test", "3@far.test"])
        .text_at("address")
      == "a@ann.test"
    expect set_targets(ann, "a@ann.test", ["1@far.test", "3@far.test"]).status() == 200
  })
}

test "a list at the limit can't stop a mailbox that it names from coming or going" {
  with_server(() => {
    (ann, bo) = (new_customer("ann"), new_customer("bo"))
    _ = set_limit(2)
    _ = add_alias(bo, "full@bo.test", ["boss@ann.test", "1@far.test"])
    expect scenes.add_mailbox(ann, "boss@ann.test").status() == 201
    expect scenes.remove(ann, "boss@ann.test").status() == 204
  })
}

test "of three changes that only fit one at a time, one is accepted" {
  with_server(() => {
    (ann, bo) = (new_customer("ann"), new_customer("bo"))
    _ = set_limit(3)
    _ = add_alias(ann, "top@ann.test", ["a@ann.test", "b@bo.test"])
    statuses = simulate(only: [], () => tasks.map_index(3, i => match i {
      0 => add_alias(ann, "a@ann.test", ["1@far.test", "2@far.test"]).status()
      1 => add_alias(bo, "b@bo.test", ["3@far.test", "4@far.test"]).status()
      else => set_limit(2).status()
    }))

    expect statuses.count(status => status == 409) == 2
    expect statuses.count(status => status == 200 or status == 201) == 1
  })
}

// ## Which address a refusal names

fn forward_to_one_more(ann: TestClient, address: Str) -> Reply {
  scenes.forward(ann, address, ["3@far.test"], keep_copy: true)
}

test "a refusal names the caller's alias, however a hidden one sorts against it" {
  with_server(() => {
    bo = new_customer("bo")
    _ = set_limit(2)
    for name in ["ann", "zann"] {
      (ann, mailbox, team) = (new_customer(name), "m@{name}.test", "team@{name}.test")
      _ = scenes.add_mailbox(ann, mailbox)
      _ = add_alias(ann, team, [mailbox, "1@far.test"])
      alone = forward_to_one_more(ann, mailbox)
      expect alone.text_at("address") == team

      expect add_alias(bo, "{name}@bo.test", [mailbox, "2@far.test"]).status() == 201
      expect forward_to_one_more(ann, mailbox).body == alone.body
    }
  })
}

test "a refusal names the lowest of the caller's addresses that would be over, even past a hidden one" {
  with_server(() => {
    (ann, bo) = (new_customer("ann"), new_customer("bo"))
    _ = set_limit(2)
    _ = scenes.add_mailbox(ann, "m@ann.test")
    _ = add_alias(bo, "full@bo.test", ["m@ann.test", "1@far.test"])
    _ = add_alias(ann, "all@ann.test", ["full@bo.test"])
    expect forward_to_one_more(ann, "m@ann.test").text_at("address") == "all@ann.test"

    _ = add_alias(ann, "team@ann.test", ["m@ann.test", "1@far.test"])
    expect forward_to_one_more(ann, "m@ann.test").text_at("address") == "all@ann.test"

    expect set_targets(bo, "full@bo.test", ["team@ann.test"]).status() == 200
    expect forward_to_one_more(ann, "m@ann.test").text_at("address") == "team@ann.test"
  })
}
