// Tests of the server as a whole.
import server/access_test { Customer }
import server/request_search
import server/scenarios { TestClient, anonymous, as_user, checkpoint }
import server/two_worlds
import ./scenes {
  add_alias, add_domain, add_mailbox, add_reseller, allowance, holder_of, new_customer, operator,
  with_server,
}

with scenarios

test "the log says who changed what, and never has a token" {
  with_server(() => {
    since = checkpoint()
    _ = add_reseller("north", 100, 10)
    _ = add_domain("north", "a.test", 10, 10)
    issued = operator().post("/domains/a.test/tokens", `{"label":"ann"}`)
    (ann, id) = (as_user("ann").with_login(issued, token_at: "token"), issued.text_at("id"))
    _ = add_mailbox(ann, "kept@a.test")
    _ = add_alias(ann, "refused@a.test", ["refused@a.test"])
    _ = scenes.remove(ann, "gone@a.test")

    lines = since.log_lines()
    for (who, what) in [
      ("olga", "north"),
      ("olga", "a.test"),
      ("olga", id),
      (id, "kept@a.test"),
      (id, "gone"),
    ] {
      expect lines.any(line => line.contains(who) and line.contains(what))
    }

    expect not since.was_logged("refused@a.test")
    expect not since.was_logged(issued.text_at("token"))
  })
}

// A customer is a reseller with its domain. The next tests find each route by themselves.
fn set_up_customer(name: Str) -> Customer {
  (admin, domain) = (new_customer(name), "{name}.test")
  reseller = holder_of("/resellers/{name}", name)
  _ = add_mailbox(admin, "{name}-box@{domain}")
  _ = scenes.set_storage(admin, "{name}-box@{domain}", 2)
  _ = scenes.forward(admin, "{name}-box@{domain}", ["{name}@far.test"], keep_copy: true)
  _ = add_alias(admin, "{name}-list@{domain}", ["{name}-box@{domain}"])
  _ = scenes.set_targets(admin, "{name}-list@{domain}", ["{name}-box@{domain}", "{name}@far.test"])
  _ = scenes.catch_all(admin, domain, ["{name}-box@{domain}", "{name}-list@{domain}"])
  _ = scenes.take_off(admin, "{name}-list@{domain}")
  _ = reseller.put("/domains/{domain}/allowance", allowance(500, 90))
  _ = reseller.post("/resellers/{name}/domains", scenes.account("{name}-spare.test", 1, 1))
  _ = scenes.alias_domain(reseller, "{name}-spare.test", of: domain)
  _ = scenes.end_fallback(reseller, "{name}-spare.test")

  issued = reseller.post("/domains/{domain}/tokens", "\{\"label\":\"{name}\"}")
  spare = as_user("{name}-spare").with_login(issued, token_at: "token")
  revoke = reseller.new_request("DELETE", "/domains/{domain}/tokens/{issued.text_at("id")}", "")
  Customer {
    people: [reseller, admin],
    staff: [operator()],
    staff_only: [
      "GET /resellers",
      "POST /resellers",
      "DELETE /resellers/:reseller",
      "/resellers/:reseller/allowance",
      "/resellers/:reseller/suspension",
      "/resellers/:reseller/tokens/*",
      "/domains/:domain/addresses/:name/senders",
      "/domains/:domain/fallback/senders",
      "PUT /limits",
    ],
    leavers: [(spare, revoke)],
  }
}

test "each route keeps customers apart" {
  set_time_limit(5m)
  access_test.run(with_server, set_up_customer)
}

test "no sequence of requests breaks a rule, or gets a 500" (seed: request_search.Seed) {
  set_time_limit(5m)
  request_search.run(with_server, seed, set_up_customer)
}

fn forward_to(bo: TestClient, target: Str) {
  _ = add_mailbox(bo, "m@bo.test")
  expect scenes.forward(bo, "m@bo.test", [target], keep_copy: true).status() == 200
}

// Each of these runs in two worlds, and fails if Bo or a guest is sent anything different.
test "Bo can't tell that a mailbox he sends to exists, even at the limit" {
  set_time_limit(120s)
  two_worlds.run(with_server, worlds => {
    (ann, bo) = (new_customer("ann"), new_customer("bo"))
    _ = scenes.set_limit(2)
    _ = add_alias(bo, "probe@bo.test", ["secret@ann.test", "1@far.test"])
    _ = worlds.secretly(
      owner: ann,
      outsiders: [bo, anonymous()],
      () => add_mailbox(ann, "secret@ann.test"),
    )

    _ = scenes.set_targets(bo, "probe@bo.test", ["secret@ann.test", "1@far.test", "2@far.test"])
    forward_to(bo, "secret@ann.test")
    worlds.also_get(["/domains/bo.test/addresses/probe/preview"])
  })
}

test "Bo's preview doesn't show who is on Ann's list, or how many" {
  set_time_limit(120s)
  two_worlds.run(with_server, worlds => {
    (ann, bo) = (new_customer("ann"), new_customer("bo"))
    _ = add_alias(bo, "probe@bo.test", ["list@ann.test", "guess@far.test"])
    _ = worlds.secretly_either(
      owner: ann,
      outsiders: [bo, anonymous()],
      () => add_alias(ann, "list@ann.test", ["guess@far.test"]),
      () => add_alias(ann, "list@ann.test", ["1@far.test", "2@far.test", "gone@bo.test"]),
    )

    forward_to(bo, "list@ann.test")
    worlds.also_get(["/domains/bo.test/addresses/probe/preview"])
  })
}

test "Bo's fallback doesn't show which of its names are on Ann's list" {
  set_time_limit(120s)
  fallback = each(`{"domain":"far.test"}`, `{"targets":["c@far.test"]}`, `{"targets":[]}`)
  two_worlds.run(with_server, worlds => {
    (ann, bo) = (new_customer("ann"), new_customer("bo"))
    expect bo.put("/domains/bo.test/fallback", fallback).status() == 200
    _ = add_alias(bo, "probe@bo.test", ["list@ann.test"])
    _ = worlds.secretly_either(
      owner: ann,
      outsiders: [bo, anonymous()],
      () => add_alias(ann, "list@ann.test", ["one@bo.test"]),
      () => add_alias(ann, "list@ann.test", ["two@bo.test", "three@bo.test"]),
    )

    forward_to(bo, "list@ann.test")
    worlds.also_get(["/domains/bo.test/addresses/probe/preview"])
  })
}

test "Bo's preview doesn't show that Ann has emptied an address" {
  set_time_limit(120s)
  two_worlds.run(with_server, worlds => {
    (ann, bo) = (new_customer("ann"), new_customer("bo"))
    _ = add_alias(ann, "list@ann.test", ["1@far.test"])
    _ = add_alias(bo, "probe@bo.test", ["list@ann.test"])
    _ = worlds.secretly(
      owner: ann,
      outsiders: [bo, anonymous()],
      () => scenes.set_targets(ann, "list@ann.test", []),
    )

    worlds.also_get(["/domains/bo.test/addresses/probe/preview"])
  })
}

test "Bo's refusal doesn't show that Ann has an alias above his, or how its name sorts" {
  set_time_limit(120s)
  name = each("ann", "zann")
  two_worlds.run(with_server, worlds => {
    (ann, bo) = (new_customer(name), new_customer("bo"))
    _ = scenes.set_limit(2)
    _ = add_mailbox(bo, "m@bo.test")
    _ = add_alias(bo, "team@bo.test", ["m@bo.test", "1@far.test"])
    _ = worlds.secretly(owner: ann, outsiders: [bo, anonymous()], () => {
      _ = add_alias(ann, "beside@{name}.test", ["m@bo.test", "2@far.test"])
      add_alias(ann, "above@{name}.test", ["team@bo.test"])
    })

    refused = scenes.forward(bo, "m@bo.test", ["3@far.test"], keep_copy: true)
    expect scenes.refusal(refused) == "409 too_many_recipients"
  })
}
