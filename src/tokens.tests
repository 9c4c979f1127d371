import json
import tasks
import server/scenarios { Reply, anonymous, as_user, count_writes_containing }
import ./scenes {
  account, add_domain, add_reseller, allowance, holder_of, operator, refusal, with_server,
}

with scenarios

fn add_accounts() {
  for name in ["north", "south"] {
    _ = add_reseller(name, 100, 10)
    for number in 1..=2 { _ = add_domain(name, "{name}{number}.test", 10, 1) }
  }
}

test "the health check needs no token, and /me says whose a token is" {
  with_server(() => {
    expect anonymous().get("/healthz").status() == 200
    expect anonymous().get("/me").status() == 401
    expect operator().get("/me").body == `{"role":"operator"}`
  })
}

test "a reseller manages its own domains, and sees nobody else's" {
  with_server(() => {
    add_accounts()
    north = holder_of("/resellers/north", "nora")
    expect north.get("/me").body == `{"role":"reseller","reseller":"north"}`
    expect north.post("/resellers/north/domains", account("new.test", 1, 1)).status() == 201
    expect north.put("/domains/north1.test/allowance", allowance(20, 2)).status() == 200
    expect north.post("/domains/north1.test/tokens", `{"label":"ann"}`).status() == 201

    expect north.get("/resellers").status() == 403
    expect north.post("/resellers", account("west", 1, 1)).status() == 403
    expect north.put("/resellers/north/allowance", allowance(999, 99)).status() == 403
    expect north.post("/resellers/north/tokens", `{"label":"spare"}`).status() == 403
    expect north.get("/resellers/south").body == north.get("/resellers/nobody").body
    expect north.get("/domains/south1.test").body == north.get("/domains/nobody.test").body
    expect north.post("/resellers/south/domains", account("x.test", 1, 1)).status() == 404
  })
}

test "a domain's administrator sees only that domain, and can't raise its allowance" {
  with_server(() => {
    add_accounts()
    ann = holder_of("/domains/north1.test", "ann")
    expect ann.get("/me").body == `{"role":"domain_admin","domain":"north1.test"}`
    expect ann.get("/domains/north1.test").status() == 200
    expect ann.put("/domains/north1.test/allowance", allowance(20, 2)).status() == 403
    expect ann.post("/domains/north1.test/tokens", `{"label":"spare"}`).status() == 403
    expect ann.delete("/domains/north1.test").status() == 403
    for path in ["/domains/north2.test", "/resellers/north", "/resellers/north/domains"] {
      expect ann.get(path).status() == 404
    }
  })
}

test "a token is shown once, isn't stored, and stops working when it's revoked" {
  with_server(() => {
    add_accounts()
    issued = operator().post("/domains/north1.test/tokens", `{"label":"for ann"}`)
    (id, secret) = (issued.text_at("id"), issued.text_at("token"))
    listed = operator().get("/domains/north1.test/tokens")
    expect listed.text_at("items.0.id") == id and not listed.contains(secret)
    expect count_writes_containing("for ann") > 0 and count_writes_containing(secret) == 0

    ann = as_user("ann").with_login(issued, token_at: "token")
    expect operator().delete("/domains/north2.test/tokens/{id}").status() == 404
    expect ann.get("/me").status() == 200
    expect operator().delete("/domains/north1.test/tokens/{id}").status() == 204
    expect ann.get("/me").status() == 401
  })
}

test "a removed account's tokens don't open a new one of the same name" {
  with_server(() => {
    _ = add_reseller("north", 100, 10)
    _ = add_domain("north", "a.test", 1, 1)
    holders = [holder_of("/resellers/north", "nora"), holder_of("/domains/a.test", "ann")]
    for path in ["/domains/a.test", "/resellers/north"] {
      expect operator().delete(path).status() == 204
    }

    _ = add_reseller("north", 100, 10)
    _ = add_domain("north", "a.test", 1, 1)
    expect holders.all(holder => holder.get("/domains/a.test").status() == 401)
  })
}

fn issue_at(path: Str) -> Reply { operator().post("{path}/tokens", `{"label":"one more"}`) }

test "a domain has at most 20 tokens, even if they're asked for at once, but a reseller has more" {
  with_server(() => {
    add_accounts()
    path = "/domains/north1.test"
    statuses = tasks.map_index(25, _ => issue_at(path).status())
    expect statuses.count(it => it == 201) == 20
    expect refusal(issue_at(path)) == "409 too_many_tokens"
    expect issue_at("/domains/north2.test").status() == 201

    id = operator().get("{path}/tokens").text_at("items.0.id")
    expect operator().delete("{path}/tokens/{id}").status() == 204
    expect issue_at(path).status() == 201

    for _ in 0..21 { expect issue_at("/resellers/north").status() == 201 }
  })
}

test "a reseller has at most 1,000 tokens, and a token that one issued outlasts it" {
  set_time_limit(120s)
  with_server(() => {
    (north, _) = scenes.north_and_south()
    first_id = operator().get("/resellers/north/tokens").text_at("items.0.id")
    issued = north.post("/domains/a.test/tokens", `{"label":"ann"}`)
    admin = as_user("ann").with_login(issued, token_at: "token")
    for _ in 0..999 { expect issue_at("/resellers/north").status() == 201 }
    expect refusal(issue_at("/resellers/north")) == "409 too_many_tokens"

    listed = scenes.all_pages(200, query => operator().get("/resellers/north/tokens{query}"))
    ids = listed.map(item => json.parse(item).at("id").text())
    expect ids.size == 1_000 and Set.of(ids).size == 1_000

    expect operator().delete("/resellers/north/tokens/{first_id}").status() == 204
    expect north.get("/me").status() == 401
    expect scenes.add_mailbox(admin, "bo@a.test").status() == 201
    expect issue_at("/resellers/north").status() == 201
  })
}

test "a repeated request for a token neither issues another nor shows the first" {
  with_server(() => {
    (north, _) = scenes.north_and_south()
    retrying = north.with_header("idempotency-key", "key")
    first = retrying.post("/domains/a.test/tokens", `{"label":"ann"}`)
    second = retrying.post("/domains/a.test/tokens", `{"label":"ann"}`)
    expect first.status() == 201 and refusal(second) == "409 already_done"
    expect not second.contains(first.text_at("token")) and not second.body.contains(`"token"`)
    expect north.get("/domains/a.test/tokens").int_at("items.size") == 1
  })
}

test "a token's label has 1 to 200 letters" {
  with_server(() => {
    _ = scenes.north_and_south()
    for (size, status) in [(200, 201), (201, 400), (0, 400)] {
      body = json.object().put("label", "a".repeat(size)).finish()
      expect operator().post("/domains/a.test/tokens", body).status() == status
    }
  })
}
