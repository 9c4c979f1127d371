import server/scenarios { Reply, TestClient }
import ./scenes {
  account, add_alias, add_mailbox, holder_of, new_customer, operator, refusal, with_server,
}

with scenarios

fn suspend(client: TestClient, path: Str, suspended: Bool = true) -> Reply {
  client.put("{path}/suspension", "\{\"suspended\":{suspended}}")
}

test "a suspended domain's administrator can read but not write, until it's lifted" {
  with_server(() => {
    (ann, rae) = (new_customer("ann"), holder_of("/resellers/ann", "rae"))
    expect suspend(rae, "/domains/ann.test").status() == 200
    expect ann.get("/domains/ann.test").json_at("suspended") == "true"
    expect refusal(add_mailbox(ann, "m@ann.test")) == "403 suspended"
    expect suspend(ann, "/domains/ann.test", false).status() == 403
    expect add_mailbox(rae, "r@ann.test").status() == 201

    expect suspend(rae, "/domains/ann.test", false).status() == 200
    expect add_mailbox(ann, "m@ann.test").status() == 201
  })
}

test "a suspended reseller can't write, but its customers can" {
  with_server(() => {
    (ann, rae) = (new_customer("ann"), holder_of("/resellers/ann", "rae"))
    expect suspend(operator(), "/resellers/ann").status() == 200
    expect rae.get("/resellers/ann").json_at("suspended") == "true"
    expect refusal(rae.post("/resellers/ann/domains", account("b.test", 1, 1))) == "403 suspended"
    expect refusal(rae.post("/domains/ann.test/tokens", `{"label":"back door"}`)) == "403 suspended"
    expect suspend(rae, "/resellers/ann", false).status() == 403
    expect add_mailbox(ann, "m@ann.test").status() == 201
  })
}

test "a suspended domain's aliases still count in the checks" {
  with_server(() => {
    (ann, bo) = (new_customer("ann"), new_customer("bo"))
    _ = add_alias(bo, "b@bo.test", ["a@ann.test"])
    _ = suspend(operator(), "/domains/bo.test")
    expect refusal(add_alias(ann, "a@ann.test", ["b@bo.test"])) == "409 circle"
  })
}
