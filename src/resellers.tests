import server/scenarios { anonymous, power_loss, start }
import ./scenes { account, add_reseller, allowance, operator, refusal, with_server }

with scenarios

test "a reseller outlasts a power failure, and its name can't be used again" {
  with_server(() => {
    expect add_reseller("north", 100, 10).int_at("allowance.storage_mb") == 100
    power_loss()
    start([])
    expect refusal(add_reseller("north", 1, 1)) == "409 taken"
  })
}

test "a stranger can't add a reseller" {
  with_server(() => {
    guesser = anonymous().with_header("authorization", "Bearer [REDACTED]")
    for client in [anonymous(), guesser] {
      expect client.post("/resellers", account("north", 1, 1)).status() == 401
    }
  })
}

test "a bad name or allowance is refused" {
  with_server(() => {
    for name in ["", "North", "a b", "-a", "a-", "a".repeat(64)] {
      expect add_reseller(name, 1, 1).status() == 400
    }

    expect add_reseller("north", -1, 1).status() == 400
    expect add_reseller("north", 1, 1_000_000_000_001).status() == 400
  })
}

test "an operator resizes and removes a reseller" {
  with_server(() => {
    _ = add_reseller("north", 100, 10)
    expect operator().put("/resellers/north/allowance", allowance(50, 20)).status() == 200
    expect operator().get("/resellers/north").json_at("allowance") == allowance(50, 20)

    expect operator().delete("/resellers/north").status() == 204
    expect operator().get("/resellers/north").status() == 404
    expect operator().delete("/resellers/north").status() == 404
  })
}

test "resellers are listed in pages, by name" {
  with_server(() => {
    for name in ["west", "east", "north"] { _ = add_reseller(name, 1, 1) }
    first = operator().get("/resellers?limit=2")
    expect first.int_at("items.size") == 2 and first.text_at("items.0.name") == "east"

    second = operator().get("/resellers?limit=2&cursor={first.text_at("next")}")
    expect second.text_at("items.0.name") == "west" and second.json_at("next") == "null"
  })
}
