import server/scenarios { anonymous, power_loss, start }
import ./scenes { account, add_reseller, refusal, with_server }

with scenarios

test "a reseller outlasts a power failure, and its name can't be used again" {
  with_server(() => {
    expect add_reseller("north", 100, 10).int_at("allowance.storage_mb") == 100
    power_loss()
    start([])
    expect refusal(add_reseller("north", 1, 1)) == "409 taken"
  })
}

test "a stranger can't add a reseller" {
  with_server(() => {
    guesser = anonymous().with_header("authorization", "Bearer [REDACTED]")
    for client in [anonymous(), guesser] {
      expect client.post("/resellers", account("north", 1, 1)).status() == 401
    }
  })
}

test "a bad name or allowance is refused" {
  with_server(() => {
    for name in ["", "North", "a b", "-a", "a-", "a".repeat(64)] {
      expect add_reseller(name, 1, 1).status() == 400
    }

    expect add_reseller("north", -1, 1).status() == 400
    expect add_reseller("north", 1, 1_000_000_000_001).status() == 400
  })
}
