import tasks
import server/scenarios
import ./scenes { add_domain, add_reseller, allowance, operator, refusal, with_server }

with scenarios

fn used_by_north() -> Text { operator().get("/resellers/north").json_at("used") }

test "domains can take all of a reseller's allowance, and no more" {
  with_server(() => {
    _ = add_reseller("north", 100, 10)
    expect add_domain("north", "a.test", 60, 4).status() == 201
    expect refusal(add_domain("north", "b.test", 41, 1)) == "409 storage_exceeded"
    expect refusal(add_domain("north", "b.test", 1, 7)) == "409 addresses_exceeded"
    expect add_domain("north", "b.test", 40, 6).status() == 201
    expect used_by_north() == allowance(100, 10)
    expect operator().get("/resellers/north/domains").int_at("items.size") == 2
  })
}

test "resizing or removing a domain gives its share back" {
  with_server(() => {
    _ = add_reseller("north", 100, 10)
    _ = add_domain("north", "a.test", 60, 4)
    path = "/domains/a.test/allowance"
    expect refusal(operator().put(path, allowance(101, 4))) == "409 storage_exceeded"
    expect operator().put(path, allowance(100, 1)).status() == 200
    expect used_by_north() == allowance(100, 1)

    expect operator().delete("/domains/a.test").status() == 204
    expect used_by_north() == allowance(0, 0)
  })
}

test "a reseller keeps what it has handed out" {
  with_server(() => {
    _ = add_reseller("north", 100, 10)
    _ = add_domain("north", "a.test", 60, 4)
    path = "/resellers/north/allowance"
    expect refusal(operator().put(path, allowance(59, 4))) == "409 allowance_in_use"
    expect refusal(operator().put(path, allowance(60, 3))) == "409 allowance_in_use"
    expect operator().put(path, allowance(60, 4)).status() == 200
    expect refusal(operator().delete("/resellers/north")) == "409 not_empty"
  })
}

test "a domain has one name, however it's spelled" {
  with_server(() => {
    for name in ["north", "south"] { _ = add_reseller(name, 100, 10) }
    expect add_domain("north", "A.Test", 1, 1).text_at("name") == "a.test"
    expect refusal(add_domain("south", "a.TEST", 1, 1)) == "409 taken"
    expect operator().get("/domains/A.test").text_at("reseller") == "north"
    for name in ["a.test.", "a..test", "test", " a.test", "ä.test", "-a.test", ""] {
      expect add_domain("south", name, 1, 1).status() == 400
    }
  })
}

test "of three requests for the same storage at once, only one gets it" {
  with_server(() => {
    _ = add_reseller("north", 100, 10)
    statuses = simulate(only: [], () => tasks.map_index(3, i => match i {
      0 => operator().put("/resellers/north/allowance", allowance(50, 10)).status()
      else => add_domain("north", "d{i}.test", 60, 1).status()
    }))

    expect statuses.count(status => status == 409) == 2
    expect statuses.count(status => status == 200 or status == 201) == 1
  })
}

// ## How many domains a reseller may add

test "a reseller that's granted nothing can't add a domain" {
  with_server(() => {
    _ = add_reseller("east", 0, 0)
    expect refusal(add_domain("east", "a.test", 0, 0)) == "409 too_many_domains"
  })
}

test "of 30 domains at once, a reseller gets one for each address, and keeps them with fewer" {
  with_server(() => {
    _ = add_reseller("east", 1_000, 2)
    client = if each(true, false) { operator() } else { scenes.holder_of("/resellers/east", "eve") }
    replies = tasks.map_index(30, i => {
      client.post("/resellers/east/domains", scenes.account("d{i}.test", 0, 0))
    })

    (added, refused) =
      (replies.filter(it => it.status() == 201), replies.filter(it => it.status() != 201))
    expect added.size == 2 and refused.all(it => refusal(it) == "409 too_many_domains")

    // Any other reason comes first.
    name = added[0].text_at("name")
    expect refusal(add_domain("east", name, 0, 0)) == "409 taken"
    expect refusal(add_domain("east", "more.test", 1_001, 0)) == "409 storage_exceeded"
    expect refusal(add_domain("east", "more.test", 0, 3)) == "409 addresses_exceeded"
    expect refusal(add_domain("east", "more.test", 1, 1)) == "409 too_many_domains"
    expect client.get("/resellers/east").json_at("used") == allowance(0, 0)

    expect operator().put("/resellers/east/allowance", allowance(1_000, 0)).status() == 200
    expect client.get("/resellers/east/domains").int_at("items.size") == 2
    expect client.put("/domains/{name}/allowance", allowance(5, 0)).status() == 200
    expect client.delete("/domains/{name}").status() == 204
  })
}
