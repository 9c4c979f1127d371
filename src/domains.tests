import tasks
import server/scenarios
import ./scenes { add_domain, add_reseller, allowance, operator, refusal, with_server }

with scenarios

fn used_by_north() -> Text { operator().get("/resellers/north").json_at("used") }

test "domains can take all of a reseller's allowance, and no more" {
  with_server(() => {
    _ = add_reseller("north", 100, 10)
    expect add_domain("north", "a.test", 60, 4).status() == 201
    expect refusal(add_domain("north", "b.test", 41, 1)) == "409 storage_exceeded"
    expect refusal(add_domain("north", "b.test", 1, 7)) == "409 addresses_exceeded"
    expect add_domain("north", "b.test", 40, 6).status() == 201
    expect used_by_north() == allowance(100, 10)
    expect operator().get("/resellers/north/domains").int_at("items.size") == 2
  })
}

test "resizing or removing a domain gives its share back" {
  with_server(() => {
    _ = add_reseller("north", 100, 10)
    _ = add_domain("north", "a.test", 60, 4)
    path = "/domains/a.test/allowance"
    expect refusal(operator().put(path, allowance(101, 4))) == "409 storage_exceeded"
    expect operator().put(path, allowance(100, 1)).status() == 200
    expect used_by_north() == allowance(100, 1)

    expect operator().delete("/domains/a.test").status() == 204
    expect used_by_north() == allowance(0, 0)
  })
}

test "a reseller keeps what it has handed out" {
  with_server(() => {
    _ = add_reseller("north", 100, 10)
    _ = add_domain("north", "a.test", 60, 4)
    path = "/resellers/north/allowance"
    expect refusal(operator().put(path, allowance(59, 4))) == "409 allowance_in_use"
    expect refusal(operator().put(path, allowance(60, 3))) == "409 allowance_in_use"
    expect operator().put(path, allowance(60, 4)).status() == 200
    expect refusal(operator().delete("/resellers/north")) == "409 not_empty"
  })
}

test "a domain has one name, however it's spelled" {
  with_server(() => {
    for name in ["north", "south"] { _ = add_reseller(name, 100, 10) }
    expect add_domain("north", "A.Test", 1, 1).text_at("name") == "a.test"
    expect refusal(add_domain("south", "a.TEST", 1, 1)) == "409 taken"
    expect operator().get("/domains/A.test").text_at("reseller") == "north"
    for name in ["a.test.", "a..test", "test", " a.test", "ä.test", "-a.test", ""] {
      expect add_domain("south", name, 1, 1).status() == 400
    }
  })
}

test "of three requests for the same storage at once, only one gets it" {
  with_server(() => {
    _ = add_reseller("north", 100, 10)
    statuses = simulate(only: [], () => tasks.map_index(3, i => match i {
      0 => operator().put("/resellers/north/allowance", allowance(50, 10)).status()
      else => add_domain("north", "d{i}.test", 60, 1).status()
    }))

    expect statuses.count(status => status == 409) == 2
    expect statuses.count(status => status == 200 or status == 201) == 1
  })
}
