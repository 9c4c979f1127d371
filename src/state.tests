// These break each rule in `State.rules` on purpose. The routes never do, so nothing else would
// notice if a rule were weakened.
import ./allowance { Allowance, Amount }
import ./entries { Kind }

const everyone: List<Text> = ["operator", "north", "south", "a.test", "b.test", "revoked"]

fn domain(name: Str) -> DomainName { DomainName.read(name) else panic("a test's name is valid") }
fn address(text: Str) -> Address { Address.read(text) else panic("a test's address is valid") }

fn budget(granted: Amount, used: Amount) -> Budget {
  Budget {
    granted: Allowance { storage_mb: granted, addresses: granted },
    used: Allowance { storage_mb: used, addresses: used },
  }
}

fn add_token(edit state: State, id: Str, account: Account) {
  state.tokens.put(id, Token { account, label: "test", hash: id, issued_at: Moment.epoch() })
}

// North has both domains, and South has none. Each account has a token whose id is its name.
fn starting_state() -> State {
  var state = State {}
  for (name, used) in [("north", 10), ("south", 0)] {
    state.resellers.put(name, Reseller { budget: budget(20, used) })
    add_token(edit state, name, :reseller(name))
  }

  for name in ["a.test", "b.test"] {
    state.domains.put(domain(name), Domain { reseller: "north", budget: budget(5, 0) })
    add_token(edit state, name, :domain(domain(name)))
  }

  state
}

// Those whom the rules let make this edit.
fn who_may(make_edit: fn(edit State)) -> List<Text> { who_may_change(starting_state(), make_edit) }

fn who_may_change(before: State, make_edit: fn(edit State)) -> List<Text> {
  var after = copy before
  make_edit(edit after)
  everyone.filter(id => {
    var tx = saved_state.fake_tx(
      id,
      Moment.epoch(),
      role: if id == "operator" { operator_role } else { 0 },
    )
    saved_state.run_rules(before, after, edit tx)
    tx.broken_rule is none
  })
}

fn set_budget(edit state: State, name: Str, granted: Amount, used: Amount) {
  if name.has('.') {
    _ = state.domains.update(domain(name), row => { row.budget = budget(granted, used) })
  } else {
    _ = state.resellers.update(name, row => { row.budget = budget(granted, used) })
  }
}

fn add_mailbox(edit state: State, text: Str, charged_to: Str, storage_mb: Amount = 1) {
  entry = Entry { domain: domain(charged_to), kind: :mailbox(storage_mb) }
  state.routes.set(address(text), entry, none, _ => true)
  set_budget(edit state, charged_to, granted: 5, used: 1)
}

test "nobody can put a total out of step" {
  expect who_may(state => set_budget(edit state, "a.test", granted: 6, used: 0)).is_empty()
  expect who_may(state => set_budget(edit state, "north", granted: 20, used: 9)).is_empty()
  expect who_may(state => state.resellers.remove("north")).is_empty()
  expect who_may(state => add_mailbox(edit state, "m@a.test", "a.test", storage_mb: 2)).is_empty()
  expect who_may(state => add_mailbox(edit state, "m@a.test", charged_to: "b.test")).is_empty()
}

test "an account's terms are set from above" {
  expect who_may(state => set_budget(edit state, "north", granted: 21, used: 10)) == ["operator"]
  expect who_may(state => add_token(edit state, "new", :reseller("north"))) == ["operator"]
  expect who_may(state => state.routes.set_max_recipients(101, _ => true)) == ["operator"]

  above: List<Text> = ["operator", "north"]
  expect who_may(state => state.tokens.remove("a.test")) == above
  expect who_may(state => _ =
      state.domains.update(domain("a.test"), row => { row.is_suspended = true }))
    == above
  expect who_may(state => {
    set_budget(edit state, "a.test", granted: 6, used: 0)
    set_budget(edit state, "north", granted: 20, used: 11)
  }) == above
}

test "only those who manage a domain change its addresses" {
  managers: List<Text> = ["operator", "north", "a.test"]
  expect who_may(state => add_mailbox(edit state, "m@a.test", "a.test")) == managers
  expect who_may_change(with_address(:mailbox(1)), state => send(edit state, ["x@b.test"]))
    == managers
}

fn suspend_a_test(edit state: State, is_suspended: Bool, by_operator: Bool) {
  _ = state.domains.update(domain("a.test"), row => {
    row = Domain { ..row, is_suspended, is_suspended_by_operator: by_operator }
  })
}

test "only an operator makes an operator's suspension, lifts it or removes its domain" {
  expect who_may(state => suspend_a_test(edit state, true, by_operator: true)) == ["operator"]

  var before = starting_state()
  before.tokens.remove("a.test")
  suspend_a_test(edit before, true, by_operator: true)
  expect who_may_change(before, state => remove_a_test(edit state)) == ["operator"]
  expect who_may_change(
    before,
    state => suspend_a_test(edit state, each(true, false), by_operator: false),
  ) == ["operator"]
}

test "no token writes while its account or its reseller is suspended" {
  var before = starting_state()
  suspend_a_test(edit before, true, by_operator: false)
  expect who_may_change(before, state => add_mailbox(edit state, "m@a.test", "a.test"))
    == ["operator", "north"]

  _ = before.resellers.update("north", row => { row.is_suspended = true })
  expect who_may_change(before, state => add_mailbox(edit state, "m@b.test", "b.test"))
    == ["operator"]
}

// ## What ties the tables together

fn save(edit state: State, entry: Entry?, route: Route?) {
  state.routes.set(address("m@a.test"), entry, route, _ => true)
}

fn set_route(edit state: State, route: Route?) {
  save(edit state, state.routes.addresses.get(address("m@a.test")), route)
}

fn send(edit state: State, targets: [Str], keeps_copy: Bool = false) {
  set_route(edit state, Route { targets: targets.map(address), keeps_copy })
}

fn stop_sending(edit state: State) { set_route(edit state, none) }

// Saves m@a.test or removes it, and keeps its domain's totals right.
fn set_address(edit state: State, kind: Kind?) {
  entry = kind.map(it => Entry { domain: domain("a.test"), kind: it })
  save(edit state, entry, state.routes.get(address("m@a.test")))
  _ = state.domains.update(domain("a.test"), row => {
    row.budget = Budget { granted: row.budget.granted, used: entry?.share() else budget(0, 0).used }
  })
}

fn with_address(kind: Kind) -> State {
  var state = starting_state()
  set_address(edit state, kind)
  if kind is :alias { send(edit state, ["x@far.test"]) }
  state
}

test "nobody can leave an alias without a route, or a route without an address" {
  (with_alias, with_mailbox) = (with_address(:alias), with_address(:mailbox(1)))
  expect who_may(state => set_address(edit state, :alias)).is_empty()
  expect who_may(state => send(edit state, ["x@far.test"])).is_empty()
  expect who_may_change(with_alias, state => stop_sending(edit state)).is_empty()
  expect who_may_change(with_alias, state => set_address(edit state, none)).is_empty()
  expect who_may_change(with_alias, state => send(edit state, ["x@far.test"], keeps_copy: true))
    .is_empty()
  expect who_may_change(with_mailbox, state => send(edit state, [], keeps_copy: true)).is_empty()
  expect who_may_change(with_mailbox, state => set_address(edit state, :alias)).is_empty()

  expect who_may(state => {
    set_address(edit state, :alias)
    send(edit state, ["x@far.test"])
  }).has("a.test")

  expect who_may_change(with_alias, state => {
    set_address(edit state, none)
    stop_sending(edit state)
  }).has("a.test")
}

test "those who manage an address may empty it" {
  before = with_address(each(Kind.alias, :mailbox(1)))
  expect who_may_change(before, state => send(edit state, [])) == ["operator", "north", "a.test"]
}

fn set_catch_all(edit state: State, name: Str, target: Str) {
  state.routes.set_fallback(domain(name), :targets([address(target)]), _ => true)
}

fn charge_for_fallback(edit state: State, has_fallback: Bool, addresses: Amount) {
  _ = state.domains.update(domain("a.test"), row => {
    row.has_fallback = has_fallback
    row.budget = Budget {
      granted: row.budget.granted,
      used: Allowance { storage_mb: 0, addresses },
    }
  })
}

test "only those who manage a domain change its fallback, which takes one address" {
  managers: List<Text> = ["operator", "north", "a.test"]
  for addresses in 0..=2 {
    allowed = who_may(state => {
      set_catch_all(edit state, "a.test", "x@far.test")
      charge_for_fallback(edit state, true, addresses)
    })

    expect if addresses == 1 { allowed == managers } else { allowed.is_empty() }
  }

  expect who_may(state => set_catch_all(edit state, each("a.test", "c.test"), "x@far.test"))
    .is_empty()
  expect who_may(state => charge_for_fallback(edit state, true, 1)).is_empty()

  var before = starting_state()
  set_catch_all(edit before, "a.test", "x@far.test")
  charge_for_fallback(edit before, true, 1)
  expect who_may_change(before, state => set_catch_all(edit state, "a.test", "y@far.test"))
    == managers
  expect who_may_change(before, state => charge_for_fallback(edit state, false, 0)).is_empty()

  before.tokens.remove("a.test")
  expect who_may_change(before, state => remove_a_test(edit state)).is_empty()
}

fn add_empty_domain(edit state: State, reseller: ResellerName) {
  state.domains.put(domain("c.test"), Domain { reseller, budget: budget(0, 0) })
}

fn remove_a_test(edit state: State) {
  state.domains.remove(domain("a.test"))
  set_budget(edit state, "north", granted: 20, used: 5)
}

test "nobody can save a token or a domain for an account that doesn't exist" {
  expect who_may(state => add_token(edit state, "new", :reseller("west"))).is_empty()
  expect who_may(state => add_token(edit state, "new", :domain(domain("c.test")))).is_empty()
  expect who_may(state => add_empty_domain(edit state, "west")).is_empty()
  expect who_may(state => add_empty_domain(edit state, "south")) == ["operator", "south"]
}

test "nobody can remove an account, and leave its tokens or domains behind" {
  expect who_may(state => state.resellers.remove("south")).is_empty()
  expect who_may(state => remove_a_test(edit state)).is_empty()

  var no_tokens = starting_state()
  no_tokens.tokens.remove("south")
  no_tokens.tokens.remove("a.test")
  expect who_may_change(no_tokens, state => state.resellers.remove("south")) == ["operator"]
  expect who_may_change(no_tokens, state => remove_a_test(edit state)) == ["operator", "north"]

  add_empty_domain(edit no_tokens, "south")
  expect who_may_change(no_tokens, state => state.resellers.remove("south")).is_empty()
}

// ## How much an account may add

test "nobody can add more domains than their reseller has addresses, but those it has may stay" {
  var before = starting_state()
  set_budget(edit before, "south", granted: 0, used: 0)
  expect who_may_change(before, state => add_empty_domain(edit state, "south")).is_empty()

  add_empty_domain(edit before, "south")
  expect who_may_change(before, state => add_token(edit state, "new", :domain(domain("c.test"))))
    == ["operator", "south"]
  expect who_may_change(before, state => _ =
      state.domains.update(domain("c.test"), row => { row.is_suspended = true }))
    == ["operator", "south"]
}

test "nobody can give a domain a 21st token, but one that has more may lose them" {
  account = Account.domain(domain("a.test"))
  above: List<Text> = ["operator", "north"]
  var before = starting_state()
  for number in 2..=30 {
    allowed = who_may_change(before, state => add_token(edit state, "{number}", account))
    expect if number <= 20 { allowed == above } else { allowed.is_empty() }
    add_token(edit before, "{number}", account)
  }

  expect who_may_change(before, state => state.tokens.remove("a.test")) == above
}
