// Runs random changes by every kind of caller, on the server and on a slow model that's written
// from the spec. It compares each answer, the address that a refusal names, what each account has
// used, the previews and the senders.
import json
import random
import server/scenarios { Reply, TestClient, kill, start }
import ./scenes { allowance, holder_of, operator, with_server }

// Who makes a request. The resellers and the domains are also the accounts that have allowances.
table Party | above: Party? | path: Str {
  olga      | none          | ""
  north     | :olga         | "/resellers/north"
  south     | :olga         | "/resellers/south"
  ann       | :north        | "/domains/ann.test"
  bo        | :south        | "/domains/bo.test"
  cy        | :north        | "/domains/cy.test"
}

const resellers = [Party.north, :south]
const domains = [Party.ann, :bo, :cy]

fn Party.manages(self, account: Party?) -> Bool {
  account is some(it) and (it == self or @manages(it.above))
}

// These are in the order that the server sorts them in, which puts Bo between North's domains.
table Spot | domain: Party? | text: Str {
  ann1     | :ann           | "1@ann.test"
  ann2     | :ann           | "2@ann.test"
  ann3     | :ann           | "3@ann.test"
  ann4     | :ann           | "4@ann.test"
  bo1      | :bo            | "1@bo.test"
  bo2      | :bo            | "2@bo.test"
  bo3      | :bo            | "3@bo.test"
  cy1      | :cy            | "1@cy.test"
  cy2      | :cy            | "2@cy.test"
  cy3      | :cy            | "3@cy.test"
  far1     | none           | "1@far.test"
  far2     | none           | "2@far.test"
}

const hosted = Spot.all.filter(spot => spot.domain is not none)

data Amounts { storage_mb: Int, addresses: Int }

// Each of these is sent as whichever request suits what's at the address.
type Action =
  | mailbox(Spot, Int)
  | send(Spot, List<Spot>, keep_copy: Bool)
  | empty(Spot)
  | stop_forwarding(Spot)
  | remove(Spot)
  | grant(Party, Amounts)
  | suspend(Party, Bool)
  | limit(Int)

// Those who may take an action are this party and all above it.
fn Action.lowest_allowed(self) -> Party? {
  match self {
    :mailbox(spot, _) | :send(spot, _, _) | :empty(spot) | :stop_forwarding(spot) | :remove(spot) =>
      spot.domain
    :grant(account, _) | :suspend(account, _) => account.above
    :limit(_) => :olga
  }
}

data Model {
  granted: Map<Party, Amounts> = Map(),
  mailboxes: Map<Spot, Int> = Map(),
  sends_to: Map<Spot, List<Spot>> = Map(),
  keeps_nothing: Set<Spot> = Set(),
  suspensions: Set<(Party, Party)> = Set(),  // an account, and one who has suspended it
  limit: Int = 3,
}

fn Model.exists(self, spot: Spot) -> Bool { @mailboxes.has(spot) or @sends_to.has(spot) }

fn Model.is_emptied(self, spot: Spot) -> Bool { @sends_to.get(spot) is some([]) }

fn Model.used(self, account: Party) -> Amounts {
  own = Spot.all.filter(spot => spot.domain == account and @exists(spot))
  shares = own.map(spot => Amounts { storage_mb: @mailboxes.get(spot) else 0, addresses: 1 })
    + domains.filter(domain => domain.above == account).map(domain => @granted[domain])
  Amounts { storage_mb: shares.sum(it => it.storage_mb), addresses: shares.sum(it => it.addresses) }
}

// Where a message gets to in one or more hops.
fn Model.beyond(self, spot: Spot) -> Set<Spot> {
  var reached = Set.of(@sends_to.get(spot) else [])
  loop {
    known = reached.keys()
    for from in known { reached.extend(@sends_to.get(from) else []) }
    if reached.size == known.size { return reached }
  }
}

fn Model.visited(self, spot: Spot) -> List<Spot> {
  beyond = @beyond(spot)
  Spot.all.filter(other => other == spot or beyond.has(other))
}

data Refused { status: Int = 409, code: Text, address: Spot? = none }

fn Model.is_suspended(self, account: Party) -> Bool {
  Party.all.any(by => @suspensions.has((account, by)))
}

// Why a suspension stops the caller from taking this action, if one does.
fn Model.bar(self, caller: Party, action: Action) -> Refused? {
  if Party.all.any(account => account.manages(caller) and @is_suspended(account)) {
    return Refused { status: 403, code: "suspended" }
  }

  :suspend(account, false) = action else return none
  if caller is :olga or not caller.manages(account) { return none }
  if @suspensions.has((account, :olga)) { Refused { status: 403, code: "forbidden" } } else { none }
}

// Why the action that led to this model should have been refused, if it should.
fn Model.fault(self, caller: Party, action: Action) -> Refused? {
  if not caller.manages(action.lowest_allowed()) {
    is_in_sight = action is :limit(_)
      or (action is :grant(account, _) | :suspend(account, _) and account == caller)
    if is_in_sight { return Refused { status: 403, code: "forbidden" } }
    return Refused { status: 404, code: "not_found" }
  }

  for account, granted in @granted {
    used = @used(account)
    if used.storage_mb <= granted.storage_mb and used.addresses <= granted.addresses { continue }
    if action is :grant(lowered, _) and lowered == account {
      return Refused { code: "allowance_in_use" }
    }

    if used.storage_mb > granted.storage_mb { return Refused { code: "storage_exceeded" } }
    return Refused { code: "addresses_exceeded" }
  }

  if Spot.all.any(spot => @beyond(spot).has(spot)) {
    :send(spot, targets, _) = action else panic("only new targets can make a circle")
    address = targets.first_where(target => @visited(target).has(spot))
    return Refused { code: "circle", address }
  }

  over = Spot.all.filter(spot => @visited(spot).count(end => not @keeps_nothing.has(end)) > @limit)
  if over.is_empty() { return none }

  own = over.filter(spot => caller.manages(spot.domain))
  address = own.first_where(spot => not own.any(other => @beyond(spot).has(other)))
  Refused { code: "too_many_recipients", address }
}

fn Model.preview(self, caller: Party, spot: Spot) -> Text {
  own = @visited(spot).filter(stop => caller.manages(stop.domain))
  named = Spot.all.filter(target => own.any(stop => (@sends_to.get(stop) else []).has(target)))
  undeliverable = Spot.all.filter(it => {
    if @exists(it) { return own.has(it) and @is_emptied(it) }
    named.has(it) and caller.manages(it.domain)
  })

  json.object()
    .put("mailboxes", texts(own.filter(it => @mailboxes.has(it) and not @keeps_nothing.has(it))))
    .put("undeliverable", texts(undeliverable))
    .put("elsewhere", texts(named.filter(it => not caller.manages(it.domain))))
    .finish()
}

fn texts(spots: [Spot]) -> List<Str> { spots.map(spot => spot.text) }

fn Model.stop_sending(edit self, spot: Spot) {
  _ = @sends_to.swap_remove(spot)
  _ = @keeps_nothing.swap_remove(spot)
}

// Takes the action in the model, whatever that breaks, and sends it to the server. Returns none if
// no request suits.
fn Model.act(edit self, caller: Party, client: TestClient, action: Action) -> Reply? {
  match action {
    :mailbox(spot, size) => {
      (existed, was_mailbox) = (@exists(spot), @mailboxes.has(spot))
      if existed and not was_mailbox { return none }
      @mailboxes[spot] = size
      if existed { return scenes.set_storage(client, spot.text, size) }
      scenes.add_mailbox(client, spot.text, size)
    }
    :send(spot, targets, keep_copy) => {
      (existed, is_mailbox) = (@exists(spot), @mailboxes.has(spot))
      @stop_sending(spot)
      @sends_to[spot] = targets
      if not (is_mailbox and keep_copy) { @keeps_nothing.add(spot) }
      if is_mailbox {
        return scenes.forward(client, spot.text, texts(targets), keep_copy)
      }

      if existed { return scenes.set_targets(client, spot.text, texts(targets)) }
      scenes.add_alias(client, spot.text, texts(targets))
    }
    :empty(spot) => {
      if not @exists(spot) { return none }
      @act(caller, client, :send(spot, [], keep_copy: false))
    }
    :stop_forwarding(spot) => {
      if not @mailboxes.has(spot) { return none }
      @stop_sending(spot)
      scenes.stop_forwarding(client, spot.text)
    }
    :remove(spot) => {
      if not @exists(spot) { return none }
      @stop_sending(spot)
      _ = @mailboxes.swap_remove(spot)
      scenes.remove(client, spot.text)
    }
    :grant(account, amounts) => {
      @granted[account] = amounts
      client.put("{account.path}/allowance", allowance(amounts.storage_mb, amounts.addresses))
    }
    :suspend(account, suspended) => {
      if suspended {
        @suspensions.add((account, caller))
      } else {
        @suspensions.retain(it => it.0 != account)
      }

      scenes.suspend(client, account.path, suspended)
    }
    :limit(limit) => {
      @limit = limit
      client.put("/limits", json.object().put("max_recipients", limit).finish())
    }
  }
}

fn pick<T: Copy + Owned>(edit rng: random.Rng, choices: [T]) -> T {
  choices[rng.below(choices.size)]
}

fn random_action(edit rng: random.Rng) -> Action {
  (spot, number) = (pick(edit rng, hosted), 1 + rng.below(4))
  match rng.below(31) {
    0..=3 => :mailbox(spot, number)
    4..=15 => {
      var targets = List<Spot>()
      for _ in 0..=rng.below(3) { targets.push(pick(edit rng, Spot.all)) }
      :send(spot, targets, keep_copy: number > 2)
    }
    16 => :stop_forwarding(spot)
    17..=18 => :remove(spot)
    19..=21 =>
      :grant(pick(edit rng, domains), Amounts { storage_mb: rng.below(9), addresses: number + 1 })
    22 => :grant(pick(edit rng, resellers), Amounts {
      storage_mb: rng.below(20),
      addresses: 3 * number,
    })
    23..=24 => :empty(spot)
    25..=29 => :suspend(pick(edit rng, resellers[..] + domains), number == 1)
    else => :limit(number + 1)
  }
}

// Most callers may take the action, and half of those are the lowest who may, so see the least.
fn random_caller(edit rng: random.Rng, action: Action) -> Party {
  allowed = Party.all.filter(party => party.manages(action.lowest_allowed()))
  match rng.below(9) {
    0 => pick(edit rng, Party.all)
    1..=4 => pick(edit rng, allowed)
    else => allowed[allowed.size - 1]
  }
}

fn expect_refusal(reply: Reply, refused: Refused) {
  expect scenes.refusal(reply) == "{refused.status} {refused.code}"
  expect reply.body.count("@") == if refused.address is none { 0 } else { 1 }
  if refused.address is some(spot) { expect reply.text_at("address") == spot.text }
}

fn expect_same_view(model: Model, caller: Party, client: TestClient) {
  for spot in hosted {
    shown = client.get("{scenes.path_of("addresses", spot.text)}/preview")
    if model.exists(spot) and caller.manages(spot.domain) {
      expect shown.body == model.preview(caller, spot)
    } else {
      expect shown.status() == 404
    }
  }

  for account, granted in model.granted {
    (shown, used) = (client.get(account.path), model.used(account))
    if caller.manages(account) {
      expect shown.json_at("allowance") == allowance(granted.storage_mb, granted.addresses)
      expect shown.json_at("suspended") == "{model.is_suspended(account)}"
      expect shown.json_at("used") == allowance(used.storage_mb, used.addresses)
    } else {
      expect shown.status() == 404
    }
  }
}

fn expect_same_senders(model: Model, caller: Party, client: TestClient, spot: Spot) {
  shown = scenes.senders(client, spot.text)
  if not caller.manages(spot.domain) {
    expect scenes.refusal(shown) == "404 not_found"
  } else if caller is not :olga {
    expect scenes.refusal(shown) == "403 forbidden"
  } else {
    senders = Spot.all.filter(from => (model.sends_to.get(from) else []).has(spot))
    items = senders.map(from => json.object().put("address", from.text).finish())
    expect shown.json_at("items") == "[{items.join(",")}]"
  }
}

fn add_accounts() -> Model {
  var model = Model {}
  _ = scenes.set_limit(model.limit)
  for reseller in resellers {
    model.granted[reseller] = Amounts { storage_mb: 14, addresses: 8 }
    expect scenes.add_reseller(reseller.name, 14, 8).status() == 201
    for domain in domains.filter(it => it.above == reseller) {
      model.granted[domain] = Amounts { storage_mb: 6, addresses: 3 }
      expect scenes.add_domain(reseller.name, "{domain.name}.test", 6, 3).status() == 201
    }
  }

  model
}

// Starting a server is the slow part, so this has a few long runs and not many short ones.
test "the server agrees with the model" with scenarios {
  set_time_limit(5m)
  seed = each(1, 2, 3)
  with_server(() => {
    var model = add_accounts(), rng = random.new(seed), met = Set<(Text, Bool)>()
    clients =
      Party.all.map(it => if it is :olga { operator() } else { holder_of(it.path, it.name) })
    for _ in 0..1_200 {
      action = random_action(edit rng)
      caller = random_caller(edit rng, action)
      var proposed = copy model
      reply = proposed.act(caller, clients[Int(caller)], action) else continue
      bar = model.bar(caller, action)

      // Whatever aliases there are by now, nobody is stuck with sending their mail to someone.
      if action is :empty(spot) and caller.manages(spot.domain) and bar is none {
        expect reply.status() == 200
      }

      if (bar else proposed.fault(caller, action)) is some(refused) {
        expect_refusal(reply, refused)
        met.add((refused.code, refused.address is none))
      } else {
        expect 200 <= reply.status() <= 204
        model = proposed
      }

      if rng.below(40) == 0 {
        kill()
        start([])
      }

      viewer = pick(edit rng, Party.all)
      expect_same_view(model, viewer, clients[Int(viewer)])
      expect_same_senders(model, viewer, clients[Int(viewer)], pick(edit rng, Spot.all))
    }

    // The run met every code, and too many recipients both with an address and without.
    expect met.size == 9
  })
}
