// Runs random changes by every kind of caller, on the server and on a slow model that's written
// from the spec. It compares each answer, the address that a refusal names, what each account has
// used, the lists, the previews, the senders and what the log says of suspensions.
import json { Json }
import random
import server/scenarios { Reply, TestClient, checkpoint, kill, start }
import ./scenes { allowance, holder_of, operator, with_server }

// Who makes a request. The resellers and the domains are also the accounts that have allowances.
table Party | above: Party? | path: Str {
  olga      | none          | ""
  north     | :olga         | "/resellers/north"
  south     | :olga         | "/resellers/south"
  ann       | :north        | "/domains/ann.test"
  bo        | :south        | "/domains/bo.test"
  cy        | :north        | "/domains/cy.test"
}

const resellers = [Party.north, :south]
const domains = [Party.ann, :bo, :cy]

fn Party.manages(self, account: Party?) -> Bool {
  account is some(it) and (it == self or @manages(it.above))
}

// These are in the order that the server sorts them in, which puts Bo between North's domains. No
// action adds or names one that isn't drawn, so only a fallback can send mail there.
table Spot | domain: Party? | text: Str    | is_drawn: Bool {
  ann1     | :ann           | "1@ann.test" | true
  ann2     | :ann           | "2@ann.test" | true
  ann3     | :ann           | "3@ann.test" | true
  ann4     | :ann           | "4@ann.test" | true
  ann5     | :ann           | "5@ann.test" | false
  bo1      | :bo            | "1@bo.test"  | true
  bo2      | :bo            | "2@bo.test"  | true
  bo3      | :bo            | "3@bo.test"  | true
  bo4      | :bo            | "4@bo.test"  | false
  bo5      | :bo            | "5@bo.test"  | false
  cy1      | :cy            | "1@cy.test"  | true
  cy2      | :cy            | "2@cy.test"  | true
  cy3      | :cy            | "3@cy.test"  | true
  cy4      | :cy            | "4@cy.test"  | false
  cy5      | :cy            | "5@cy.test"  | false
  far1     | none           | "1@far.test" | true
  far2     | none           | "2@far.test" | true
  far3     | none           | "3@far.test" | false
  far4     | none           | "4@far.test" | false
  far5     | none           | "5@far.test" | false
}

const drawn = Spot.all.filter(spot => spot.is_drawn)
const hosted = drawn.filter(spot => spot.domain is not none)

// None is the domain that isn't hosted here.
fn name_of(domain: Party?) -> Text { "{domain?.name else "far"}.test" }

fn Spot.same_name_at(self, domain: Party?) -> Spot {
  Spot.all.first_where(it => it.domain == domain and it.text[0] == @text[0])
    else panic("every domain has each name")
}

type Fallback = alias_of(Party?) | catch_all(List<Spot>)

fn Fallback.json(self) -> Text {
  match self {
    :alias_of(domain) => json.object().put("domain", name_of(domain)).finish()
    :catch_all(targets) => json.object().put("targets", texts(targets)).finish()
  }
}

data Amounts { storage_mb: Int, addresses: Int }

// Each of these is sent as whichever request suits what's at the address.
type Action =
  | mailbox(Spot, Int)
  | send(Spot, List<Spot>, keep_copy: Bool)
  | empty(Spot)
  | stop_forwarding(Spot)
  | remove(Spot)
  | take_off(Spot)
  | fall_back(Party, Fallback?)
  | grant(Party, Amounts)
  | suspend(Party, Bool)
  | limit(Int)

// Those who may take an action are this party and all above it.
fn Action.lowest_allowed(self) -> Party? {
  match self {
    :mailbox(spot, _) | :send(spot, _, _) | :empty(spot) | :stop_forwarding(spot) | :remove(spot) =>
      spot.domain
    :take_off(spot) => spot.domain
    :fall_back(domain, _) => domain
    :grant(account, _) | :suspend(account, _) => account.above
    :limit(_) => :olga
  }
}

data Model {
  granted: Map<Party, Amounts> = Map(),
  mailboxes: Map<Spot, Int> = Map(),
  sends_to: Map<Spot, List<Spot>> = Map(),
  keeps_nothing: Set<Spot> = Set(),
  fallbacks: Map<Party, Fallback> = Map(),
  suspensions: Set<(Party, Party)> = Set(),  // an account, and one who has suspended it
  limit: Int = 3,
}

fn Model.exists(self, spot: Spot) -> Bool { @mailboxes.has(spot) or @sends_to.has(spot) }

fn Model.is_emptied(self, spot: Spot) -> Bool { @sends_to.get(spot) is some([]) }

// The fallback that routes this name, if one does.
fn Model.fallback_for(self, spot: Spot) -> Fallback? {
  if @exists(spot) { none } else { @fallbacks.get(try spot.domain) }
}

fn Model.next(self, spot: Spot) -> List<Spot> {
  match @fallback_for(spot) {
    none => @sends_to.get(spot) else []
    some(:alias_of(domain)) => [spot.same_name_at(domain)]
    some(:catch_all(targets)) => targets
  }
}

fn Model.is_recipient(self, spot: Spot) -> Bool {
  not @keeps_nothing.has(spot) and @fallback_for(spot) is none
}

fn Model.used(self, account: Party) -> Amounts {
  own = Spot.all.filter(spot => spot.domain == account and @exists(spot))
  shares = own.map(spot => Amounts { storage_mb: @mailboxes.get(spot) else 0, addresses: 1 })
    + domains.filter(domain => domain.above == account).map(domain => @granted[domain])
  Amounts {
    storage_mb: shares.sum(it => it.storage_mb),
    addresses: shares.sum(it => it.addresses) + if @fallbacks.has(account) { 1 } else { 0 },
  }
}

// Where a message gets to in one or more hops.
fn Model.beyond(self, spot: Spot) -> Set<Spot> {
  var reached = Set.of(@next(spot))
  loop {
    known = reached.keys()
    for from in known { reached.extend(@next(from)) }
    if reached.size == known.size { return reached }
  }
}

fn Model.visited(self, spot: Spot) -> List<Spot> {
  beyond = @beyond(spot)
  Spot.all.filter(other => other == spot or beyond.has(other))
}

data Refused { status: Int = 409, code: Text, address: Spot? = none }

fn Model.is_suspended(self, account: Party) -> Bool {
  Party.all.any(by => @suspensions.has((account, by)))
}

// Why a suspension stops the caller from taking this action, if one does.
fn Model.bar(self, caller: Party, action: Action) -> Refused? {
  if Party.all.any(account => account.manages(caller) and @is_suspended(account)) {
    return Refused { status: 403, code: "suspended" }
  }

  :suspend(account, false) = action else return none
  if caller is :olga or not caller.manages(account) { return none }
  if @suspensions.has((account, :olga)) { Refused { status: 403, code: "forbidden" } } else { none }
}

// Why the action that led to this model should have been refused, if it should.
fn Model.fault(self, caller: Party, action: Action) -> Refused? {
  if not caller.manages(action.lowest_allowed()) {
    is_in_sight = action is :limit(_)
      or (action is :grant(account, _) | :suspend(account, _) and account == caller)
    if is_in_sight { return Refused { status: 403, code: "forbidden" } }
    return Refused { status: 404, code: "not_found" }
  }

  for account, granted in @granted {
    used = @used(account)
    if used.storage_mb <= granted.storage_mb and used.addresses <= granted.addresses { continue }
    if action is :grant(lowered, _) and lowered == account {
      return Refused { code: "allowance_in_use" }
    }

    if used.storage_mb > granted.storage_mb { return Refused { code: "storage_exceeded" } }
    return Refused { code: "addresses_exceeded" }
  }

  if Spot.all.any(spot => @beyond(spot).has(spot)) {
    address = match action {
      :send(spot, targets, _) => targets.first_where(target => @visited(target).has(spot))
      :fall_back(domain, some(:catch_all(targets))) => targets.first_where(target => {
        @visited(target).any(stop => stop.domain == domain and not @exists(stop))
      })
      else => none
    }

    return Refused { code: "circle", address }
  }

  over = Spot.all.filter(spot => @visited(spot).count(end => @is_recipient(end)) > @limit)
  if over.is_empty() { return none }

  own = over.filter(spot => caller.manages(spot.domain) and @exists(spot))
  address = own.first_where(spot => not own.any(other => @beyond(spot).has(other)))
  Refused { code: "too_many_recipients", address }
}

fn Model.preview(self, caller: Party, spot: Spot) -> Text {
  own = @visited(spot).filter(stop => caller.manages(stop.domain))
  var considered = Set.of([spot])
  for stop in own {
    if @fallback_for(stop) is not some(:alias_of(_)) { considered.extend(@next(stop)) }
  }

  for _ in domains {
    for name in considered.keys() {
      if caller.manages(name.domain) and @fallback_for(name) is some(:alias_of(_)) {
        considered.extend(@next(name))
      }
    }
  }

  named = Spot.all.filter(it => considered.has(it))
  undeliverable = Spot.all.filter(it => {
    if @exists(it) { return own.has(it) and @is_emptied(it) }
    named.has(it) and caller.manages(it.domain) and @next(it).is_empty()
  })

  json.object()
    .put("mailboxes", texts(own.filter(it => @mailboxes.has(it) and not @keeps_nothing.has(it))))
    .put("undeliverable", texts(undeliverable))
    .put("elsewhere", texts(named.filter(it => not caller.manages(it.domain))))
    .finish()
}

fn texts(spots: [Spot]) -> List<Str> { spots.map(spot => spot.text) }

fn Model.stop_sending(edit self, spot: Spot) {
  _ = @sends_to.swap_remove(spot)
  _ = @keeps_nothing.swap_remove(spot)
}

fn Model.take_off(edit self, caller: Party, leaver: Spot) {
  for spot in Spot.all.filter(it => caller.manages(it.domain)) {
    targets = @sends_to.get(spot) else continue
    if not targets.has(leaver) { continue }
    @sends_to[spot] = targets.filter(it => it != leaver)
    if @mailboxes.has(spot) and @is_emptied(spot) { @stop_sending(spot) }
  }

  for domain in domains.filter(it => caller.manages(it)) {
    some(:catch_all(targets)) = @fallbacks.get(domain) else continue
    @fallbacks[domain] = :catch_all(targets.filter(it => it != leaver))
  }
}

// Addresses and fallbacks, as a list of senders has them, or the reply to taking off.
data Lists { addresses: List<Spot>, fallbacks: List<Party> }

fn Lists.json(self) -> Text {
  names = @fallbacks.map(domain => name_of(domain))
  scenes.senders_json(texts(@addresses), names.map(name => name[..]))
}

fn Model.lists_changed_since(self, before: Model) -> Lists {
  Lists {
    addresses: Spot.all.filter(spot => @sends_to.get(spot) != before.sends_to.get(spot)),
    fallbacks: domains.filter(domain => @fallbacks.get(domain) != before.fallbacks.get(domain)),
  }
}

fn Model.senders(self, spot: Spot) -> Lists {
  Lists {
    addresses: Spot.all.filter(from => (@sends_to.get(from) else []).has(spot)),
    fallbacks: domains.filter(domain => match @fallbacks.get(domain) {
      none => false
      some(:alias_of(other)) => other == spot.domain and not @exists(spot.same_name_at(domain))
      some(:catch_all(targets)) => targets.has(spot)
    }),
  }
}

fn Model.fallback_senders(self, domain: Party?) -> Lists {
  lacked = Set.of(Spot.all.filter(spot => spot.domain == domain and not @exists(spot)))
  Lists {
    addresses: Spot.all.filter(from => lacked.has_any(Set.of(@sends_to.get(from) else []))),
    fallbacks: domains.filter(from => match @fallbacks.get(from) {
      none => false
      some(:alias_of(other)) => other == domain
      some(:catch_all(targets)) => lacked.has_any(Set.of(targets))
    }),
  }
}

// Takes the action in the model, whatever that breaks, and sends it to the server. Returns none if
// no request suits.
fn Model.act(edit self, caller: Party, client: TestClient, action: Action) -> Reply? {
  match action {
    :mailbox(spot, size) => {
      (existed, was_mailbox) = (@exists(spot), @mailboxes.has(spot))
      if existed and not was_mailbox { return none }
      @mailboxes[spot] = size
      if existed { return scenes.set_storage(client, spot.text, size) }
      scenes.add_mailbox(client, spot.text, size)
    }
    :send(spot, targets, keep_copy) => {
      (existed, is_mailbox) = (@exists(spot), @mailboxes.has(spot))
      @stop_sending(spot)
      @sends_to[spot] = targets
      if not (is_mailbox and keep_copy) { @keeps_nothing.add(spot) }
      if is_mailbox {
        return scenes.forward(client, spot.text, texts(targets), keep_copy)
      }

      if existed { return scenes.set_targets(client, spot.text, texts(targets)) }
      scenes.add_alias(client, spot.text, texts(targets))
    }
    :empty(spot) => {
      if not @exists(spot) { return none }
      @act(caller, client, :send(spot, [], keep_copy: false))
    }
    :stop_forwarding(spot) => {
      if not @mailboxes.has(spot) { return none }
      @stop_sending(spot)
      scenes.stop_forwarding(client, spot.text)
    }
    :remove(spot) => {
      if not @exists(spot) { return none }
      @stop_sending(spot)
      _ = @mailboxes.swap_remove(spot)
      scenes.remove(client, spot.text)
    }
    :take_off(spot) => {
      @take_off(caller, spot)
      scenes.take_off(client, spot.text)
    }
    :fall_back(domain, none) => {
      _ = @fallbacks.swap_remove(domain)
      client.delete("{domain.path}/fallback")
    }
    :fall_back(domain, some(fallback)) => {
      @fallbacks[domain] = fallback
      client.put("{domain.path}/fallback", fallback.json())
    }
    :grant(account, amounts) => {
      @granted[account] = amounts
      client.put("{account.path}/allowance", allowance(amounts.storage_mb, amounts.addresses))
    }
    :suspend(account, suspended) => {
      if suspended {
        @suspensions.add((account, caller))
      } else {
        @suspensions.retain(it => it.0 != account)
      }

      scenes.suspend(client, account.path, suspended)
    }
    :limit(limit) => {
      @limit = limit
      client.put("/limits", json.object().put("max_recipients", limit).finish())
    }
  }
}

fn pick<T: Copy + Owned>(edit rng: random.Rng, choices: [T]) -> T {
  choices[rng.below(choices.size)]
}

fn random_fallback(edit rng: random.Rng) -> Fallback? {
  match rng.below(5) {
    0 => none
    1..=2 => :alias_of(pick(edit rng, drawn).domain)
    else => {
      var targets = List<Spot>()
      for _ in 0..rng.below(4) { targets.push_unique(pick(edit rng, drawn)) }
      :catch_all(targets)
    }
  }
}

// Which actions a run draws, and for how many steps. A server with no fallback takes a shorter way
// through its checks, so some runs have none. Taking off thins out the lists, so most runs leave it
// out, and keep their lists nearer to the limit.
table Mix       | has_fallbacks: Bool | has_leavers: Bool | steps: Int {
  lists_only    | false               | false             | 1_200
  no_taking_off | true                | false             | 2_000
  everything    | true                | true              | 2_000
}

// Each has a mix, and a seed of its own.
const runs: List<(Mix, u64)> = [
  (:lists_only, 1),
  (:lists_only, 2),
  (:lists_only, 3),
  (:no_taking_off, 4),
  (:no_taking_off, 5),
  (:everything, 6),
  (:everything, 7),
]

fn random_action(edit rng: random.Rng, mix: Mix) -> Action {
  (spot, number) = (pick(edit rng, hosted), 1 + rng.below(4))
  if mix.has_leavers and rng.below(16) == 0 { return :take_off(spot) }
  match rng.below(if mix.has_fallbacks { 42 } else { 31 }) {
    0..=3 => :mailbox(spot, number)
    4..=15 => {
      var targets = List<Spot>()
      for _ in 0..=rng.below(3) { targets.push(pick(edit rng, drawn)) }
      :send(spot, targets, keep_copy: number > 2)
    }
    16 => :stop_forwarding(spot)
    17..=18 => :remove(spot)
    19..=21 =>
      :grant(pick(edit rng, domains), Amounts { storage_mb: rng.below(9), addresses: number + 1 })
    22 => :grant(pick(edit rng, resellers), Amounts {
      storage_mb: rng.below(20),
      addresses: 3 * number,
    })
    23..=24 => :empty(spot)
    25..=29 => :suspend(pick(edit rng, resellers[..] + domains), number == 1)
    30 => :limit(number + 1)
    // The rest are only drawn with fallbacks, which need missing names to route.
    31..=33 => :remove(spot)
    else => :fall_back(pick(edit rng, domains), random_fallback(edit rng))
  }
}

// Most callers may take the action, and half of those are the lowest who may, so see the least.
fn random_caller(edit rng: random.Rng, action: Action) -> Party {
  allowed = Party.all.filter(party => party.manages(action.lowest_allowed()))
  match rng.below(9) {
    0 => pick(edit rng, Party.all)
    1..=4 => pick(edit rng, allowed)
    else => allowed[allowed.size - 1]
  }
}

fn expect_refusal(reply: Reply, refused: Refused) {
  expect scenes.refusal(reply) == "{refused.status} {refused.code}"
  expect reply.body.count("@") == if refused.address is none { 0 } else { 1 }
  if refused.address is some(spot) { expect reply.text_at("address") == spot.text }
}

fn expect_same_view(model: Model, caller: Party, client: TestClient) {
  for spot in hosted {
    shown = client.get("{scenes.path_of("addresses", spot.text)}/preview")
    if (model.exists(spot) or model.fallback_for(spot) is not none)
        and caller.manages(spot.domain) {
      expect shown.body == model.preview(caller, spot)
    } else {
      expect shown.status() == 404
    }
  }

  for account, granted in model.granted {
    (shown, used) = (client.get(account.path), model.used(account))
    if caller.manages(account) {
      expect shown.json_at("allowance") == allowance(granted.storage_mb, granted.addresses)
      expect shown.json_at("suspended") == "{model.is_suspended(account)}"
      expect shown.json_at("used") == allowance(used.storage_mb, used.addresses)
      if model.fallbacks.get(account) is some(fallback) {
        expect shown.json_at("fallback") == fallback.json()
      } else {
        expect not shown.contains("fallback")
      }
    } else {
      expect shown.status() == 404
    }
  }
}

fn expect_same_lists(model: Model) {
  for spot in hosted.filter(it => model.exists(it)) {
    shown = operator().get(scenes.path_of("addresses", spot.text))
    listed = model.sends_to.get(spot) else {
      expect not shown.contains("forwarding")
      continue
    }

    targets = json.encode(texts(Set.of(listed).keys()))
    if model.mailboxes.has(spot) {
      expect shown.json_at("forwarding.targets") == targets
      expect shown.json_at("forwarding.keep_copy") == "{model.is_recipient(spot)}"
    } else {
      expect shown.json_at("targets") == targets
    }
  }
}

// Compares the senders of this address, and those of its domain's fallback.
fn expect_same_senders(model: Model, caller: Party, client: TestClient, spot: Spot) {
  for (shown, senders) in [
    (scenes.senders(client, spot.text), model.senders(spot)),
    (scenes.fallback_senders(client, name_of(spot.domain)), model.fallback_senders(spot.domain)),
  ] {
    if not caller.manages(spot.domain) {
      expect scenes.refusal(shown) == "404 not_found"
    } else if caller is not :olga {
      expect scenes.refusal(shown) == "403 forbidden"
    } else {
      expect shown.json_at("items") == senders.json()
    }
  }
}

type Sender = address(Text) | fallback(Text)
data Senders is Json { items: List<Sender> }

// All that an operator comes to by following senders up from this address.
fn trail_from(start: Spot) -> Set<Sender> {
  var found = Set.of([Sender.address(start.text)]), waiting = found.keys()
  while waiting.pop() is some(stop) {
    reply = match stop {
      :address(address) => scenes.senders(operator(), address)
      :fallback(domain) => scenes.fallback_senders(operator(), domain)
    }

    expect reply.status() == 200
    var senders = json.decode<Senders>(reply.body).items
    for sender in copy senders {
      // An alias domain passes on the same name.
      if stop is :address(address) and sender is :fallback(domain) {
        senders.push(:address("{address.cut('@').0}@{domain}"))
      }
    }

    for sender in senders {
      if found.add(copy sender) { waiting.push(sender) }
    }
  }

  found
}

// Whatever stands in the way of a change to an address, an operator can find it.
fn expect_whole_trail(model: Model, start: Spot) {
  trail = trail_from(start)
  for spot in hosted.filter(it => model.exists(it) and model.beyond(it).has(start)) {
    expect trail.has(:address(spot.text))
  }

  for domain, fallback in model.fallbacks {
    if fallback is :catch_all(targets) and targets.any(it => model.visited(it).has(start)) {
      expect trail.has(:fallback(name_of(domain)))
    }
  }
}

// The log names an operator by name, and anyone else by their token's id.
fn id_of(caller: Party) -> Text {
  if caller is :olga {
    "olga"
  } else {
    operator().get("{caller.path}/tokens").text_at("items.0.id")
  }
}

// The log has each suspension that's made or lifted, and nothing else that reads like one.
fn expect_right_log(log_lines: [Text], caller: Party, done: Action?) {
  lines = scenes.about_suspensions(log_lines)
  if done is some(:suspend(account, suspended)) {
    name = if domains.has(account) { name_of(account) } else { account.name }
    expect lines.size == 1 and scenes.records(lines[0], id_of(caller), name, suspended)
  } else {
    expect lines.is_empty()
  }
}

fn add_accounts() -> Model {
  var model = Model {}
  _ = scenes.set_limit(model.limit)
  for reseller in resellers {
    model.granted[reseller] = Amounts { storage_mb: 14, addresses: 8 }
    expect scenes.add_reseller(reseller.name, 14, 8).status() == 201
    for domain in domains.filter(it => it.above == reseller) {
      model.granted[domain] = Amounts { storage_mb: 6, addresses: 3 }
      expect scenes.add_domain(reseller.name, "{domain.name}.test", 6, 3).status() == 201
    }
  }

  model
}

// Starting a server is the slow part, so this has a few long runs and not many short ones.
test "the server agrees with the model" with scenarios {
  set_time_limit(5m)
  (mix, seed) = each(runs)
  with_server(() => {
    var model = add_accounts(), rng = random.new(seed), met = Set<(Text, Bool)>()
    clients =
      Party.all.map(it => if it is :olga { operator() } else { holder_of(it.path, it.name) })
    for step in 0..mix.steps {
      action = random_action(edit rng, mix)
      caller = random_caller(edit rng, action)
      var proposed = copy model
      since = checkpoint()
      reply = proposed.act(caller, clients[Int(caller)], action) else continue
      bar = model.bar(caller, action)

      // Whatever aliases there are by now, nobody is stuck with sending their mail to someone.
      is_emptying = action is :empty(_)
        or (action is :fall_back(domain, some(:catch_all([]))) and model.fallbacks.has(domain))
      if is_emptying and caller.manages(action.lowest_allowed()) and bar is none {
        expect reply.status() == 200
      }

      if (bar else proposed.fault(caller, action)) is some(refused) {
        expect_refusal(reply, refused)
        expect_right_log(since.log_lines(), caller, done: none)
        met.add((refused.code, refused.address is none))
      } else {
        expect 200 <= reply.status() <= 204
        expect_right_log(since.log_lines(), caller, done: action)
        if action is :take_off(_) {
          expect reply.json_at("removed_from") == proposed.lists_changed_since(model).json()
          expect_same_lists(proposed)
        }

        model = proposed
      }

      if rng.below(40) == 0 {
        kill()
        start([])
      }

      viewer = pick(edit rng, Party.all)
      expect_same_view(model, viewer, clients[Int(viewer)])
      spot = pick(edit rng, drawn)
      expect_same_senders(model, viewer, clients[Int(viewer)], spot)
      if step % 4 == 0 and spot.domain is not none { expect_whole_trail(model, spot) }
    }

    // The run met every code, and too many recipients both with an address and without. Only
    // fallbacks can make a circle that has none.
    expect met.size == if mix.has_fallbacks { 10 } else { 9 }
  })
}
