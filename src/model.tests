// Runs random changes on the server and on a slow model that's written from the spec, and
// compares each answer and each administrator's previews.
import json
import random
import server/scenarios { Reply, TestClient, kill, start }
import ./scenes { allowance, new_customer, operator, with_server }

table Spot | owner: Int | text: Str {
  ann1     | 0          | "1@ann.test"
  ann2     | 0          | "2@ann.test"
  ann3     | 0          | "3@ann.test"
  bo1      | 1          | "1@bo.test"
  bo2      | 1          | "2@bo.test"
  far      | 2          | "1@far.test"
}

const hosted = [Spot.ann1, :ann2, :ann3, :bo1, :bo2]

// Each of these is sent as whichever request suits what's at the address.
type Action =
  | mailbox(Spot, Int)
  | send(Spot, List<Spot>, keep_copy: Bool)
  | stop_forwarding(Spot)
  | remove(Spot)
  | limit(Int)
  | crash

const storage_mb = 6
const addresses = 2

data Model {
  mailboxes: Map<Spot, Int> = Map(),
  sends_to: Map<Spot, List<Spot>> = Map(),
  keeps_nothing: Set<Spot> = Set(),
  limit: Int = 3,
}

fn Model.exists(self, spot: Spot) -> Bool { @mailboxes.has(spot) or @sends_to.has(spot) }

// Where a message gets to in one or more hops.
fn Model.beyond(self, spot: Spot) -> Set<Spot> {
  var reached = Set.of(@sends_to.get(spot) else [])
  for _ in Spot.all {
    for from in reached.keys() { reached.extend(@sends_to.get(from) else []) }
  }

  reached
}

fn Model.visited(self, spot: Spot) -> List<Spot> {
  Spot.all.filter(other => other == spot or @beyond(spot).has(other))
}

// The code of the first rule that this breaks.
fn Model.fault(self) -> Str? {
  for owner in 0..2 {
    own = Spot.all.filter(spot => spot.owner == owner)
    if own.sum(spot => @mailboxes.get(spot) else 0) > storage_mb { return "storage_exceeded" }
    if own.count(spot => @exists(spot)) > addresses { return "addresses_exceeded" }
  }

  if Spot.all.any(spot => @beyond(spot).has(spot)) { return "circle" }
  for spot in Spot.all {
    recipients = @visited(spot).count(end => not @keeps_nothing.has(end))
    if recipients > @limit { return "too_many_recipients" }
  }

  none
}

fn Model.preview(self, spot: Spot) -> Text {
  own = @visited(spot).filter(stop => stop.owner == spot.owner)
  named = Spot.all.filter(target => own.any(stop => (@sends_to.get(stop) else []).has(target)))
  json.object()
    .put("mailboxes", texts(own.filter(it => @mailboxes.has(it) and not @keeps_nothing.has(it))))
    .put("undeliverable", texts(named.filter(it => it.owner == spot.owner and not @exists(it))))
    .put("elsewhere", texts(named.filter(it => it.owner != spot.owner)))
    .finish()
}

fn texts(spots: [Spot]) -> List<Str> { spots.map(spot => spot.text) }

fn Model.stop_sending(edit self, spot: Spot) {
  _ = @sends_to.swap_remove(spot)
  _ = @keeps_nothing.swap_remove(spot)
}

// Takes the action in the model, whatever that breaks, and sends it to the server. Returns none if
// no request suits.
fn Model.act(edit self, admins: [TestClient], action: Action) -> Reply? {
  match action {
    :mailbox(spot, size) => {
      (existed, was_mailbox) = (@exists(spot), @mailboxes.has(spot))
      if existed and not was_mailbox { return none }
      @mailboxes[spot] = size
      if existed {
        return scenes.set_storage(admins[spot.owner], spot.text, size)
      }

      scenes.add_mailbox(admins[spot.owner], spot.text, size)
    }
    :send(spot, targets, keep_copy) => {
      (admin, existed, is_mailbox) = (admins[spot.owner], @exists(spot), @mailboxes.has(spot))
      @stop_sending(spot)
      @sends_to[spot] = targets
      if not (is_mailbox and keep_copy) { @keeps_nothing.add(spot) }
      if is_mailbox {
        return scenes.forward(admin, spot.text, texts(targets), keep_copy)
      }

      if existed { return scenes.set_targets(admin, spot.text, texts(targets)) }
      scenes.add_alias(admin, spot.text, texts(targets))
    }
    :stop_forwarding(spot) => {
      if not @mailboxes.has(spot) { return none }
      @stop_sending(spot)
      scenes.stop_forwarding(admins[spot.owner], spot.text)
    }
    :remove(spot) => {
      if not @exists(spot) { return none }
      @stop_sending(spot)
      _ = @mailboxes.swap_remove(spot)
      scenes.remove(admins[spot.owner], spot.text)
    }
    :limit(limit) => {
      @limit = limit
      scenes.set_limit(limit)
    }
    :crash => {
      kill()
      start([])
      none
    }
  }
}

fn pick<T: Copy + Owned>(edit rng: random.Rng, choices: [T]) -> T {
  choices[rng.below(choices.size)]
}

fn random_action(edit rng: random.Rng) -> Action {
  (spot, number) = (pick(edit rng, hosted), 1 + rng.below(4))
  match rng.below(20) {
    0..=3 => :mailbox(spot, number)
    4..=12 => {
      var targets = List<Spot>()
      for _ in 0..=rng.below(3) { targets.push(pick(edit rng, Spot.all)) }
      :send(spot, targets, keep_copy: number > 2)
    }
    13 => :stop_forwarding(spot)
    14..=16 => :remove(spot)
    17..=18 => :limit(number)
    else => :crash
  }
}

fn expect_same_previews(model: Model, admins: [TestClient]) {
  for spot in hosted {
    shown = admins[spot.owner].get("{scenes.path_of("addresses", spot.text)}/preview")
    if model.exists(spot) {
      expect shown.body == model.preview(spot)
    } else {
      expect shown.status() == 404
    }
  }
}

// Starting a server is the slow part, so this has a few long runs and not many short ones.
test "the server agrees with the model" with scenarios {
  set_time_limit(120s)
  seed = each(1, 2, 3)
  with_server(() => {
    var model = Model {}, rng = random.new(seed), faults = Set<Text>()
    admins = [new_customer("ann"), new_customer("bo")]
    _ = scenes.set_limit(model.limit)
    for name in ["ann", "bo"] {
      _ = operator().put("/domains/{name}.test/allowance", allowance(storage_mb, addresses))
    }

    for _ in 0..400 {
      var proposed = copy model
      reply = proposed.act(admins, random_action(edit rng)) else continue
      if proposed.fault() is some(code) {
        expect scenes.refusal(reply) == "409 {code}"
        faults.add(code)
      } else {
        expect 200 <= reply.status() <= 204
        model = proposed
        expect_same_previews(model, admins)
      }
    }

    expect faults.size == 4  // The run met every kind of refusal.
  })
}
