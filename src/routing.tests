import graph
import random

fn at(name: Str) -> Address {
  Address.read("{name}@x.test") else panic("a test's name is valid")
}

fn alias(names: [Str]) -> Route {
  Route { targets: names.map(name => at(name)), keeps_copy: false }
}

fn limited_to(limit: RecipientLimit) -> Routes { Routes { max_recipients: limit } }

// These act for an operator, who may be told of any address.
fn Routes.change(edit self, address: Address, route: Route?) {
  @set(address, Entry { domain: address.domain, kind: :mailbox(0) }, route, _ => true)
}

fn Routes.change_limit(edit self, limit: RecipientLimit) { @set_max_recipients(limit, _ => true) }

test "a circle is refused, however long, and changes nothing" {
  var routes = Routes {}
  expect routes.change(at("a"), alias(["a"])) fails :circle(target) and target == at("a")

  routes.change(at("a"), alias(["b"]))
  routes.change(at("b"), Route { targets: [at("c")], keeps_copy: true })
  expect routes.change(at("c"), alias(["m", "a"])) fails :circle(back) and back == at("a")
  expect routes.get(at("c")) is none
}

test "a circle names the first target that leads back, however many ways there are" {
  var routes = Routes {}
  routes.change(at("far"), alias(["near", "side"]))
  routes.change(at("side"), alias(["near"]))
  routes.change(at("near"), alias(["a"]))
  expect routes.change(at("a"), alias(["m", "far", "near"])) fails :circle(back)
    and back == at("far")
}

test "a recipient that two paths reach counts once" {
  var routes = limited_to(2)
  routes.change(at("left"), alias(["m", "n"]))
  routes.change(at("right"), alias(["m", "n"]))
  routes.change(at("top"), alias(["left", "right", "m"]))
  expect routes.change(at("right"), alias(["m", "o"])) fails :too_many(over) and over == at("top")
}

test "a mailbox that keeps a copy counts itself" {
  var routes = limited_to(1)
  routes.change(at("m"), Route { targets: [at("n")], keeps_copy: false })
  expect routes.change(at("m"), Route { targets: [at("n")], keeps_copy: true }) fails :too_many(_)
}

test "taking a route away is refused if that adds one recipient too many" {
  var routes = limited_to(1)
  routes.change(at("m"), alias(["n"]))
  routes.change(at("top"), alias(["m", "n"]))
  expect routes.change(at("m"), none) fails :too_many(over) and over == at("top")
}

test "the limit can't go below what an address reaches" {
  var routes = Routes {}
  routes.change(at("a"), alias(["m", "n"]))
  routes.change(at("top"), alias(["a", "o"]))
  expect routes.change_limit(2) fails :too_many(over) and over == at("top")
  expect routes.max_recipients == 100
  routes.change_limit(3)
}

test "a ladder with 2^60 paths is checked at once" {
  var routes = limited_to(2)
  for rung in reverse 0..60 {
    for side in ["l", "r"] {
      routes.change(at("{side}{rung}"), alias(["l{rung + 1}", "r{rung + 1}"]))
    }
  }

  expect routes.change(at("l60"), alias(["m", "n"])) fails :too_many(_)
  expect routes.change(at("l60"), alias(["r0"])) fails :circle(_)
}

// ## Taking an address off lists

fn Routes.take_off_all(edit self, name: Str) {
  @take_off(at(name), @lists_naming(at(name)), _ => true)
}

test "a full list may lose the leaver as it gains the mailbox that forwarded to them" {
  var routes = limited_to(1)
  top = at(each("a", "z"))
  routes.change(at("m"), alias(["leaver"]))
  routes.change(top, alias(["m", "leaver"]))
  routes.take_off_all("leaver")
  expect routes.get(at("m")) is none and routes.get(top) == alias(["m"])
}

test "taking off is refused if the forwardings that end add too many recipients between them" {
  var routes = limited_to(2)
  for name in ["m", "n"] { routes.change(at(name), alias(["leaver"])) }
  routes.change(at("top"), alias(["m", "n", "o"]))
  expect routes.take_off_all("leaver") fails :too_many(over) and over == at("top")
  expect routes.lists_naming(at("leaver")).addresses == [at("m"), at("n")]
}

// ## A slow model, written from the spec

type Name = a | b | c | d | e | f
type Names = List<Name> where it.size <= 3
type SmallLimit = Int where 1 <= it <= 4
type Step = send(Name, Names, Bool) | clear(Name) | limit(SmallLimit)
type Verdict = accepted | circle | too_many

data Model { rules: Map<Name, (Names, Bool)> = Map(), limit: Int }

// Follows every path. Returns false if one is longer than there are names, so goes in a circle.
fn Model.deliver(self, name: Name, hops: Int, edit inboxes: Set<Name>) -> Bool {
  if hops > Name.all.size { return false }
  (targets, keeps_copy) = @rules.get(name) else {
    inboxes.add(name)
    return true
  }

  if keeps_copy { inboxes.add(name) }
  for target in targets {
    if not @deliver(target, hops + 1, edit inboxes) { return false }
  }

  true
}

fn Model.verdict(self) -> Verdict {
  var verdict = Verdict.accepted
  for name in Name.all {
    var inboxes = Set<Name>()
    if not @deliver(name, 0, edit inboxes) { return :circle }
    if inboxes.size > @limit { verdict = :too_many }
  }

  verdict
}

fn Model.after(take self, step: Step) -> Model {
  match step {
    :send(name, targets, keeps_copy) => @rules[name] = (targets, keeps_copy)
    :clear(name) => _ = @rules.swap_remove(name)
    :limit(limit) => @limit = limit
  }

  self
}

fn take_step(edit routes: Routes, step: Step) -> Verdict {
  match step {
    :send(name, names, keeps_copy) => {
      routes.change(at(name.name), Route { targets: names.map(each => at(each.name)), keeps_copy })
    }
    :clear(name) => routes.change(at(name.name), none)
    :limit(limit) => routes.change_limit(limit)
  } catch refusal {
    return if refusal is :circle(_) { :circle } else { :too_many }
  }

  :accepted
}

test "a change is refused exactly when the model finds fault" (
  limit: SmallLimit,
  steps: List<Step>,
) {
  var routes = limited_to(limit), model = Model { limit }
  for step in steps {
    proposed = model.after(step)
    expect take_step(edit routes, step) == proposed.verdict()
    if proposed.verdict() is :accepted { model = proposed }
  }
}

// ## Fallbacks, against a slow model that follows each name by the ticket's words

// No step uses the last name, so it's one that nothing has or names.
const domains: List<Text> = ["a.test", "b.test", "c.test"]
const locals: List<Text> = ["p", "q", "r", "unused"]

fn address(local: Str, domain: Str) -> Address {
  Address.read("{local}@{domain}") else panic("a test's name is valid")
}

data World {
  existing: Map<Address, Route?> = Map(),
  fallbacks: Map<DomainName, Fallback> = Map(),
  limit: Int,
}

fn World.next(self, from: Address) -> List<Address> {
  if @existing.get(from) is some(route) { return route?.targets else [] }
  match @fallbacks.get(from.domain) else return [] {
    :domain(domain) => [Address { domain, local: from.local }]
    :targets(targets) => targets
  }
}

fn World.is_recipient(self, name: Address) -> Bool {
  route = @existing.get(name) else return not @fallbacks.has(name.domain)
  route?.keeps_copy else true
}

fn World.beyond(self, from: Address) -> Set<Address> {
  graph.reachable(@next(from), name => @next(name))
}

fn World.refusal(self, sent: [Address], may_name: fn(Address) -> Bool) -> Refusal? {
  names = domains.flat_map(domain => locals.map(local => address(local, domain)))
  if names.any(name => @beyond(name).has(name)) {
    return :circle(sent.first_where(it => @beyond(it).any(below => @beyond(below).has(below))))
  }

  over = names.filter(name => {
    names.count(end => (end == name or @beyond(name).has(end)) and @is_recipient(end)) > @limit
  })

  if over.is_empty() { return none }
  own = over.filter(name => @existing.has(name) and may_name(name))
  :too_many(own.first_where(name => not own.any(other => @beyond(name).has(other))))
}

// Every address here is a mailbox.
fn World.take_off(edit self, leaver: Address, is_own: fn(Address) -> Bool) {
  for name in @existing.keys().filter(it => is_own(it) and @next(it).has(leaver)) {
    (targets, keeps_copy) = (@next(name).filter(it => it != leaver), @is_recipient(name))
    @existing[name] = if targets.is_empty() { none } else { Route { targets, keeps_copy } }
  }

  for domain in @fallbacks.keys().filter(it => is_own(Address { ..leaver, domain: it })) {
    :targets(targets) = @fallbacks[domain] else continue
    @fallbacks[domain] = :targets(targets.filter(it => it != leaver))
  }
}

fn any_address(edit rng: random.Rng) -> Address {
  address(locals[rng.below(locals.size - 1)], domains[rng.below(domains.size)])
}

// Makes one change in both, whatever that breaks in the world. Returns the targets that it sends,
// and the table's refusal.
fn change_both(
  edit rng: random.Rng,
  edit world: World,
  edit routes: Routes,
  may_name: fn(Address) -> Bool,
) -> (List<Address>, Refusal?) {
  var targets = List<Address>(), sent = List<Address>()
  for _ in 0..rng.below(4) { targets.push_unique(any_address(edit rng)) }
  name = any_address(edit rng)
  (entry, kind) = (Entry { domain: name.domain, kind: :mailbox(0) }, rng.below(13))
  match kind {
    0..=3 => {
      route: Route? = if kind == 0 { none } else { Route { targets, keeps_copy: kind == 1 } }
      sent = route?.targets else []
      world.existing[name] = route
      routes.set(name, entry, route, may_name)
    }
    4..=6 => {
      _ = world.existing.swap_remove(name)
      routes.set(name, none, none, may_name)
    }
    7..=9 => {
      fallback = if kind == 7 {
        Fallback.targets(targets)
      } else {
        :domain(any_address(edit rng).domain)
      }

      if kind == 7 { sent = targets }
      world.fallbacks[name.domain] = fallback
      routes.set_fallback(name.domain, fallback, may_name)
    }
    10 => {
      _ = world.fallbacks.swap_remove(name.domain)
      routes.set_fallback(name.domain, none, may_name)
    }
    11 => {
      world.take_off(name, may_name)
      lists = routes.lists_naming(name)
      own = Lists {
        addresses: lists.addresses.filter(it => may_name(it)),
        catch_alls: lists.catch_alls.filter(domain => may_name(Address { ..name, domain })),
      }

      own_domains = domains.map(it => address("p", it)).filter(may_name).map(it => it.domain)
      expect routes.lists_in(own_domains, name) == own
      routes.take_off(name, own, may_name)
    }
    else => {
      world.limit = 1 + rng.below(4)
      routes.set_max_recipients(world.limit, may_name)
    }
  } catch refusal {
    return (sent, refusal)
  }

  (sent, none)
}

test "with fallbacks, each refusal is the one that the model gives" {
  var rng = random.new(each(0..20)), routes = limited_to(3), world = World { limit: 3 }
  for _ in 0..1_000 {
    var proposed = copy world
    hidden = any_address(edit rng).domain
    (sent, refusal) = change_both(edit rng, edit proposed, edit routes, it => it.domain != hidden)
    expect refusal == proposed.refusal(sent, it => it.domain != hidden)
    if refusal is none { world = proposed }
  }
}

test "an alias domain is refused for a circle that changes its name on the way" {
  var routes = Routes {}
  routes.change(address("p", "b.test"), Route {
    targets: [address("q", "a.test")],
    keeps_copy: false,
  })

  routes.change(address("q", "b.test"), Route {
    targets: [address("p", "a.test")],
    keeps_copy: false,
  })

  (a, b) = (address("p", "a.test").domain, address("p", "b.test").domain)
  expect routes.set_fallback(a, :domain(b), _ => true) fails :circle(none)

  routes.change(address("p", "a.test"), none)
  routes.set_fallback(a, :domain(b), _ => true)
  expect routes.set(address("p", "a.test"), none, none, _ => true) fails :circle(none)
}
