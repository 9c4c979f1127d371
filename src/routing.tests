import graph
import random

fn address(local: Str, domain: Str) -> Address {
  Address.read("{local}@{domain}") else panic("a test's name is valid")
}

fn at(name: Str) -> Address { address(name, "x.test") }

fn alias(names: [Str]) -> Route {
  Route { targets: names.map(name => at(name)), keeps_copy: false }
}

fn limited_to(limit: RecipientLimit) -> Routes { Routes { max_recipients: limit } }

// These act for an operator, who may be told of any address.
fn Routes.change(edit self, address: Address, route: Route?) {
  @set(address, Entry { domain: address.domain, kind: :mailbox(0) }, route, _ => true)
}

fn Routes.change_limit(edit self, limit: RecipientLimit) { @set_max_recipients(limit, _ => true) }

test "a circle is refused, however long, and changes nothing" {
  var routes = Routes {}
  expect routes.change(at("a"), alias(["a"])) fails :circle(target) and target == at("a")

  routes.change(at("a"), alias(["b"]))
  routes.change(at("b"), Route { targets: [at("c")], keeps_copy: true })
  expect routes.change(at("c"), alias(["m", "a"])) fails :circle(back) and back == at("a")
  expect routes.get(at("c")) is none
}

test "a circle names the first target that leads back, however many ways there are" {
  var routes = Routes {}
  routes.change(at("far"), alias(["near", "side"]))
  routes.change(at("side"), alias(["near"]))
  routes.change(at("near"), alias(["a"]))
  expect routes.change(at("a"), alias(["m", "far", "near"])) fails :circle(back)
    and back == at("far")
}

test "an alias domain is refused for a circle that changes its name on the way" {
  var routes = Routes {}
  routes.change(address("p", "b.test"), Route {
    targets: [address("q", "a.test")],
    keeps_copy: false,
  })

  routes.change(address("q", "b.test"), Route {
    targets: [address("p", "a.test")],
    keeps_copy: false,
  })

  (a, b) = (address("p", "a.test").domain, address("p", "b.test").domain)
  expect routes.set_fallback(a, :domain(b), _ => true) fails :circle(none)

  routes.change(address("p", "a.test"), none)
  routes.set_fallback(a, :domain(b), _ => true)
  expect routes.set(address("p", "a.test"), none, none, _ => true) fails :circle(none)
}

test "a recipient that two paths reach counts once" {
  var routes = limited_to(2)
  routes.change(at("left"), alias(["m", "n"]))
  routes.change(at("right"), alias(["m", "n"]))
  routes.change(at("top"), alias(["left", "right", "m"]))
  expect routes.change(at("right"), alias(["m", "o"])) fails :too_many(over) and over == at("top")
}

test "a mailbox that keeps a copy counts itself" {
  var routes = limited_to(1)
  routes.change(at("m"), Route { targets: [at("n")], keeps_copy: false })
  expect routes.change(at("m"), Route { targets: [at("n")], keeps_copy: true }) fails :too_many(_)
}

test "taking a route away is refused if that adds one recipient too many" {
  var routes = limited_to(1)
  routes.change(at("m"), alias(["n"]))
  routes.change(at("top"), alias(["m", "n"]))
  expect routes.change(at("m"), none) fails :too_many(over) and over == at("top")
}

test "the limit can't go below what an address reaches" {
  var routes = Routes {}
  routes.change(at("a"), alias(["m", "n"]))
  routes.change(at("top"), alias(["a", "o"]))
  expect routes.change_limit(2) fails :too_many(over) and over == at("top")
  expect routes.max_recipients == 100
  routes.change_limit(3)
}

test "a ladder with 2^60 paths is checked at once" {
  var routes = limited_to(2)
  for rung in reverse 0..60 {
    for side in ["l", "r"] {
      routes.change(at("{side}{rung}"), alias(["l{rung + 1}", "r{rung + 1}"]))
    }
  }

  expect routes.change(at("l60"), alias(["m", "n"])) fails :too_many(_)
  expect routes.change(at("l60"), alias(["r0"])) fails :circle(_)
}

// ## Taking an address off lists

fn Routes.take_off_all(edit self, name: Str) {
  @take_off(at(name), @lists_naming(at(name)), _ => true)
}

test "a full list may lose the leaver as it gains the mailbox that forwarded to them" {
  var routes = limited_to(1)
  top = at(each("a", "z"))
  routes.change(at("m"), alias(["leaver"]))
  routes.change(top, alias(["m", "leaver"]))
  routes.take_off_all("leaver")
  expect routes.get(at("m")) is none and routes.get(top) == alias(["m"])
}

test "taking off is refused if the forwardings that end add too many recipients between them" {
  var routes = limited_to(2)
  for name in ["m", "n"] { routes.change(at(name), alias(["leaver"])) }
  routes.change(at("top"), alias(["m", "n", "o"]))
  expect routes.take_off_all("leaver") fails :too_many(over) and over == at("top")
  expect routes.lists_naming(at("leaver")).addresses == [at("m"), at("n")]
}

// ## A slow model of lists alone
//
// It has one domain with no fallback, and follows every path. Its steps are generated, so a failure
// shrinks to a few. It says whether a change is refused, and for which rule.

type Name = a | b | c | d | e | f
type Names = List<Name> where it.size <= 3
type SmallLimit = Int where 1 <= it <= 4
type Step = send(Name, Names, Bool) | clear(Name) | limit(SmallLimit)
type Verdict = accepted | circle | too_many

data ListModel { rules: Map<Name, (Names, Bool)> = Map(), limit: Int }

// Follows every path. Returns false if one is longer than there are names, so goes in a circle.
fn ListModel.deliver(self, name: Name, hops: Int, edit inboxes: Set<Name>) -> Bool {
  if hops > Name.all.size { return false }
  (targets, keeps_copy) = @rules.get(name) else {
    inboxes.add(name)
    return true
  }

  if keeps_copy { inboxes.add(name) }
  for target in targets {
    if not @deliver(target, hops + 1, edit inboxes) { return false }
  }

  true
}

fn ListModel.verdict(self) -> Verdict {
  var verdict = Verdict.accepted
  for name in Name.all {
    var inboxes = Set<Name>()
    if not @deliver(name, 0, edit inboxes) { return :circle }
    if inboxes.size > @limit { verdict = :too_many }
  }

  verdict
}

fn ListModel.after(take self, step: Step) -> ListModel {
  match step {
    :send(name, targets, keeps_copy) => @rules[name] = (targets, keeps_copy)
    :clear(name) => _ = @rules.swap_remove(name)
    :limit(limit) => @limit = limit
  }

  self
}

fn take_step(edit routes: Routes, step: Step) -> Verdict {
  match step {
    :send(name, names, keeps_copy) => {
      routes.change(at(name.name), Route { targets: names.map(each => at(each.name)), keeps_copy })
    }
    :clear(name) => routes.change(at(name.name), none)
    :limit(limit) => routes.change_limit(limit)
  } catch refusal {
    return if refusal is :circle(_) { :circle } else { :too_many }
  }

  :accepted
}

test "a change is refused exactly when the model finds fault" (
  limit: SmallLimit,
  steps: List<Step>,
) {
  var routes = limited_to(limit), model = ListModel { limit }
  for step in steps {
    proposed = model.after(step)
    expect take_step(edit routes, step) == proposed.verdict()
    if proposed.verdict() is :accepted { model = proposed }
  }
}

// ## A slow model of lists and fallbacks
//
// It has three domains, and follows each name by itself, with no notion of a domain's rest. It also
// takes addresses off lists, and says which address a refusal names.

// No step uses the last name, so it's one that nothing has or names.
const domains: List<Text> = ["a.test", "b.test", "c.test"]
const locals: List<Text> = ["p", "q", "r", "unused"]

data FallbackModel {
  existing: Map<Address, Route?> = Map(),
  fallbacks: Map<DomainName, Fallback> = Map(),
  limit: Int,
}

fn FallbackModel.next(self, from: Address) -> List<Address> {
  if @existing.get(from) is some(route) { return route?.targets else [] }
  match @fallbacks.get(from.domain) else return [] {
    :domain(domain) => [Address { domain, local: from.local }]
    :targets(targets) => targets
  }
}

fn FallbackModel.is_recipient(self, name: Address) -> Bool {
  route = @existing.get(name) else return not @fallbacks.has(name.domain)
  route?.keeps_copy else true
}

fn FallbackModel.beyond(self, from: Address) -> Set<Address> {
  graph.reachable(@next(from), name => @next(name))
}

fn FallbackModel.refusal(self, sent: [Address], may_name: fn(Address) -> Bool) -> Refusal? {
  names = domains.flat_map(domain => locals.map(local => address(local, domain)))
  if names.any(name => @beyond(name).has(name)) {
    return :circle(sent.first_where(it => @beyond(it).any(below => @beyond(below).has(below))))
  }

  over = names.filter(name => {
    names.count(end => (end == name or @beyond(name).has(end)) and @is_recipient(end)) > @limit
  })

  if over.is_empty() { return none }
  own = over.filter(name => @existing.has(name) and may_name(name))
  :too_many(own.first_where(name => not own.any(other => @beyond(name).has(other))))
}

// Every address here is a mailbox.
fn FallbackModel.take_off(edit self, leaver: Address, is_own: fn(Address) -> Bool) {
  for name in @existing.keys().filter(it => is_own(it) and @next(it).has(leaver)) {
    (targets, keeps_copy) = (@next(name).filter(it => it != leaver), @is_recipient(name))
    @existing[name] = if targets.is_empty() { none } else { Route { targets, keeps_copy } }
  }

  for domain in @fallbacks.keys().filter(it => is_own(Address { ..leaver, domain: it })) {
    :targets(targets) = @fallbacks[domain] else continue
    @fallbacks[domain] = :targets(targets.filter(it => it != leaver))
  }
}

fn any_address(edit rng: random.Rng) -> Address {
  address(locals[rng.below(locals.size - 1)], domains[rng.below(domains.size)])
}

type Change =
  | set_mailbox(Address, Route?)
  | remove(Address)
  | set_fallback(DomainName, Fallback?)
  | take_off(Address)
  | set_limit(SmallLimit)

// The ranges only say how often each kind is drawn.
fn any_change(edit rng: random.Rng) -> Change {
  var targets = List<Address>()
  for _ in 0..rng.below(4) { targets.push_unique(any_address(edit rng)) }
  name = any_address(edit rng)
  match rng.below(13) {
    0 => :set_mailbox(name, none)
    1 => :set_mailbox(name, Route { targets, keeps_copy: true })
    2..=3 => :set_mailbox(name, Route { targets, keeps_copy: false })
    4..=6 => :remove(name)
    7 => :set_fallback(name.domain, Fallback.targets(targets))
    8..=9 => :set_fallback(name.domain, Fallback.domain(any_address(edit rng).domain))
    10 => :set_fallback(name.domain, none)
    11 => :take_off(name)
    else => :set_limit(1 + rng.below(4))
  }
}

fn Change.targets_sent(self) -> List<Address> {
  match self {
    :set_mailbox(_, some(route)) => route.targets
    :set_fallback(_, some(:targets(targets))) => targets
    else => []
  }
}

// Makes the change, whatever that breaks.
fn FallbackModel.after(take self, change: Change, is_own: fn(Address) -> Bool) -> FallbackModel {
  match change {
    :set_mailbox(name, route) => @existing[name] = route
    :remove(name) => _ = @existing.swap_remove(name)
    :set_fallback(domain, some(fallback)) => @fallbacks[domain] = fallback
    :set_fallback(domain, none) => _ = @fallbacks.swap_remove(domain)
    :take_off(leaver) => @take_off(leaver, is_own)
    :set_limit(limit) => @limit = limit
  }

  self
}

// Both ways of finding the caller's lists have to agree.
fn own_lists_naming(routes: Routes, leaver: Address, is_own: fn(Address) -> Bool) -> Lists {
  lists = routes.lists_naming(leaver)
  own = Lists {
    addresses: lists.addresses.filter(it => is_own(it)),
    catch_alls: lists.catch_alls.filter(domain => is_own(Address { ..leaver, domain })),
  }

  own_domains = domains.map(it => address("p", it)).filter(is_own).map(it => it.domain)
  expect routes.lists_in(own_domains, leaver) == own
  own
}

fn try_change(edit routes: Routes, change: Change, is_own: fn(Address) -> Bool) -> Refusal? {
  match change {
    :set_mailbox(name, route) =>
      routes.set(name, Entry { domain: name.domain, kind: :mailbox(0) }, route, is_own)
    :remove(name) => routes.set(name, none, none, is_own)
    :set_fallback(domain, fallback) => routes.set_fallback(domain, fallback, is_own)
    :take_off(leaver) => routes.take_off(leaver, own_lists_naming(routes, leaver, is_own), is_own)
    :set_limit(limit) => routes.set_max_recipients(limit, is_own)
  } catch refusal {
    return refusal
  }

  none
}

test "with fallbacks, each refusal is the one that the model gives" {
  var rng = random.new(each(0..20)), routes = limited_to(3), model = FallbackModel { limit: 3 }
  for _ in 0..1_000 {
    hidden = any_address(edit rng).domain
    change = any_change(edit rng)
    proposed = model.after(change, it => it.domain != hidden)
    refusal = try_change(edit routes, change, it => it.domain != hidden)
    expect refusal == proposed.refusal(change.targets_sent(), it => it.domain != hidden)
    if refusal is none { model = proposed }
  }
}
