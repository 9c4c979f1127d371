// The routes by which a domain's administrator manages its addresses.
import error
import json { Json }
import server/http { Created, Request, Response, SignedIn }
import server/saved_state { Tx }
import server/verbs { Verbs }
import ./access
import ./allowance { Allowance, Amount, nothing_allowed }
import ./entries { Entry, Kind }
import ./names { Address, DomainName, LocalPart }
import ./paging { Listing, Paging, listing }
import ./refusals
import ./requests { Targets, checked_changes, long_lists }
import ./routing { Route, Routes }
import ./state { database, State }

// Only an address that exists can be emptied.
type FirstTargets = List<Address> where 1 <= it.size <= 10_000, "must have 1 to 10,000 addresses"

pub fn add_routes(edit router: http.Router<Text>) {
  router.read("GET /domains/:domain/addresses", list)
  router.read("GET /domains/:domain/addresses/:name", show)
  router.write("PUT /domains/:domain/mailboxes/:name/storage", set_storage)
  router.with(checked_changes, checked => {
    checked.write("POST /domains/:domain/mailboxes", add_mailbox)
    checked.write("DELETE /domains/:domain/addresses/:name", remove)
    checked.write("DELETE /domains/:domain/mailboxes/:name/forwarding", stop_forwarding)
    checked.with(long_lists, group => {
      group.write("PUT /domains/:domain/mailboxes/:name/forwarding", set_forwarding)
      group.write("POST /domains/:domain/aliases", add_alias)
      group.write("PUT /domains/:domain/aliases/:name/targets", set_targets)
    })
  })
}

data Forwarding is Json { targets: Targets, keep_copy: Bool }
  where not (targets.is_empty() and keep_copy), "needs targets to keep a copy"

data MailboxView { address: Address, storage_mb: Amount, forwarding: Forwarding? }
data AliasView { address: Address, targets: List<Address> }
type AddressView = mailbox(MailboxView) | alias(AliasView)
AddressView is Json { tag = :member("kind") }

fn view(state: State, address: Address, entry: Entry) -> AddressView {
  route = state.routes.get(address)
  match entry.kind {
    :mailbox(storage_mb) => {
      forwarding = route.map(it => Forwarding { targets: it.targets, keep_copy: it.keeps_copy })
      :mailbox(MailboxView { address, storage_mb, forwarding })
    }
    :alias =>
      :alias(AliasView { address, targets: route?.targets else panic("an alias has a route") })
  }
}

// The address that a write names, if the writer manages its domain.
fn address_to_change(state: State, tx: Tx, domain: DomainName, local: LocalPart) -> Address {
  _ = access.domain(state, access.writer(state, tx), domain)
  Address { domain, local }
}

// Changes how much of a domain's allowance one of its addresses holds.
fn reshare(edit state: State, name: DomainName, from: Allowance, to: Allowance) {
  var domain = state.domains.get(name) else panic("an address's domain exists")
  domain.budget = domain.budget.reshared(from, to)
  state.domains.put(name, domain)
}

fn mailbox_at(state: State, address: Address) -> Entry {
  entry = error.found(state.routes.addresses.get(address))
  if entry.kind is not :mailbox(_) { fail error.not_found() }
  entry
}

// A target that's listed twice is kept once.
fn route_to(targets: Targets, keeps_copy: Bool) -> Route {
  Route { targets: Set.of(targets).keys(), keeps_copy }
}

// Every change to a single address is saved here.
fn reroute(edit state: State, tx: Tx, address: Address, entry: Entry?, route: Route?) {
  // A refusal names only a target that the caller has just sent, or an address of their own.
  claim before refusals.explain(refusal) {
    match refusal {
      :circle(named) => routing.is_from(named, route?.targets)
      :too_many(some(named)) => access.is_theirs(
        old state,
        access.writer(old state, tx),
        named.domain,
      )
        and if named == address {
          entry is not none
        } else {
          (old state).routes.addresses.row(named) is not none
        }
      :too_many(none) => true
    }
  }

  // The change would have broken a rule, and the refusal names the address that it should.
  claim before refusals.explain(refusal) {
    if (old state).routes.has_no_circle() and (old state).routes.is_within_limit() {
      any changed: Routes {
        changed.is_edit_of((old state).routes, address)
          and changed.row(address) == route
          and changed.addresses.row(address) == entry
          and refusals.is_right(refusal, changed, old state, access.writer(old state, tx))
      }
    }
  }

  claim if fails failure { refusals.explain returned failure }

  audience = refusals.Audience(state, access.writer(state, tx))
  state.routes.set(address, entry, route, may_name: it => audience.may_see(it)) catch refusal {
    fail refusals.explain(refusal)
  }
}

fn add_entry(edit state: State, edit tx: Tx, address: Address, kind: Kind, route: Route?) -> Entry {
  if state.routes.addresses.has(address) {
    fail error.conflict("That name is taken.", code: "taken")
  }

  entry = Entry { domain: address.domain, kind }
  reshare(edit state, entry.domain, from: nothing_allowed, to: entry.share())
  reroute(edit state, tx, address, entry, route)
  tx.log_after_commit("{tx.user_id} added the address {address}")
  entry
}

fn list(
  caller: SignedIn<Text>,
  request: Request,
  domain: DomainName,
  paging: Paging,
) -> Listing<AddressView> {
  database.read(request, state => {
    _ = access.domain(state, access.reader(state, caller), domain)
    rows = state.routes.addresses.all_with_key(it => it.domain, domain)
    listing(
      rows.page(paging.cursor, paging.limit, (address, entry) => some(view(state, address, entry)))
    )
  })
}

fn show(
  caller: SignedIn<Text>,
  request: Request,
  domain: DomainName,
  name: LocalPart,
) -> AddressView {
  database.read(request, state => {
    _ = access.domain(state, access.reader(state, caller), domain)
    address = Address { domain, local: name }
    view(state, address, error.found(state.routes.addresses.get(address)))
  })
}

fn remove(
  caller: SignedIn<Text>,
  request: Request,
  domain: DomainName,
  name: LocalPart,
) -> Response {
  database.write(request, caller, (state, tx) => {
    address = address_to_change(state, tx, domain, name)
    entry = error.found(state.routes.addresses.get(address))
    reshare(edit state, entry.domain, from: entry.share(), to: nothing_allowed)
    reroute(edit state, tx, address, entry: none, route: none)
    http.empty(204)
  })
}

data NewMailbox is Json { name: LocalPart, storage_mb: Amount }

fn add_mailbox(
  caller: SignedIn<Text>,
  request: Request,
  domain: DomainName,
  new: NewMailbox,
) -> Response {
  database.write(request, caller, (state, tx) => {
    address = address_to_change(state, tx, domain, new.name)
    entry = add_entry(edit state, edit tx, address, :mailbox(new.storage_mb), route: none)
    Created(view(state, address, entry)).respond()
  })
}

data NewStorage is Json { storage_mb: Amount }

fn set_storage(
  caller: SignedIn<Text>,
  request: Request,
  domain: DomainName,
  name: LocalPart,
  new: NewStorage,
) -> Response {
  database.write(request, caller, (state, tx) => {
    address = address_to_change(state, tx, domain, name)
    entry = mailbox_at(state, address)
    resized = Entry { ..entry, kind: :mailbox(new.storage_mb) }
    reshare(edit state, entry.domain, from: entry.share(), to: resized.share())
    reroute(edit state, tx, address, resized, state.routes.get(address))
    http.json_of(200, view(state, address, resized))
  })
}

fn set_forwarding(
  caller: SignedIn<Text>,
  request: Request,
  domain: DomainName,
  name: LocalPart,
  new: Forwarding,
) -> Response {
  database.write(request, caller, (state, tx) => {
    address = address_to_change(state, tx, domain, name)
    entry = mailbox_at(state, address)
    reroute(edit state, tx, address, entry, route_to(new.targets, new.keep_copy))
    http.json_of(200, view(state, address, entry))
  })
}

fn stop_forwarding(
  caller: SignedIn<Text>,
  request: Request,
  domain: DomainName,
  name: LocalPart,
) -> Response {
  database.write(request, caller, (state, tx) => {
    address = address_to_change(state, tx, domain, name)
    reroute(edit state, tx, address, mailbox_at(state, address), route: none)
    http.empty(204)
  })
}

data NewAlias is Json { name: LocalPart, targets: FirstTargets }

fn add_alias(
  caller: SignedIn<Text>,
  request: Request,
  domain: DomainName,
  new: NewAlias,
) -> Response {
  database.write(request, caller, (state, tx) => {
    address = address_to_change(state, tx, domain, new.name)
    entry =
      add_entry(edit state, edit tx, address, :alias, route_to(new.targets, keeps_copy: false))
    Created(view(state, address, entry)).respond()
  })
}

data NewTargets is Json { targets: Targets }

fn set_targets(
  caller: SignedIn<Text>,
  request: Request,
  domain: DomainName,
  name: LocalPart,
  new: NewTargets,
) -> Response {
  database.write(request, caller, (state, tx) => {
    address = address_to_change(state, tx, domain, name)
    entry = error.found(state.routes.addresses.get(address))
    if entry.kind is not :alias { fail error.not_found() }

    reroute(edit state, tx, address, entry, route_to(new.targets, keeps_copy: false))
    http.json_of(200, view(state, address, entry))
  })
}
