// The routes by which a domain's administrator manages its addresses.
import error
import json { Json }
import server/http { Created, Request, Response, SignedIn }
import server/saved_state { Tx }
import server/verbs { Verbs }
import ./access
import ./allowance { Allowance, Amount, nothing_allowed }
import ./names { Address, DomainName, LocalPart }
import ./paging { Listing, Paging, listing }
import ./state { database, Entry, Kind, State }

pub fn add_routes(edit router: http.Router<Text>) {
  router.read("GET /domains/:domain/addresses", list)
  router.read("GET /domains/:domain/addresses/:name", show)
  router.write("DELETE /domains/:domain/addresses/:name", remove)
  router.write("POST /domains/:domain/mailboxes", add_mailbox)
  router.write("PUT /domains/:domain/mailboxes/:name/storage", set_storage)
}

data MailboxView { address: Address, storage_mb: Amount }
type AddressView = mailbox(MailboxView)
AddressView is Json { tag = :member("kind") }

fn view(address: Address, entry: Entry) -> AddressView {
  match entry.kind {
    :mailbox(storage_mb) => :mailbox(MailboxView { address, storage_mb })
  }
}

// The address that a write names, if the writer manages its domain.
fn address_to_change(state: State, tx: Tx, domain: DomainName, local: LocalPart) -> Address {
  _ = access.domain(state, access.writer(state, tx), domain)
  Address { domain, local }
}

// Changes how much of a domain's allowance one of its addresses holds.
fn reshare(edit state: State, name: DomainName, from: Allowance, to: Allowance) {
  var domain = state.domains.get(name) else panic("an address's domain exists")
  domain.budget = domain.budget.reshared(from, to)
  state.domains.put(name, domain)
}

fn add_entry(edit state: State, address: Address, kind: Kind) -> Entry {
  if state.addresses.has(address) { fail error.conflict("That name is taken.", code: "taken") }

  entry = Entry { domain: address.domain, kind }
  reshare(edit state, entry.domain, from: nothing_allowed, to: entry.share())
  state.addresses.insert(address, entry)
  entry
}

fn list(
  caller: SignedIn<Text>,
  request: Request,
  domain: DomainName,
  paging: Paging,
) -> Listing<AddressView> {
  database.read(request, state => {
    _ = access.domain(state, access.reader(state, caller), domain)
    rows = state.addresses.all_with_key(it => it.domain, domain)
    listing(rows.page(paging.cursor, paging.limit, (address, entry) => some(view(address, entry))))
  })
}

fn show(
  caller: SignedIn<Text>,
  request: Request,
  domain: DomainName,
  name: LocalPart,
) -> AddressView {
  database.read(request, state => {
    _ = access.domain(state, access.reader(state, caller), domain)
    address = Address { domain, local: name }
    view(address, error.found(state.addresses.get(address)))
  })
}

fn remove(
  caller: SignedIn<Text>,
  request: Request,
  domain: DomainName,
  name: LocalPart,
) -> Response {
  database.write(request, caller, (state, tx) => {
    address = address_to_change(state, tx, domain, name)
    entry = error.found(state.addresses.get(address))
    reshare(edit state, entry.domain, from: entry.share(), to: nothing_allowed)
    state.addresses.remove(address)
    http.empty(204)
  })
}

data NewMailbox is Json { name: LocalPart, storage_mb: Amount }

fn add_mailbox(
  caller: SignedIn<Text>,
  request: Request,
  domain: DomainName,
  new: NewMailbox,
) -> Response {
  database.write(request, caller, (state, tx) => {
    address = address_to_change(state, tx, domain, new.name)
    entry = add_entry(edit state, address, :mailbox(new.storage_mb))
    Created(view(address, entry)).respond()
  })
}

data NewStorage is Json { storage_mb: Amount }

fn set_storage(
  caller: SignedIn<Text>,
  request: Request,
  domain: DomainName,
  name: LocalPart,
  new: NewStorage,
) -> Response {
  database.write(request, caller, (state, tx) => {
    address = address_to_change(state, tx, domain, name)
    entry = error.found(state.addresses.get(address))
    resized = Entry { ..entry, kind: :mailbox(new.storage_mb) }
    reshare(edit state, entry.domain, from: entry.share(), to: resized.share())
    state.addresses.put(address, resized)
    http.json_of(200, view(address, resized))
  })
}
