// The routes by which a reseller divides its allowance among domains.
import error
import json { Json }
import server/http { Created, Request, Response, SignedIn }
import server/verbs { Verbs }
import ./access
import ./allowance { Allowance, Budget, nothing_allowed }
import ./names { DomainName, ResellerName }
import ./paging { Listing, Paging, listing }
import ./routing { Fallback }
import ./state { database, Domain, State }
import ./tokens

// This applies however many addresses the reseller was granted.
const max_domains_per_reseller = 1_000_000

pub fn add_routes(edit router: http.Router<Text>) {
  router.read("GET /resellers/:reseller/domains", list)
  router.write("POST /resellers/:reseller/domains", add)
  router.read("GET /domains/:domain", show)
  router.write("PUT /domains/:domain/allowance", set_allowance)
  router.write("DELETE /domains/:domain", remove)
}

data DomainView is Json {
  name: DomainName,
  reseller: ResellerName,
  allowance: Allowance,
  used: Allowance,
  suspended: Bool,
  fallback: Fallback?,
}

fn view(state: State, name: DomainName, domain: Domain) -> DomainView {
  Domain { reseller, budget, is_suspended, .. } = domain
  DomainView {
    name,
    reseller,
    allowance: budget.granted,
    used: budget.used,
    suspended: is_suspended,
    fallback: state.routes.fallbacks.get(name),
  }
}

// Changes how much of a reseller's allowance one of its domains holds.
fn reshare(edit state: State, name: ResellerName, from: Allowance, to: Allowance) {
  var reseller = state.resellers.get(name) else panic("a domain's reseller exists")
  reseller.budget = reseller.budget.reshared(from, to)
  state.resellers.put(name, reseller)
}

fn list(
  caller: SignedIn<Text>,
  request: Request,
  reseller: ResellerName,
  paging: Paging,
) -> Listing<DomainView> {
  database.read(request, state => {
    _ = access.reseller(state, access.reader(state, caller), reseller)
    rows = state.domains.all_with_key(it => it.reseller, reseller)
    listing(rows.page(paging.cursor, paging.limit, (name, row) => some(view(state, name, row))))
  })
}

fn show(caller: SignedIn<Text>, request: Request, domain: DomainName) -> DomainView {
  database.read(request, state => {
    view(state, domain, access.domain(state, access.reader(state, caller), domain))
  })
}

data NewDomain is Json { name: DomainName, allowance: Allowance }

fn add(
  caller: SignedIn<Text>,
  request: Request,
  reseller: ResellerName,
  new: NewDomain,
) -> Response {
  database.write(request, caller, (state, tx) => {
    granted = access.reseller(state, access.writer(state, tx), reseller).budget.granted
    if state.domains.has(new.name) { fail error.conflict("That name is taken.", code: "taken") }

    count = state.domains.count_by(it => it.reseller, reseller)
    if count >= max_domains_per_reseller {
      fail error.conflict("This reseller has too many domains.", code: "too_many_domains")
    }

    reshare(edit state, reseller, from: nothing_allowed, to: new.allowance)

    // A domain's allowance may be zero, so sharing out the reseller's doesn't limit their number.
    if count >= granted.addresses {
      fail error.conflict(
        "A reseller may have one domain for each address of its allowance.",
        code: "too_many_domains",
      )
    }

    row = Domain { reseller, budget: Budget { granted: new.allowance } }
    state.domains.insert(new.name, row)
    tx.log_after_commit("{tx.user_id} added the domain {new.name}")
    Created(view(state, new.name, row)).respond()
  })
}

fn set_allowance(
  caller: SignedIn<Text>,
  request: Request,
  domain: DomainName,
  allowance: Allowance,
) -> Response {
  database.write(request, caller, (state, tx) => {
    access.permit_overseeing(state, access.writer(state, tx), :domain(domain))
    var row = error.found(state.domains.get(domain))
    reshare(edit state, row.reseller, from: row.budget.granted, to: allowance)
    row.budget = row.budget.regranted(allowance)
    state.domains.put(domain, row)
    http.json_of(200, view(state, domain, row))
  })
}

fn remove(caller: SignedIn<Text>, request: Request, domain: DomainName) -> Response {
  database.write(request, caller, (state, tx) => {
    actor = access.writer(state, tx)
    access.permit_overseeing(state, actor, :domain(domain))
    row = error.found(state.domains.get(domain))
    access.permit_ending_suspension(actor, row)
    if state.routes.addresses.count_by(it => it.domain, domain) > 0 {
      fail error.conflict("Remove this domain's addresses first.", code: "not_empty")
    }

    if row.has_fallback {
      fail error.conflict("End this domain's fallback first.", code: "not_empty")
    }

    if row.budget.used != nothing_allowed { panic("nothing else uses a domain's allowance") }

    reshare(edit state, row.reseller, from: row.budget.granted, to: nothing_allowed)
    tokens.revoke_all(edit state, :domain(domain))
    state.domains.remove(domain)
    http.empty(204)
  })
}
