// The routes by which operators manage resellers.
import error
import json { Json }
import server/http { Created, Request, Response, SignedIn }
import server/verbs { Verbs }
import ./access
import ./allowance { Allowance, Budget, nothing_allowed }
import ./names { ResellerName }
import ./paging { Listing, Paging, listing }
import ./state { database, Reseller }
import ./tokens

pub fn add_routes(edit router: http.Router<Text>) {
  router.read("GET /resellers", list)
  router.write("POST /resellers", add)
  router.read("GET /resellers/:reseller", show)
  router.write("PUT /resellers/:reseller/allowance", set_allowance)
  router.write("DELETE /resellers/:reseller", remove)
}

data ResellerView is Json {
  name: ResellerName,
  allowance: Allowance,
  used: Allowance,
  suspended: Bool,
}

fn view(name: ResellerName, reseller: Reseller) -> ResellerView {
  Reseller { budget, is_suspended } = reseller
  ResellerView { name, allowance: budget.granted, used: budget.used, suspended: is_suspended }
}

fn list(caller: SignedIn<Text>, request: Request, paging: Paging) -> Listing<ResellerView> {
  database.read(request, state => {
    access.permit_operator(access.reader(state, caller))
    rows = state.resellers.all()
    listing(rows.page(paging.cursor, paging.limit, (name, row) => some(view(name, row))))
  })
}

fn show(caller: SignedIn<Text>, request: Request, reseller: ResellerName) -> ResellerView {
  database.read(request, state => {
    view(reseller, access.reseller(state, access.reader(state, caller), reseller))
  })
}

data NewReseller is Json { name: ResellerName, allowance: Allowance }

fn add(caller: SignedIn<Text>, request: Request, new: NewReseller) -> Response {
  database.write(request, caller, (state, tx) => {
    access.permit_operator(access.writer(state, tx))
    if state.resellers.has(new.name) { fail error.conflict("That name is taken.", code: "taken") }

    reseller = Reseller { budget: Budget { granted: new.allowance } }
    state.resellers.insert(new.name, reseller)
    tx.log_after_commit("{tx.user_id} added the reseller {new.name}")
    Created(view(new.name, reseller)).respond()
  })
}

fn set_allowance(
  caller: SignedIn<Text>,
  request: Request,
  reseller: ResellerName,
  allowance: Allowance,
) -> Response {
  database.write(request, caller, (state, tx) => {
    access.permit_overseeing(state, access.writer(state, tx), :reseller(reseller))
    var row = error.found(state.resellers.get(reseller))
    row.budget = row.budget.regranted(allowance)
    state.resellers.put(reseller, row)
    http.json_of(200, view(reseller, row))
  })
}

fn remove(caller: SignedIn<Text>, request: Request, reseller: ResellerName) -> Response {
  database.write(request, caller, (state, tx) => {
    access.permit_overseeing(state, access.writer(state, tx), :reseller(reseller))
    row = error.found(state.resellers.get(reseller))
    if state.domains.count_by(it => it.reseller, reseller) > 0 {
      fail error.conflict("Remove this reseller's domains first.", code: "not_empty")
    }

    if row.budget.used != nothing_allowed { panic("only domains use a reseller's allowance") }

    tokens.revoke_all(edit state, :reseller(reseller))
    state.resellers.remove(reseller)
    http.empty(204)
  })
}
