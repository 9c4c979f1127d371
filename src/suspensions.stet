// The routes that suspend an account. Its tokens can then read but not write, which
// `State.check_caller` enforces. Its addresses keep their routes, since others may rely on them.
import json { Json }
import server/http { Request, Response, SignedIn }
import server/verbs { Verbs }
import ./access
import ./names { DomainName, ResellerName }
import ./state { database, Account }

pub fn add_routes(edit router: http.Router<Text>) {
  router.write("PUT /resellers/:reseller/suspension", set_for_reseller)
  router.write("PUT /domains/:domain/suspension", set_for_domain)
}

data Suspension is Json { suspended: Bool }

fn set(caller: SignedIn<Text>, request: Request, account: Account, new: Suspension) -> Response {
  database.write(request, caller, (state, tx) => {
    access.permit_overseeing(state, access.writer(state, tx), account)
    was_found = match account {
      :reseller(name) => state.resellers.update(name, row => { row.is_suspended = new.suspended })
      :domain(name) => state.domains.update(name, row => { row.is_suspended = new.suspended })
    }

    if not was_found { panic("permit_overseeing has just found the account") }
    tx.allow_when_full()
    http.json_of(200, new)
  })
}

fn set_for_reseller(
  caller: SignedIn<Text>,
  request: Request,
  reseller: ResellerName,
  new: Suspension,
) -> Response {
  set(caller, request, :reseller(reseller), new)
}

fn set_for_domain(
  caller: SignedIn<Text>,
  request: Request,
  domain: DomainName,
  new: Suspension,
) -> Response {
  set(caller, request, :domain(domain), new)
}
