// The routes that suspend an account. Its tokens, and those of a reseller's domains, can then read
// but not write, which `State.check_caller` enforces. Its addresses keep their routes, since others
// may rely on them.
import json { Json }
import server/http { Request, Response, SignedIn }
import server/verbs { Verbs }
import ./access
import ./names { DomainName, ResellerName }
import ./state { database, Account, Actor, Domain }

pub fn add_routes(edit router: http.Router<Text>) {
  router.write("PUT /resellers/:reseller/suspension", set_for_reseller)
  router.write("PUT /domains/:domain/suspension", set_for_domain)
}

data Suspension is Json { suspended: Bool }

fn with_suspension(domain: Domain, actor: Actor, is_suspended: Bool) -> Domain {
  if not is_suspended { access.permit_ending_suspension(actor, domain) }

  is_operators = actor is :operator or domain.is_suspended_by_operator
  Domain { ..domain, is_suspended, is_suspended_by_operator: is_suspended and is_operators }
}

fn set(caller: SignedIn<Text>, request: Request, account: Account, new: Suspension) -> Response {
  database.write(request, caller, (state, tx) => {
    actor = access.writer(state, tx)
    access.permit_overseeing(state, actor, account)
    was_found = match account {
      :reseller(name) => state.resellers.update(name, row => { row.is_suspended = new.suspended })
      :domain(name) =>
        state.domains.update(name, row => { row = with_suspension(row, actor, new.suspended) })
    }

    if not was_found { panic("permit_overseeing has just found the account") }
    if new.suspended {
      tx.log_after_commit("{tx.user_id} suspended {account}")
    } else {
      tx.log_after_commit("{tx.user_id} lifted the suspension of {account}")
    }

    tx.allow_when_full()
    http.json_of(200, new)
  })
}

fn set_for_reseller(
  caller: SignedIn<Text>,
  request: Request,
  reseller: ResellerName,
  new: Suspension,
) -> Response {
  set(caller, request, :reseller(reseller), new)
}

fn set_for_domain(
  caller: SignedIn<Text>,
  request: Request,
  domain: DomainName,
  new: Suspension,
) -> Response {
  set(caller, request, :domain(domain), new)
}
