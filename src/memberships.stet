// The route that takes an address off every list that the caller manages.
import json { Json }
import server/http { Request, Response, SignedIn }
import server/verbs { Verbs }
import ./access
import ./addresses { SenderView, checked_changes }
import ./names { Address, DomainName, LocalPart }
import ./refusals
import ./routing { Lists }
import ./state { database, Actor, State }

pub fn add_routes(edit router: http.Router<Text>) {
  router.with(checked_changes, checked => {
    checked.write("DELETE /domains/:domain/addresses/:name/memberships", remove)
  })
}

data Removal is Json { removed_from: List<SenderView> }

fn remove(
  caller: SignedIn<Text>,
  request: Request,
  domain: DomainName,
  name: LocalPart,
) -> Response {
  database.write(request, caller, (state, tx) => {
    actor = access.writer(state, tx)
    _ = access.domain(state, actor, domain)
    http.json_of(200, take_off(edit state, actor, Address { domain, local: name }))
  })
}

fn take_off(edit state: State, actor: Actor, leaver: Address) -> Removal {
  (before, lists) = (copy state, own_lists_naming(state, actor, leaver))
  state.routes.take_off(
    leaver,
    lists,
    may_name: it => access.manages(before, actor, it.domain),
  ) catch refusal {
    fail refusals.explain(refusal)
  }

  Removal {
    removed_from: lists.addresses.map(address => SenderView.address(address))
      + lists.catch_alls.map(domain => SenderView.fallback(domain)),
  }
}

// Others may have more lists that name the target than one change has the time to pass over, and a
// reseller may have more domains. So this goes through whichever are fewer.
fn own_lists_naming(state: State, actor: Actor, target: Address) -> Lists {
  if actor is :domain_admin(own) { return state.routes.lists_in([own], target) }
  if actor is :reseller(own)
      and state.domains.count_by(it => it.reseller, own) < state.routes.count_lists_naming(target) {
    return state.routes.lists_in(state.domains.all_with_key(it => it.reseller, own).keys(), target)
  }

  lists = state.routes.lists_naming(target)
  Lists {
    addresses: lists.addresses.filter(address => access.manages(state, actor, address.domain)),
    catch_alls: lists.catch_alls.filter(domain => access.manages(state, actor, domain)),
  }
}
