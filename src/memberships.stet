// The route that takes an address off every list that the caller manages.
import json { Json }
import server/http { Request, Response, SignedIn }
import server/verbs { Verbs }
import ./access
import ./names { Address, DomainName, LocalPart }
import ./refusals
import ./requests { checked_changes }
import ./routing { Lists, Routes }
import ./senders { SenderView }
import ./state { database, Actor, State }

pub fn add_routes(edit router: http.Router<Text>) {
  router.with(checked_changes, checked => {
    checked.write("DELETE /domains/:domain/addresses/:name/memberships", remove)
  })
}

data Removal is Json { removed_from: List<SenderView> }

fn remove(
  caller: SignedIn<Text>,
  request: Request,
  domain: DomainName,
  name: LocalPart,
) -> Response {
  database.write(request, caller, (state, tx) => {
    actor = access.writer(state, tx)
    _ = access.domain(state, actor, domain)
    http.json_of(200, take_off(edit state, actor, Address { domain, local: name }))
  })
}

// Whether these name the target, and the actor manages them. They have all such catch-alls, and for
// an operator, all such addresses. For other actors, that's only tested.
spec fn are_own_lists(lists: Lists, state: State, actor: Actor, target: Address) -> Bool {
  (every address: Address {
    if lists.addresses.has(address) {
      access.is_theirs(state, actor, address.domain) and state.routes.route_has(address, target)
    } else {
      not (actor is :operator
        and access.is_theirs(state, actor, address.domain)
        and state.routes.route_has(address, target))
    }
  })
    and every domain: DomainName {
      lists.catch_alls.has(domain)
        == (access.is_theirs(state, actor, domain) and state.routes.catch_all_has(domain, target))
    }
}

fn take_off(edit state: State, actor: Actor, leaver: Address) -> Removal {
  claim identical(state, State { ..old state, routes: state.routes })
  claim if fails { identical(state, old state) }
  claim if succeeds {
    any lists: Lists {
      are_own_lists(lists, old state, actor, leaver)
        and state.routes.is_without((old state).routes, leaver, lists)
    }
  }

  // The leaver is off each list in the reply, and no list loses or gains anyone else.
  claim if succeeds {
    every address: Address, target: Address {
      state.routes.route_has(address, target)
        == ((old state).routes.route_has(address, target)
          and not (target == leaver and result.removed_from.has(:address(address))))
    }
  }

  claim if succeeds {
    every domain: DomainName, target: Address {
      state.routes.catch_all_has(domain, target)
        == ((old state).routes.catch_all_has(domain, target)
          and not (target == leaver and result.removed_from.has(:fallback(domain))))
    }
  }

  // The reply names exactly the lists that changed.
  claim if succeeds {
    every item: SenderView {
      result.removed_from.has(item) == match item {
        :address(address) => state.routes.row(address) != (old state).routes.row(address)
        :fallback(domain) =>
          state.routes.fallbacks.row(domain) != (old state).routes.fallbacks.row(domain)
      }
    }
  }

  // A refusal names only an address of the actor's own.
  claim before refusals.explain(refusal) {
    refusal is :too_many(named)
      and if named is some(address) { access.is_own(old state, actor, address) }
  }

  // The change would have broken a rule, and the refusal names the address that it should.
  claim before refusals.explain(refusal) {
    if (old state).routes.has_no_circle() and (old state).routes.is_within_limit() {
      any lists: Lists, changed: Routes {
        are_own_lists(lists, old state, actor, leaver)
          and changed.is_without((old state).routes, leaver, lists)
          and refusals.is_right(refusal, changed, old state, actor)
      }
    }
  }

  claim if fails failure { refusals.explain returned failure }

  lists = own_lists_naming(state, actor, leaver)
  audience = refusals.Audience(state, actor)
  state.routes.take_off(leaver, lists, may_name: it => audience.may_see(it)) catch refusal {
    fail refusals.explain(refusal)
  }

  Removal {
    removed_from: lists.addresses.map(address => SenderView.address(address))
      + lists.catch_alls.map(domain => SenderView.fallback(domain)),
  }
}

fn own_lists_naming(state: State, actor: Actor, target: Address) -> Lists {
  claim are_own_lists(result, state, actor, target)

  lists = match domains_to_search(state, actor, target) {
    some(domains) => state.routes.lists_in(domains, target)
    none => state.routes.lists_naming(target)
  }

  Lists {
    addresses: lists.addresses.filter(address => access.manages(state, actor, address.domain)),
    catch_alls: lists.catch_alls.filter(domain => access.manages(state, actor, domain)),
  }
}

// The actor's domains, unless it's quicker to go through everyone's lists that name the target.
// There may be too many of either for one change.
fn domains_to_search(state: State, actor: Actor, target: Address) -> List<DomainName>? {
  match actor {
    :operator => none
    :reseller(own) => {
      domain_count = state.domains.count_by(it => it.reseller, own)
      if domain_count >= state.routes.count_lists_naming(target) { return none }
      state.domains.all_with_key(it => it.reseller, own).keys()
    }
    :domain_admin(own) => [own]
  }
}
