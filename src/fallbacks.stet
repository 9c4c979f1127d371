// The routes for a domain's fallback, which routes every name that it doesn't have.
import json { Json }
import server/http { Request, Response, SignedIn }
import server/saved_state { Tx }
import server/verbs { Verbs }
import ./access
import ./allowance { Allowance }
import ./names { DomainName }
import ./refusals
import ./requests { Targets, checked_changes, long_lists }
import ./routing { Fallback, Routes }
import ./state { database, State }

pub fn add_routes(edit router: http.Router<Text>) {
  router.with(checked_changes, checked => {
    checked.write("DELETE /domains/:domain/fallback", end)
    checked.with(long_lists, group => group.write("PUT /domains/:domain/fallback", set))
  })
}

data NewFallback { domain: DomainName?, targets: Targets? }
  where (domain is none) != (targets is none), "needs either a domain or targets"

NewFallback is Json { null_is_none = false }

// A target that's listed twice is kept once.
fn NewFallback.fallback(self) -> Fallback {
  if @domain is some(domain) { return :domain(domain) }
  :targets(Set.of(@targets else panic("it has one or the other")).keys())
}

fn share(has_fallback: Bool) -> Allowance {
  Allowance { storage_mb: 0, addresses: if has_fallback { 1 } else { 0 } }
}

fn save(edit state: State, tx: Tx, name: DomainName, fallback: Fallback?) {
  var domain = access.domain(state, access.writer(state, tx), name)
  has_fallback = fallback is not none
  domain.budget = domain.budget.reshared(from: share(domain.has_fallback), to: share(has_fallback))
  domain.has_fallback = has_fallback
  reroute(edit state, tx, name, fallback)
  state.domains.put(name, domain)
}

fn reroute(edit state: State, tx: Tx, domain: DomainName, fallback: Fallback?) {
  // A refusal names only a target that the caller has just sent, or an address of their own.
  claim before refusals.explain(refusal) {
    match refusal {
      :circle(named) => routing.is_from(named, routing.catch_all_targets(fallback))
      :too_many(some(named)) => access.is_own(old state, access.writer(old state, tx), named)
      :too_many(none) => true
    }
  }

  // The change would have broken a rule, and the refusal names the address that it should.
  claim before refusals.explain(refusal) {
    if (old state).routes.has_no_circle() and (old state).routes.is_within_limit() {
      any changed: Routes {
        changed.is_fallback_edit_of((old state).routes, domain)
          and changed.fallbacks.row(domain) == fallback
          and refusals.is_right(refusal, changed, old state, access.writer(old state, tx))
      }
    }
  }

  claim if fails failure { refusals.explain returned failure }

  audience = refusals.Audience(state, access.writer(state, tx))
  state.routes.set_fallback(domain, fallback, may_name: it => audience.may_see(it)) catch refusal {
    fail refusals.explain(refusal)
  }
}

fn set(caller: SignedIn<Text>, request: Request, domain: DomainName, new: NewFallback) -> Response {
  fallback = new.fallback()
  database.write(request, caller, (state, tx) => {
    save(edit state, tx, domain, fallback)
    http.json_of(200, fallback)
  })
}

fn end(caller: SignedIn<Text>, request: Request, domain: DomainName) -> Response {
  database.write(request, caller, (state, tx) => {
    save(edit state, tx, domain, none)
    http.empty(204)
  })
}
