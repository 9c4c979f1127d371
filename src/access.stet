// Who may do what. Handlers get each reseller and domain from here, and don't test the caller
// themselves. What a caller doesn't manage gets 404, as if it didn't exist.
import error
import server/http { SignedIn }
import server/saved_state { Tx }
import ./names { Address, DomainName, ResellerName }
import ./state { Account, Actor, Domain, Reseller, State }

// Who is reading. Their token may have been revoked since the request was signed in.
pub fn reader(state: State, caller: SignedIn<Text>) -> Actor {
  state.actor(caller.id, caller.role) else fail error.new(401, code: "token_revoked")
}

// Who a change is for.
pub fn writer(state: State, tx: Tx) -> Actor {
  state.actor(tx.user_id, tx.role) else panic("check_caller refuses a revoked token")
}

pub spec fn is_theirs(state: State, actor: Actor, name: DomainName) -> Bool {
  state.domains.row(name) is some(row)
    and (actor is :operator or actor == :reseller(row.reseller) or actor == :domain_admin(name))
}

pub spec fn is_own(state: State, actor: Actor, address: Address) -> Bool {
  is_theirs(state, actor, address.domain) and state.routes.addresses.row(address) is not none
}

// An actor may see the addresses that exist in their domains, and the targets that those and their
// catch-alls name.
pub spec fn is_entitled(state: State, actor: Actor, address: Address) -> Bool {
  is_own(state, actor, address)
    or (any source: Address {
      is_theirs(state, actor, source.domain)
        and state.routes.row(source) is some(route)
        and route.targets.has(address)
    })
    or any name: DomainName {
      is_theirs(state, actor, name)
        and state.routes.fallbacks.row(name) is some(:targets(targets))
        and targets.has(address)
    }
}

// Whether the actor may see a domain's addresses, and change them.
pub fn manages(state: State, actor: Actor, name: DomainName) -> Bool {
  claim result == is_theirs(state, actor, name)

  domain = state.domains.get(name) else return false
  match actor {
    :operator => true
    :reseller(own) => own == domain.reseller
    :domain_admin(own) => own == name
  }
}

// Whether this address exists, and is in a domain that the actor manages.
pub fn owns(state: State, actor: Actor, address: Address) -> Bool {
  claim result == is_own(state, actor, address)

  manages(state, actor, address.domain) and state.routes.addresses.has(address)
}

pub fn domain(state: State, actor: Actor, name: DomainName) -> Domain {
  claim succeeds == is_theirs(state, actor, name)

  if not manages(state, actor, name) { fail error.not_found() }
  error.found(state.domains.get(name))
}

pub fn reseller(state: State, actor: Actor, name: ResellerName) -> Reseller {
  if actor is not :operator and actor != :reseller(name) { fail error.not_found() }
  error.found(state.resellers.get(name))
}

pub fn permit_operator(actor: Actor) {
  if actor is not :operator { fail error.forbidden("Only an operator may do that.") }
}

// An account's allowance, tokens and suspension are set from above, and never by the account
// itself.
pub fn permit_overseeing(state: State, actor: Actor, account: Account) {
  match account {
    :reseller(name) => {
      _ = reseller(state, actor, name)
      permit_operator(actor)
    }
    :domain(name) => {
      _ = domain(state, actor, name)
      if actor is :domain_admin(_) {
        fail error.forbidden("Only the domain's reseller or an operator may do that.")
      }
    }
  }
}

// Lifting a domain's suspension ends it, and so does removing the domain.
pub fn permit_ending_suspension(actor: Actor, row: Domain) {
  if row.is_suspended_by_operator and actor is not :operator {
    fail error.forbidden("An operator has suspended this domain, so only an operator may do that.")
  }
}
