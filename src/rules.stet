// The tests that `State.rules` makes of each change. They don't call access.stet or the handlers'
// helpers, or a mistake there would change the rule along with the code.
part of state

fn reseller_totals_match(before: State, after: State) -> Bool {
  after.domains.totals_match(
    before.domains,
    key: domain => domain.reseller,
    amount: domain => domain.budget.granted.storage_mb,
    totals: after.resellers,
    totals_before: before.resellers,
    total: reseller => reseller.budget.used.storage_mb,
  )
    and after.domains.totals_match(
      before.domains,
      key: domain => domain.reseller,
      amount: domain => domain.budget.granted.addresses,
      totals: after.resellers,
      totals_before: before.resellers,
      total: reseller => reseller.budget.used.addresses,
    )
}

fn domain_totals_match(before: State, after: State) -> Bool {
  after.routes.addresses.totals_match(
    before.routes.addresses,
    key: entry => entry.domain,
    amount: entry => if entry.kind is :mailbox(storage_mb) { storage_mb } else { 0 },
    totals: after.domains,
    totals_before: before.domains,
    total: domain => domain.budget.used.storage_mb,
  )
    and after.routes.addresses.totals_match(
      before.routes.addresses,
      key: entry => entry.domain,
      amount: _ => 1,
      totals: after.domains,
      totals_before: before.domains,
      total: domain => domain.budget.used.addresses - if domain.has_fallback { 1 } else { 0 },
    )
}

fn addresses_keep_their_domain(before: State, after: State) -> Bool {
  after.routes.addresses.all_changes(before.routes.addresses, (address, old_entry, new_entry) => {
    entry = new_entry else return true
    entry.domain == (old_entry?.domain else address.domain)
  })
}

// Only what's added is tested. An account may have more, from before its limit was this low.
fn additions_have_room(before: State, after: State) -> Bool {
  after.domains.all_new_values(
    before.domains,
    domain => domain.reseller,
    name => {
      after.resellers.get(name) is some(reseller)
        and after.domains.count_by(it => it.reseller, name) <= reseller.budget.granted.addresses
    },
  )
    and after.tokens.all_new_values(
      before.tokens,
      token => token.account,
      account => {
        account is :reseller(_) or after.tokens.count_by(it => it.account, account.key()) <= 20
      },
    )
}

// Whether the actor is an operator, or is the reseller of this domain.
fn is_above(actor: Actor?, domain: Domain?) -> Bool {
  match actor {
    some(:operator) => true
    some(:reseller(name)) => domain is some(row) and row.reseller == name
    some(:domain_admin(_)) | none => false
  }
}

fn terms_are_set_from_above(before: State, after: State, actor: Actor?) -> Bool {
  is_operator = actor is some(:operator)
  resellers_are = after.resellers.all_changes(before.resellers, (_, old_row, new_row) => {
    is_operator
      or (old_row is some(was)
        and new_row is some(now)
        and was.budget.granted == now.budget.granted
        and was.is_suspended == now.is_suspended)
  })

  domains_are = after.domains.all_changes(before.domains, (_, old_row, new_row) => {
    has_same_terms = old_row is some(was)
      and new_row is some(now)
      and was.budget.granted == now.budget.granted
      and was.is_suspended == now.is_suspended
      and was.reseller == now.reseller
    has_same_terms
      or ((old_row is none or is_above(actor, old_row))
        and (new_row is none or is_above(actor, new_row)))
  })

  tokens_are = after.tokens.all_changes(before.tokens, (_, old_token, new_token) => {
    may_issue(before, actor, old_token) and may_issue(before, actor, new_token)
  })

  resellers_are and domains_are and tokens_are
}

// Whether the actor may issue or revoke this token.
fn may_issue(state: State, actor: Actor?, token: Token?) -> Bool {
  match token?.account {
    none => true
    some(:reseller(_)) => actor is some(:operator)
    some(:domain(name)) => is_above(actor, state.domains.get(name))
  }
}

// Removing a domain would end its suspension too. A reseller's own is one of its terms, above.
fn operators_suspensions_hold(before: State, after: State, actor: Actor?) -> Bool {
  actor is some(:operator) or after.domains.all_changes(before.domains, (_, old_row, new_row) => {
    (old_row?.is_suspended_by_operator else false) == (new_row?.is_suspended_by_operator else false)
  })
}

fn is_shut_out(state: State, actor: Actor?) -> Bool {
  match actor {
    some(:operator) | none => false
    some(:reseller(name)) => state.resellers.get(name)?.is_suspended == true
    some(:domain_admin(name)) => state.domains.get(name) is some(domain)
      and (domain.is_suspended or state.resellers.get(domain.reseller)?.is_suspended == true)
  }
}

fn addresses_are_changed_by_managers(before: State, after: State, actor: Actor?) -> Bool {
  after.routes.addresses.all_changes(
    before.routes.addresses,
    (address, _, _) => is_manager(before, actor, address.domain),
  )
    and after.routes.all_changes(
      before.routes,
      address => is_manager(before, actor, address.domain),
    )
    and after.routes.fallbacks.all_changes(
      before.routes.fallbacks,
      (name, _, _) => is_manager(before, actor, name),
    )
}

fn is_manager(state: State, actor: Actor?, name: DomainName) -> Bool {
  (actor is some(:domain_admin(own)) and own == name) or is_above(actor, state.domains.get(name))
}

// ## What ties the tables together

// Handlers rely on all of this, and some of them panic without it.
pub spec fn State.is_consistent(self) -> Bool {
  (every address: Address {
    route_suits(@routes.addresses.row(address), @routes.row(address))
  })
    and (every address: Address {
      if @routes.addresses.row(address) is some(entry) {
        entry.domain == address.domain and @domains.row(address.domain) is not none
      }
    })
    and (every name: DomainName {
      if @domains.row(name) is some(domain) { @resellers.row(domain.reseller) is not none }
    })
    and (every name: DomainName {
      fallback_suits(@domains.row(name), @routes.fallbacks.row(name) is not none)
    })
    and (every id: Text {
      if @tokens.row(id) is some(token) { @has_account(token.account) }
    })
}

// An alias has a route that keeps nothing, a mailbox may have a route, and nothing else has one. A
// route with no targets keeps nothing either.
fn route_suits(entry: Entry?, route: Route?) -> Bool {
  match (entry?.kind, route) {
    (some(:alias), some(it)) => not it.keeps_copy
    (some(:mailbox(_)), some(it)) => not (it.targets.is_empty() and it.keeps_copy)
    (some(:mailbox(_)), none) | (none, none) => true
    (some(:alias), none) | (none, some(_)) => false
  }
}

fn fallback_suits(domain: Domain?, has_fallback: Bool) -> Bool {
  (domain?.has_fallback else false) == has_fallback
}

fn State.has_account(self, account: Account) -> Bool {
  match account {
    :reseller(name) => @resellers.has(name)
    :domain(name) => @domains.has(name)
  }
}

fn routes_suit_addresses(before: State, after: State) -> Bool {
  after.routes.addresses.all_changes(
    before.routes.addresses,
    (address, _, entry) => route_suits(entry, after.routes.get(address)),
  )
    and after.routes.all_changes(
      before.routes,
      address => route_suits(after.routes.addresses.get(address), after.routes.get(address)),
    )
}

fn fallbacks_match_domains(before: State, after: State) -> Bool {
  after.domains.all_changes(
    before.domains,
    (name, _, row) => fallback_suits(row, after.routes.fallbacks.has(name)),
  )
    and after.routes.fallbacks.all_changes(
      before.routes.fallbacks,
      (name, _, fallback) => fallback_suits(after.domains.get(name), fallback is not none),
    )
}

fn saved_rows_have_accounts(before: State, after: State) -> Bool {
  after.routes.addresses.all_new_values(
    before.routes.addresses,
    entry => entry.domain,
    name => after.domains.has(name),
  )
    and after.domains.all_new_values(
      before.domains,
      domain => domain.reseller,
      name => after.resellers.has(name),
    )
    and after.tokens.all_new_values(
      before.tokens,
      token => token.account,
      account => after.has_account(account),
    )
}

fn removed_accounts_leave_nothing(before: State, after: State) -> Bool {
  after.domains.all_changes(before.domains, (name, _, row) => {
    row is not none
      or (after.routes.addresses.count_by(it => it.domain, name) == 0
        and has_no_token(after, :domain(name)))
  })
    and after.resellers.all_changes(before.resellers, (name, _, row) => {
      row is not none
        or (after.domains.count_by(it => it.reseller, name) == 0
          and has_no_token(after, :reseller(name)))
    })
}

fn has_no_token(state: State, account: Account) -> Bool {
  state.tokens.count_by(it => it.account, account.key()) == 0
}
