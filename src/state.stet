// The stored data, and the rules that every change to it has to follow. rules.stet spells them out.
part rules

import error
import server/saved_state { Tx }
import server/store
import ./allowance { Budget }
import ./entries { Entry }
import ./names { Address, DomainName, ResellerName }
import ./routing { Route, Routes }

pub data Reseller { budget: Budget, is_suspended: Bool = false }

pub data Domain {
  reseller: ResellerName,
  budget: Budget,
  is_suspended: Bool = false,
  is_suspended_by_operator: Bool = false,
  has_fallback: Bool = false,  // It's in `State.routes`, and takes one address of the budget.
} where is_suspended or not is_suspended_by_operator

pub data DomainIndexes { reseller: store.Index<ResellerName> }

pub DomainIndexes is store.Indexes<DomainName, Domain> {
  fn add_keys(edit self, _name: DomainName, domain: Domain) { @reseller.add(domain.reseller) }
}

// What a token opens.
pub type Account = reseller(ResellerName) | domain(DomainName)

pub type AccountKey = (Text, Text)

pub fn Account.key(self) -> AccountKey {
  match self {
    :reseller(name) => ("reseller", name)
    :domain(name) => ("domain", Text(name))
  }
}

pub type Label = Text where 1 <= it.size <= 200

// The token itself isn't stored, only its hash.
pub data Token { account: Account, label: Label, hash: Text, issued_at: Moment }

pub data TokenIndexes { hash: store.Index<Text>, account: store.Index<AccountKey> }

pub TokenIndexes is store.Indexes<Text, Token> {
  fn add_keys(edit self, _id: Text, token: Token) {
    @hash.add_unique(token.hash)
    @account.add(token.account.key())
  }
}

pub type State {
  pub resellers: store.Table<ResellerName, Reseller> = store.Table(),
  pub domains: store.Table<DomainName, Domain, store.InMemory, DomainIndexes> = store.Table(),
  pub routes: Routes = Routes(),
  pub tokens: store.Table<Text, Token, store.InMemory, TokenIndexes> = store.Table(),  // by id
}

pub State is store.Tables { routes as store.flat }

pub const database = saved_state.Database<State>.new()

pub const operator_role = 1

pub type Actor = operator | reseller(ResellerName) | domain_admin(DomainName)

// Who signed in with this id and role. Returns none if their token has since been revoked.
pub fn State.actor(self, id: Str, role: Int) -> Actor? {
  if role == operator_role { return :operator }

  match (try @tokens.get(id)).account {
    :reseller(name) => :reseller(name)
    :domain(name) => :domain_admin(name)
  }
}

fn State.is_suspended(self, actor: Actor) -> Bool {
  reseller = match actor {
    :operator => return false
    :reseller(name) => name
    :domain_admin(name) => {
      domain = @domains.get(name) else panic("a token's domain exists")
      if domain.is_suspended { return true }
      domain.reseller
    }
  }

  (@resellers.get(reseller) else panic("a token's reseller exists")).is_suspended
}

pub State is saved_state.Stored {
  fn check_caller(self, user: saved_state.AppUser, _now: Moment) {
    actor = @actor(user.id, user.role) else fail error.new(401, code: "token_revoked")
    if @is_suspended(actor) {
      fail error.forbidden("This account is suspended.", code: "suspended")
    }
  }

  // Each of these holds for every route, including any that's added later.
  fn rules(before: State, after: State, edit tx: Tx) {
    // A new table won't compile until it's listed here.
    State { resellers: _, domains: _, routes: _, tokens: _ } = after

    // A Budget can't have used more than it was granted, so it's enough that `used` is right.
    kept_reseller_totals = tx.keeps_rule(
      "a reseller has used what its domains were granted",
      reseller_totals_match(before, after),
    )
    proved require kept_reseller_totals

    kept_domain_totals = tx.keeps_rule(
      "a domain has used what its addresses and its fallback take",
      domain_totals_match(before, after) and addresses_keep_their_domain(before, after),
    )
    proved require kept_domain_totals

    kept_counts = tx.keeps_rule(
      "a reseller adds at most a domain for each address it was granted, and 20 tokens to each",
      additions_have_room(before, after),
    )
    proved require kept_counts

    actor = before.actor(tx.user_id, tx.role)
    kept_terms = tx.keeps_rule(
      "an account's allowance, suspension and tokens are set from above",
      terms_are_set_from_above(before, after, actor),
    )
    proved require kept_terms

    kept_suspensions = tx.keeps_rule(
      "only an operator undoes an operator's suspension",
      operators_suspensions_hold(before, after, actor),
    )
    proved require kept_suspensions

    // A proof isn't told that `check_caller` has run, so this one is only guarded.
    tx.guard_rule(
      "no token writes while its account, or the reseller above it, is suspended",
      not is_shut_out(before, actor),
    )

    kept_own_addresses = tx.keeps_rule(
      "only those who manage a domain change its addresses and its fallback",
      addresses_are_changed_by_managers(before, after, actor),
    )
    proved require kept_own_addresses

    kept_limit = tx.keeps_rule(
      "only an operator sets the limit on recipients",
      after.routes.max_recipients == before.routes.max_recipients or actor is some(:operator),
    )
    proved require kept_limit

    routes_suit = routes_suit_addresses(before, after)
    tx.guard_rule("an alias has a route, and only an address that exists has one", routes_suit)

    fallbacks_match = fallbacks_match_domains(before, after)
    tx.guard_rule("a domain is charged for a fallback just when it has one", fallbacks_match)

    accounts_exist =
      saved_rows_have_accounts(before, after) and removed_accounts_leave_nothing(before, after)
    tx.guard_rule(
      "each address, domain and token belongs to an account that exists",
      accounts_exist,
    )

    if not tx.skips_proof {
      proved require if before.is_consistent() { after.is_consistent() }
      proved require if before.is_consistent() {
        routes_suit and fallbacks_match and accounts_exist
      }

      // These two have no guard, since `Routes.set` has already made the same checks.
      proved require if before.routes.has_no_circle() { after.routes.has_no_circle() }
      proved require if before.routes.is_within_limit() { after.routes.is_within_limit() }
    }
  }
}

pub proof fn new_state_is_safe() {
  claim State {}.routes.has_no_circle() and State {}.routes.is_within_limit()
  claim State {}.is_consistent()

  routing.new_routes_are_safe()
}

// Nobody is stuck with sending their mail to someone. Any address may be given a route to nobody,
// and that's cutting back, which `Routes.set` accepts without a look at other aliases.
pub proof fn any_address_can_be_emptied(state: State, address: Address, entry: Entry) {
  claim route_suits(entry, routing.to_nobody)
  claim state.routes.is_cut_back_by(address, entry, routing.to_nobody)
}

// Nor is anyone stuck with a fallback. `Routes.set_fallback` takes this for cutting back too.
pub proof fn any_fallback_can_be_emptied(state: State, name: DomainName) {
  claim state.routes.is_fallback_cut_back_by(name, :targets([]))
}
