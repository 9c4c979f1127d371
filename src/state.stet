// The stored data, and the rules that every change to it has to follow.
import server/saved_state { Tx }
import server/store
import ./allowance { Budget }
import ./names { DomainName, ResellerName }

pub data Reseller { budget: Budget }
pub data Domain { reseller: ResellerName, budget: Budget }

pub data DomainIndexes { reseller: store.Index<ResellerName> }

pub DomainIndexes is store.Indexes<DomainName, Domain> {
  fn add_keys(edit self, _name: DomainName, domain: Domain) { @reseller.add(domain.reseller) }
}

pub type State {
  pub resellers: store.Table<ResellerName, Reseller> = store.Table(),
  pub domains: store.Table<DomainName, Domain, store.InMemory, DomainIndexes> = store.Table(),
}

pub State is store.Tables

pub const database = saved_state.Database<State>.new()

pub State is saved_state.Stored {
  fn rules(before: State, after: State, edit tx: Tx) {
    // A new table won't compile until it's listed here.
    State { resellers: _, domains: _ } = after

    // A Budget can't have used more than it was granted, so it's enough that `used` is right.
    kept_reseller_totals = tx.keeps_rule(
      "a reseller has used what its domains were granted",
      reseller_totals_match(before, after),
    )
    proved require kept_reseller_totals
  }
}

fn reseller_totals_match(before: State, after: State) -> Bool {
  after.domains.totals_match(
    before.domains,
    key: domain => domain.reseller,
    amount: domain => domain.budget.granted.storage_mb,
    totals: after.resellers,
    totals_before: before.resellers,
    total: reseller => reseller.budget.used.storage_mb,
  )
    and after.domains.totals_match(
      before.domains,
      key: domain => domain.reseller,
      amount: domain => domain.budget.granted.addresses,
      totals: after.resellers,
      totals_before: before.resellers,
      total: reseller => reseller.budget.used.addresses,
    )
}
