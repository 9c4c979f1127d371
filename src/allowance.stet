// Allowances of storage and addresses, and how much of one has been handed out.
import error
import json { Json }

pub type Amount = Int where 0 <= it <= 1_000_000_000_000

pub data Allowance is Json { storage_mb: Amount, addresses: Amount }

pub const nothing_allowed = Allowance { storage_mb: 0, addresses: 0 }

// What a reseller or a domain was granted, and how much of that it has handed out.
pub data Budget { granted: Allowance, used: Allowance = nothing_allowed }
  where used.storage_mb <= granted.storage_mb and used.addresses <= granted.addresses

pub fn Budget.regranted(self, granted: Allowance) -> Budget {
  claim fails == (granted.storage_mb < @used.storage_mb or granted.addresses < @used.addresses)
  claim if succeeds { result.granted == granted and result.used == @used }

  if granted.storage_mb < @used.storage_mb or granted.addresses < @used.addresses {
    fail error.conflict(
      "{@used.storage_mb} MB and {@used.addresses} addresses are already handed out.",
      code: "allowance_in_use",
    )
  }

  Budget { granted, used: @used }
}

// Takes back one share of this budget, and hands out another in its place. To add or remove a
// share, pass `nothing_allowed` as the other.
pub fn Budget.reshared(self, from: Allowance, to: Allowance) -> Budget {
  // Whatever fits is accepted.
  claim succeeds
    == (@used.storage_mb - from.storage_mb + to.storage_mb <= @granted.storage_mb
      and @used.addresses - from.addresses + to.addresses <= @granted.addresses)

  storage_mb = @used.storage_mb - from.storage_mb + to.storage_mb
  if storage_mb > @granted.storage_mb {
    over = storage_mb - @granted.storage_mb
    fail error.conflict("That's {over} MB more than is left.", code: "storage_exceeded")
  }

  addresses = @used.addresses - from.addresses + to.addresses
  if addresses > @granted.addresses {
    over = addresses - @granted.addresses
    fail error.conflict("That's {over} more addresses than are left.", code: "addresses_exceeded")
  }

  Budget { granted: @granted, used: Allowance { storage_mb, addresses } }
}
