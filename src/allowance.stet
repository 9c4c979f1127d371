// Allowances of storage and addresses, and how much of one has been handed out.
import error
import json { Json }

pub type Amount = Int where 0 <= it <= 1_000_000_000_000

pub data Allowance is Json { storage_mb: Amount, addresses: Amount }

pub const nothing_allowed = Allowance { storage_mb: 0, addresses: 0 }

// What a reseller or a domain was granted, and how much of that it has handed out.
pub data Budget { granted: Allowance, used: Allowance = nothing_allowed }
  where used.storage_mb <= granted.storage_mb and used.addresses <= granted.addresses

pub fn Budget.regranted(self, granted: Allowance) -> Budget {
  claim fails == (granted.storage_mb < @used.storage_mb or granted.addresses < @used.addresses)
  claim if succeeds { result.granted == granted and result.used == @used }

  if granted.storage_mb < @used.storage_mb or granted.addresses < @used.addresses {
    fail error.conflict(
      "{@used.storage_mb} MB and {@used.addresses} addresses are already handed out.",
      code: "allowance_in_use",
    )
  }

  Budget { granted, used: @used }
}
