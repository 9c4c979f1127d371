// Allowances of storage and addresses, and how much of one has been handed out.
import json { Json }

pub type Amount = Int where 0 <= it <= 1_000_000_000_000

pub data Allowance is Json { storage_mb: Amount, addresses: Amount }

pub const nothing_allowed = Allowance { storage_mb: 0, addresses: 0 }

// What a reseller or a domain was granted, and how much of that it has handed out.
pub data Budget { granted: Allowance, used: Allowance = nothing_allowed }
  where used.storage_mb <= granted.storage_mb and used.addresses <= granted.addresses
