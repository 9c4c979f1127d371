// What's stored for each address that exists.
import server/store
import ./allowance { Allowance, Amount }
import ./names { Address, DomainName }

// An alias's targets and a mailbox's forwarding are in its `routing.Route`.
pub type Kind = mailbox(storage_mb: Amount) | alias

// An address that exists. It repeats its key's domain, since `totals_match` isn't given keys.
pub data Entry { domain: DomainName, kind: Kind }

// How much of its domain's allowance an address takes.
pub fn Entry.share(self) -> Allowance {
  match @kind {
    :mailbox(storage_mb) => Allowance { storage_mb, addresses: 1 }
    :alias => Allowance { storage_mb: 0, addresses: 1 }
  }
}

pub data EntryIndexes { domain: store.Index<DomainName> }

pub EntryIndexes is store.Indexes<Address, Entry> {
  fn add_keys(edit self, address: Address, _entry: Entry) { @domain.add(address.domain) }
}
