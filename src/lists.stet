// Finds the lists that name an address, and takes it off many of them in one change.
part of routing

// Aliases and forwarding rules by their address, and catch-alls by their domain.
pub data Lists { addresses: List<Address>, catch_alls: List<DomainName> }

// All that have this address among their own targets.
pub fn Routes.lists_naming(self, target: Address) -> Lists {
  Lists {
    addresses: @table.all_with_key(it => it.target, target).keys(),
    catch_alls: @fallbacks.all_with_key(it => it.target, target).keys(),
  }
}

// The same, without a look at any domain but these.
pub fn Routes.lists_in(self, domains: [DomainName], target: Address) -> Lists {
  Lists {
    addresses: domains.flat_map(domain => @addresses_naming(target, domain)),
    catch_alls: domains.filter(domain => @catch_all_names(target, domain)),
  }
}

fn Routes.addresses_naming(self, target: Address, domain: DomainName) -> List<Address> {
  @table
    .all_with_key(it => it.target, target)
    .from(Address { domain, local: names.lowest_local })
    .through(Address { domain, local: names.highest_local })
    .keys()
}

fn Routes.catch_all_names(self, target: Address, domain: DomainName) -> Bool {
  @fallbacks.read(domain, it => it is :targets(targets) and targets.has(target)) == true
}

pub fn Routes.count_lists_naming(self, target: Address) -> Int {
  @table.count_by(it => it.target, target) + @fallbacks.count_by(it => it.target, target)
}

// Takes the leaver off all of these lists, or none. Only the end result is checked, since one list
// may lose a recipient as it gains one through another.
pub fn Routes.take_off(edit self, leaver: Address, lists: Lists, may_name: fn(Address) -> Bool) {
  changed = @without(leaver, lists)

  // There's no new hop, so no new circle. But a mailbox whose forwarding has ended gets its mail.
  new_recipients =
    lists.addresses.filter(it => not changed.table.has(it) and not @is_recipient(:at(it)))
  if not new_recipients.is_empty() {
    affected = changed.upstream(nodes_at(new_recipients))
    changed.check_counts(affected.keys(), may_name)
  }

  self = changed
}

fn Routes.without(self, leaver: Address, lists: Lists) -> Routes {
  var changed = copy self
  for address in lists.addresses {
    var route = @table.get(address) else panic("a list that was found exists")
    route.targets.retain(it => it != leaver)
    if route.targets.is_empty() and @addresses.get(address)?.kind is some(:mailbox(_)) {
      changed.table.remove(address)
    } else {
      changed.table.put(address, route)
    }
  }

  for domain in lists.catch_alls {
    some(:targets(targets)) = @fallbacks.get(domain) else panic("a list that was found exists")
    changed.fallbacks.put(domain, :targets(targets.filter(it => it != leaver)))
  }

  changed
}
