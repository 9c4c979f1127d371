// Finds the lists that name an address, and takes it off many of them in one change.
part of routing

// Aliases and forwarding rules by their address, and catch-alls by their domain.
pub data Lists { addresses: List<Address>, catch_alls: List<DomainName> }

// ## What taking off means

pub spec fn Routes.route_has(self, address: Address, target: Address) -> Bool {
  @row(address) is some(route) and route.targets.has(target)
}

pub spec fn Routes.catch_all_has(self, domain: DomainName, target: Address) -> Bool {
  @fallbacks.row(domain) is some(:targets(targets)) and targets.has(target)
}

// Whether this is a mailbox that keeps no copy, and forwards to nobody else.
pub spec fn Routes.only_forwards_to(self, address: Address, target: Address) -> Bool {
  @addresses.row(address)?.kind is some(:mailbox(_))
    and @row(address) is some(route)
    and not route.keeps_copy
    and route.targets.all(it => it == target)
}

// Whether this route is as before but for the leaver, or was a forwarding to nobody else and ended.
pub spec fn Routes.route_lost(self, before: Routes, address: Address, leaver: Address) -> Bool {
  was = before.row(address) else return false
  others = was.targets.filter(it => it != leaver)
  if others.is_empty() and before.addresses.row(address)?.kind is some(:mailbox(_)) {
    return @row(address) is none
  }

  @row(address) is some(now) and now.targets == others and now.keeps_copy == was.keeps_copy
}

pub spec fn Routes.catch_all_lost(
  self,
  before: Routes,
  domain: DomainName,
  leaver: Address,
) -> Bool {
  before.fallbacks.row(domain) is some(:targets(was))
    and @fallbacks.row(domain) is some(:targets(now))
    and now == was.filter(it => it != leaver)
}

// Whether these lists have lost the leaver, and all else is as before.
pub spec fn Routes.is_without(self, before: Routes, leaver: Address, lists: Lists) -> Bool {
  identical(self, Routes { ..before, table: @table, fallbacks: @fallbacks })
    and (every address: Address {
      if lists.addresses.has(address) {
        @route_lost(before, address, leaver)
      } else {
        @row(address) == before.row(address)
      }
    })
    and every domain: DomainName {
      if lists.catch_alls.has(domain) {
        @catch_all_lost(before, domain, leaver)
      } else {
        @fallbacks.row(domain) == before.fallbacks.row(domain)
      }
    }
}

// ## Finding

// All that have this address among their own targets.
pub fn Routes.lists_naming(self, target: Address) -> Lists {
  claim every address: Address { result.addresses.has(address) == @route_has(address, target) }
  claim every domain: DomainName {
    result.catch_alls.has(domain) == @catch_all_has(domain, target)
  }

  Lists {
    addresses: @table.all_with_key(it => it.target, target).keys(),
    catch_alls: @fallbacks.all_with_key(it => it.target, target).keys(),
  }
}

// The same, without a look at any domain but these.
pub fn Routes.lists_in(self, domains: [DomainName], target: Address) -> Lists {
  claim every address in result.addresses { @route_has(address, target) }
  claim every domain: DomainName {
    result.catch_alls.has(domain) == (domains.has(domain) and @catch_all_has(domain, target))
  }

  Lists {
    addresses: domains.flat_map(domain => @addresses_naming(target, domain)),
    catch_alls: domains.filter(domain => @catch_all_names(target, domain)),
  }
}

// That this misses none is only tested, since no proof was found of what the range keeps.
fn Routes.addresses_naming(self, target: Address, domain: DomainName) -> List<Address> {
  claim every address in result { @route_has(address, target) }

  @table
    .all_with_key(it => it.target, target)
    .from(Address { domain, local: names.lowest_local })
    .through(Address { domain, local: names.highest_local })
    .keys()
}

fn Routes.catch_all_names(self, target: Address, domain: DomainName) -> Bool {
  @fallbacks.read(domain, it => it is :targets(targets) and targets.has(target)) == true
}

pub fn Routes.count_lists_naming(self, target: Address) -> Int {
  @table.count_by(it => it.target, target) + @fallbacks.count_by(it => it.target, target)
}

// ## Changing

// Takes the leaver off all of these lists, or none. Only the end result is checked, since one list
// may lose a recipient as it gains one through another.
pub fn Routes.take_off(edit self, leaver: Address, lists: Lists, may_name: fn(Address) -> Bool) {
  claim if (old self).has_no_circle() { @has_no_circle() }
  claim if (old self).is_within_limit() { @is_within_limit() }
  claim if succeeds { @is_without(old self, leaver, lists) } else { identical(self, old self) }
  claim never fails :circle(_)
  claim if fails :too_many(some(named)) { (old self).can_name(named, may_name) }

  // Only a change that would break a rule is refused, and the refusal is the right one.
  claim if (old self).has_no_circle() and (old self).is_within_limit() and fails refusal {
    any changed: Routes {
      changed.is_without(old self, leaver, lists) and changed.calls_for(refusal, may_name)
    }
  }

  // Cutting back always works, and others' aliases can't make it run out of time.
  claim if every address in lists.addresses { not (old self).only_forwards_to(address, leaver) } {
    succeeds
      and Routes.just_above_address never called
      and Routes.rows_naming never called
      and counting.over_limit never called
  }

  changed = @without(leaver, lists)

  // There's no new hop, so no new circle. But a mailbox whose forwarding has ended gets its mail.
  new_recipients =
    nodes_at(lists.addresses.filter(it => not changed.table.has(it) and not @is_recipient(:at(it))))
  proof taking_off_adds_no_hop(self, changed, leaver, lists)
  proof fewer_hops_make_no_path(self, changed)
  prove every node in new_recipients {
    node is :at(address) and lists.addresses.has(address) and @only_forwards_to(address, leaver)
  }

  prove new_recipients.is_empty() or new_recipients.has(new_recipients[0])
  if new_recipients.is_empty() {
    proof cutting_back_is_safe(self, changed)
  } else {
    affected = changed.upstream(new_recipients)
    proof only_new_recipients_matter(self, changed, affected.keys())
    changed.check_counts(affected.keys(), may_name)
  }

  self = changed
}

fn Routes.without(self, leaver: Address, lists: Lists) -> Routes {
  claim result.is_without(self, leaver, lists)

  var changed = copy self
  for done, address in lists.addresses {
    invariant every each: Address {
      if lists.addresses[..done].has(each) {
        changed.route_lost(self, each, leaver)
      } else {
        changed.row(each) == @row(each)
      }
    }

    var route = @table.get(address) else panic("a list that was found exists")
    route.targets.retain(it => it != leaver)
    if route.targets.is_empty() and @addresses.get(address)?.kind is some(:mailbox(_)) {
      changed.table.remove(address)
    } else {
      changed.table.put(address, route)
    }
  }

  for done, domain in lists.catch_alls {
    invariant every each: DomainName {
      if lists.catch_alls[..done].has(each) {
        changed.catch_all_lost(self, each, leaver)
      } else {
        changed.fallbacks.row(each) == @fallbacks.row(each)
      }
    }

    some(:targets(targets)) = @fallbacks.get(domain) else panic("a list that was found exists")
    changed.fallbacks.put(domain, :targets(targets.filter(it => it != leaver)))
  }

  changed
}
