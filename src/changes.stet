// Changes one address, one fallback or the limit, unless that would make a circle or put some name
// over the limit.
part of routing

// Saves an address and its route. With none, either is taken away. That's checked too, if the
// address then becomes a recipient, or is left to its domain's fallback.
pub fn Routes.set(
  edit self,
  address: Address,
  entry: Entry?,
  route: Route?,
  may_name: fn(Address) -> Bool,
) {
  claim if (old self).has_no_circle() { @has_no_circle() }
  claim if (old self).is_within_limit() { @is_within_limit() }
  claim if fails { identical(self, old self) }
  claim if succeeds {
    @row(address) == route and @table.differs_only_at(old @table, address)
  }

  claim if succeeds {
    @addresses.row(address) == entry and @addresses.differs_only_at(old @addresses, address)
  }

  claim identical(@fallbacks, old @fallbacks)
  claim if fails :circle(named) { is_from(named, route?.targets) }
  claim if fails :too_many(some(named)) {
    may_name(named)
      and if named == address { entry is not none } else { (old self).can_name(named, may_name) }
  }

  // Only a change that would break a rule is refused, and the refusal is the right one.
  claim if (old self).has_no_circle() and (old self).is_within_limit() and fails refusal {
    any changed: Routes {
      changed.is_edit_of(old self, address)
        and changed.row(address) == route
        and changed.addresses.row(address) == entry
        and changed.calls_for(refusal, may_name)
    }
  }

  // Cutting a route back always works, and others' aliases can't make it run out of time.
  claim if (old self).is_cut_back_by(address, entry, route) {
    succeeds
      and Routes.just_above_address never called
      and Routes.rows_naming never called
      and counting.over_limit never called
  }

  changed = @with_address(address, entry, route)
  if @is_cutting_back(address, entry, route) {
    proof cutting_an_address_back(self, changed, address)
    self = changed
    return
  }

  node = Node.at(address)
  affected = changed.upstream([copy node])
  proof an_address_is_one_node(self, changed, address)
  proof only_upstream_matters(self, changed, node, affected.keys())
  proof targets_show_circles(self, changed, node, affected.keys())
  if changed.first_into_circle(changed.targets(node), affected) is some(back) {
    fail Refusal.circle(if route is not none and back is :at(target) { target } else { none })
  }

  changed.check_counts(affected.keys(), may_name)
  self = changed
}

// Only a row that differs is written, since a route may be long.
fn Routes.with_address(self, address: Address, entry: Entry?, route: Route?) -> Routes {
  claim result.is_edit_of(self, address)
  claim result.row(address) == route and result.table.differs_only_at(@table, address)
  claim result.addresses.row(address) == entry
    and result.addresses.differs_only_at(@addresses, address)

  var changed = copy self
  if @addresses.get(address) != entry {
    if entry is some(new) {
      changed.addresses.put(address, new)
    } else {
      changed.addresses.remove(address)
    }
  }

  if @get(address) != route {
    if route is some(new) { changed.table.put(address, new) } else { changed.table.remove(address) }
  }

  changed
}

fn Routes.is_cutting_back(self, address: Address, entry: Entry?, route: Route?) -> Bool {
  claim result == @is_cut_back_by(address, entry, route)

  was_recipient = @is_recipient(:at(address))
  new = route
    else return was_recipient and (entry is not none or not @fallbacks.has(address.domain))
  known = Set.of(@targets(:at(address)))
  (was_recipient or not new.keeps_copy) and new.targets.all(target => known.has(:at(target)))
}

// Gives a domain a fallback, or with none, ends it.
pub fn Routes.set_fallback(
  edit self,
  domain: DomainName,
  fallback: Fallback?,
  may_name: fn(Address) -> Bool,
) {
  claim if (old self).has_no_circle() { @has_no_circle() }
  claim if (old self).is_within_limit() { @is_within_limit() }
  claim if fails { identical(self, old self) }
  claim identical(self, Routes { ..old self, fallbacks: @fallbacks })
  claim if succeeds {
    @fallbacks.row(domain) == fallback and @fallbacks.differs_only_at(old @fallbacks, domain)
  }

  claim if fails :circle(named) { is_from(named, catch_all_targets(fallback)) }
  claim if fails :too_many(some(named)) { (old self).can_name(named, may_name) }

  // Only a change that would break a rule is refused, and the refusal is the right one.
  claim if (old self).has_no_circle() and (old self).is_within_limit() and fails refusal {
    any changed: Routes {
      changed.is_fallback_edit_of(old self, domain)
        and changed.fallbacks.row(domain) == fallback
        and changed.calls_for(refusal, may_name)
    }
  }

  // Cutting back always works, and others' routing can't make it run out of time.
  claim if (old self).is_fallback_cut_back_by(domain, fallback) {
    succeeds
      and Routes.just_above_address never called
      and Routes.rows_naming never called
      and counting.over_limit never called
  }

  if @fallbacks.get(domain) == fallback { return }

  var changed = copy self
  if fallback is some(new) {
    changed.fallbacks.put(domain, new)
  } else {
    changed.fallbacks.remove(domain)
  }

  if @is_cutting_fallback_back(domain, fallback) {
    proof cutting_a_fallback_back(self, changed, domain)
    self = changed
    return
  }

  rest = Node.rest(domain)
  affected = changed.upstream([copy rest])
  proof a_fallback_is_the_rest(self, changed, domain)
  proof only_upstream_matters(self, changed, rest, affected.keys())

  // An alias domain sends each name its own way, so a circle may pass through any list above it.
  is_alias_domain = fallback is some(:domain(_))
  proof {
    if is_alias_domain {
      circles_have_more_than_missing_names(changed)
    } else {
      targets_show_circles(self, changed, rest, affected.keys())
    }
  }

  starts = if is_alias_domain { affected.keys() } else { changed.targets(rest) }
  if changed.first_into_circle(starts, affected) is some(back) {
    fail Refusal.circle(if not is_alias_domain and back is :at(target) { target } else { none })
  }

  changed.check_counts(affected.keys(), may_name)
  self = changed
}

fn Routes.is_cutting_fallback_back(self, domain: DomainName, fallback: Fallback?) -> Bool {
  claim result == @is_fallback_cut_back_by(domain, fallback)

  some(:targets(targets)) = fallback else return false
  known = Set.of(@targets(:rest(domain)))
  targets.all(target => known.has(:at(target)))
}

pub fn Routes.set_max_recipients(edit self, limit: RecipientLimit, may_name: fn(Address) -> Bool) {
  claim if (old self).has_no_circle() { @has_no_circle() }
  claim if (old self).is_within_limit() { @is_within_limit() }
  claim @max_recipients == if succeeds { limit } else { old @max_recipients }
  claim identical(self, Routes { ..old self, max_recipients: @max_recipients })
  claim never fails :circle(_)
  claim if fails :too_many(some(named)) { (old self).can_name(named, may_name) }
  claim if (old self).has_no_circle() and fails refusal {
    Routes { ..old self, max_recipients: limit }.calls_for(refusal, may_name)
  }

  var changed = copy self
  changed.max_recipients = limit
  proof only_routes_matter(self, changed)
  if limit < @max_recipients {
    changed.check_counts(
      nodes_at(@table.all().keys()) + rests_of(@fallbacks.all().keys()),
      may_name,
    )
  }

  self = changed
}

// Fails if any of these nodes is over the limit. There must be no circle.
fn Routes.check_counts(self, nodes: [Node], may_name: fn(Address) -> Bool) {
  claim never fails :circle(_)
  claim if succeeds and @is_only_over_at(nodes) { @is_within_limit() }

  claim if fails :too_many(some(named)) { @can_name(named, may_name) }
  claim if @has_no_circle() and @is_only_over_at(nodes) and fails refusal {
    @calls_for(refusal, may_name)
  }

  proof missing_names_reach_no_more(self)
  over = counting.over_limit(self, nodes, @max_recipients)
  if not over.is_empty() {
    own = over.filter(
      node => node is :at(address) and @addresses.has(address) and may_name(address)
    )
    fail Refusal.too_many(@lowest(own))
  }
}
