// Finds whether a list has a name that a domain lacks, for a step up from that domain's rest.
//
// One list may name thousands of domains, and a walk mustn't read it again for each. So its first
// reading is just for the domain that's asked about, which is quicker, and its second is for all.
part of routing

data RestCache {
  read_once: Set<Node> = Set(),
  // For each list that was read twice, the domains that lack one of its names.
  lacking: Map<Node, Set<DomainName>> = Map(),
}

// Whether this node, which names the domain, sends to its rest or to a name that it lacks.
fn RestCache.sends_to_rest(edit self, routes: Routes, node: Node, domain: DomainName) -> Bool {
  proved require @is_sound(routes)
  claim @is_sound(routes)
  claim if routes.uses_rest(node, domain) { result }

  if @lacking.get(node) is some(domains) { return domains.has(domain) }

  // Whatever names the domain and isn't a list is an alias domain of it.
  :listed(route) = routes.way(node) else return true
  if @read_once.add(node) { return routes.has_missing_name(route.targets, domain) }

  @lacking[node] = routes.domains_lacking(route.targets)
  @lacking[node].has(domain)
}

// Each domain that lacks one of these names.
fn Routes.domains_lacking(self, targets: [Address]) -> Set<DomainName> {
  claim every domain: DomainName {
    if @has_missing_name(targets, domain) { result.has(domain) }
  }

  Set.of(targets.filter(target => @is_missing(target)).map(target => target.domain))
}
