// The routes by which an operator finds who sends to an address, or to a domain's fallback.
//
// The senders of an address have it among their own targets, or pass it on as an alias domain. The
// senders of a fallback, here the `rest` of its domain, do that with a name that the domain lacks.
// Either list has the addresses first, and then the fallbacks.
import json { Json }
import server/http { Request, SignedIn }
import server/store
import server/verbs { Verbs }
import ./access
import ./names { Address, DomainName, LocalPart }
import ./paging { Listing, Paging }
import ./routing { Node, Routes }
import ./state { database, Actor, State }

pub fn add_routes(edit router: http.Router<Text>) {
  router.read("GET /domains/:domain/addresses/:name/senders", list_for_address)
  router.read("GET /domains/:domain/fallback/senders", list_for_fallback)
}

pub type SenderView = address(Address) | fallback(DomainName)
pub SenderView is Json

fn list_for_address(
  caller: SignedIn<Text>,
  request: Request,
  domain: DomainName,
  name: LocalPart,
  paging: Paging,
) -> Listing<SenderView> {
  node = Node.at(Address { domain, local: name })
  database.read(request, state => list(state, access.reader(state, caller), node, paging))
}

fn list_for_fallback(
  caller: SignedIn<Text>,
  request: Request,
  domain: DomainName,
  paging: Paging,
) -> Listing<SenderView> {
  database.read(request, state => list(state, access.reader(state, caller), :rest(domain), paging))
}

// Once the addresses have all been listed, a cursor is this and the last fallback listed, if any.
// The store's own cursors have no dot.
const fallback_cursor = "fallback."

fn list(state: State, actor: Actor, node: Node, paging: Paging) -> Listing<SenderView> {
  // These may be any customer's addresses.
  claim if succeeds { actor is :operator }

  _ = access.domain(state, actor, node.domain())
  access.permit_operator(actor)
  last_fallback = paging.cursor.strip_prefix(fallback_cursor)
  var items = List<SenderView>()
  if last_fallback is none {
    page = addresses_sending_to(state.routes, node, paging)
    items = page.items.map(from => SenderView.address(from))
    if page.next is not none { return Listing { items, next: page.next } }
  }

  // One more than there's room for shows whether another page follows.
  (after, room) = (DomainName.read(last_fallback else ""), paging.limit - items.size)
  domains = fallbacks_sending_to(state.routes, node, after, room + 1)
  shown = domains.first_items(room)
  items.append(shown.map(domain => SenderView.fallback(domain)))
  if domains.size <= room { return Listing { items, next: none } }
  Listing { items, next: "{fallback_cursor}{shown.last()?.text() else ""}" }
}

fn addresses_sending_to(routes: Routes, node: Node, paging: Paging) -> store.Page<Address> {
  match node {
    :at(address) => {
      rows = routes.table.all_with_key(it => it.target, address)
      rows.page(paging.cursor, paging.limit, (from, _) => some(from))
    }
    :rest(domain) => {
      rows = routes.table.all_with_key(it => it.target_domain, domain)
      rows.page(paging.cursor, paging.limit, (from, route) => {
        if routes.has_missing_name(route.targets, domain) { some(from) } else { none }
      })
    }
  }
}

// The first `count` domains, after the one given, whose fallbacks are senders.
fn fallbacks_sending_to(
  routes: Routes,
  node: Node,
  after: DomainName?,
  count: Int,
) -> List<DomainName> {
  var found = List<DomainName>()
  aliases = routes.fallbacks.all_with_key(it => it.alias_of, node.domain()).after(after)
  match node {
    :at(address) => {
      for row in aliases {
        if found.size == count { break }
        if routes.is_missing(Address { domain: row.key(), local: address.local }) {
          found.push(row.key())
        }
      }

      catch_alls = routes.fallbacks.all_with_key(it => it.target, address).after(after)
      found.append(catch_alls.limit(count).keys())
    }
    :rest(domain) => {
      for row in routes.fallbacks.all_with_key(it => it.target_domain, domain).after(after) {
        if found.size == count { break }
        if row.read(it => it is :targets(targets) and routes.has_missing_name(targets, domain)) {
          found.push(row.key())
        }
      }

      found.append(aliases.limit(count).keys())
    }
  }

  found.sort()
  found.truncate(count)
  found
}
