// A service that manages mailboxes, aliases and forwarding under nested quotas.
//
// What must never happen (NOTES.md), and what stops it:
// - More is handed out than was given. A Budget's type forbids it, and `State.rules` keeps each
//   budget equal to the sum of its shares.
// - A reseller adds domains or tokens that no allowance covers. `State.rules` limits both.
// - Mail to any name goes in a circle, or reaches too many. Only the module routing can change an
//   address, a route or a fallback. It checks all that leads there, in the same change, with
//   upstream.stet, walks.stet and counting.stet.
// - A fallback takes mail from an address that exists. `fallbacks_leave_addresses_alone` says not.
// - Others' aliases stop someone from taking a target off a list. `Routes.set` claims that such a
//   change succeeds, and doesn't look at them. `any_address_can_be_emptied` adds that even the last
//   target can go. `Routes.set_fallback` and `any_fallback_can_be_emptied` say the same of a
//   fallback, and `Routes.take_off` of many lists at once.
// - A fair change runs out of time because lists and domains multiply. namesakes.stet and
//   rest_cache.stet keep a walk up the routes in proportion to what's stored, and test/shapes.stet
//   tries that.
// - An operator can't find the list that's in the way. model.tests follows senders to every one.
// - Taking an address off my lists misses one, drops another target or misreports what changed.
//   `memberships.take_off` claims the last two never happen, and model.tests looks for the first.
// - A caller is shown someone else's address. Only a preview, a refusal or a list of senders
//   replies with what's found along a chain. `preview`, `take_off`, `limits.save` and each
//   `reroute` claim just what the first two show, and `senders.list` that only an operator gets the
//   last, for an address or a fallback.
// - Someone sees or changes what they don't manage. Handlers go through access.stet, and
//   `State.rules` refuses such a change whichever route tries.
// - A suspension is got around. `State.check_caller` refuses a suspended token's write, and
//   `State.rules` refuses that too, and any change by which a reseller undoes an operator's.
// - Nobody can tell who suspended an account, or lifted that. `suspensions.set` logs each, and
//   model.tests reads the log after every step.
// - A change is lost, or half made. Each request makes one `database.write`.
// - The tables disagree, as when an alias has no route. `State.rules` refuses such a change.

import cores
import settings
import system
import server/config
import server/http
import server/saved_state
import ./addresses
import ./domains
import ./fallbacks
import ./limits
import ./memberships
import ./preview
import ./refusals
import ./resellers
import ./senders
import ./state { database }
import ./suspensions
import ./tokens

fn add_routes(edit router: http.Router<Text>) {
  resellers.add_routes(edit router)
  domains.add_routes(edit router)
  addresses.add_routes(edit router)
  fallbacks.add_routes(edit router)
  memberships.add_routes(edit router)
  preview.add_routes(edit router)
  senders.add_routes(edit router)
  limits.add_routes(edit router)
  suspensions.add_routes(edit router)
  tokens.add_routes(edit router)
  router.health("/healthz", () => true)
}

fn main() {
  system.private_file_modes()  // so that this machine's other users can't read what it saves
  host = settings.host("HOST") else "127.0.0.1"
  port = settings.port("PORT") else 8080
  operators = config.tokens_from_env("OPERATOR_TOKENS")
  http_config = http.Config {
    max_body: 65_536,
    // The log is the audit history. A route that adds something logs the name from its body itself.
    logged_params: ["reseller", "domain", "name", "id"],
  }

  // Check the settings first, since opening the data may upgrade it, and that can't be undone.
  http_config.validate(host)
  with saved_state.Store = database.open() {
    cores.each(config.core_count(port), _ => {
      http.serve(
        host,
        port,
        http_config,
        request => tokens.sign_in(operators, request),
        refusals.respond,
        add_routes,
        store: database.upkeep(),
      )
    })
  }
}
