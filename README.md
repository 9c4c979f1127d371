# Domain Alias and Quota Manager

An HTTP service where resellers and domain administrators manage mailboxes, aliases and forwarding
under nested quotas. It stores the configuration, and carries no mail.

Operators grant resellers allowances of storage and addresses, resellers divide them among domains,
and each domain's administrators add mailboxes and aliases. Each of those takes one address, and a
mailbox takes its size in storage too. For one more address, a domain may have a fallback, which
routes every name that it doesn't have. A change is refused if it would overspend an allowance, send
mail in a circle, or make any name reach more recipients than the limit, which starts at 100.
NOTES.md has the finer rules.

## Running it

    stet build
    export OPERATOR=$(od -An -N24 -tx1 /dev/urandom | tr -d ' \n')
    OPERATOR_TOKENS=olga:$OPERATOR tmp/main

`OPERATOR_TOKENS` is a list of `name:token` pairs, with commas between them. `HOST` and `PORT` say
where to listen (127.0.0.1:8080), `HOSTS` lists the server's public names, and `DATA` is the folder
for its data (data/). The log is the audit history: it has the caller, the route and the subject of
each write, but not the values. It names an operator by name, and anyone else by their token's id.

From another shell that has the same `OPERATOR`:

    api() { curl -s -H "authorization: Bearer $TOKEN" "127.0.0.1:8080$@"; echo; }
    TOKEN=$OPERATOR
    api /resellers --json '{"name":"north","allowance":{"storage_mb":50000,"addresses":500}}'
    api /resellers/north/domains --json '{"name":"example.com","allowance":{"storage_mb":5000,"addresses":20}}'

    TOKEN=$(api /domains/example.com/tokens --json '{"label":"Ann"}' | sed 's/.*"token":"\([^"]*\)".*/\1/')
    api /domains/example.com/mailboxes --json '{"name":"ann","storage_mb":1000}'
    api /domains/example.com/aliases --json '{"name":"info","targets":["ann@example.com","bo@example.org"]}'
    api /domains/example.com/addresses/info/preview
    # {"mailboxes":["ann@example.com"],"undeliverable":[],"elsewhere":["bo@example.org"]}
    api /domains/example.com/mailboxes/ann/forwarding -X PUT --json '{"targets":["info@example.com"],"keep_copy":true}'
    # {"error":"circle","message":"Mail would go around in a circle.","address":"info@example.com"}

## The API

Send a token as `authorization: Bearer …`. "Who" is the lowest role that may call a route on its own
account, and those above it may too. Someone else's reseller or domain gets 404.

| Route | Who | Body |
|-|-|-|
| `GET /healthz` | anyone | |
| `GET /me`, `GET /limits` | administrator | |
| `PUT /limits` | operator | `max_recipients`, from 1 to 10,000 |
| `GET`, `POST /resellers` | operator | `name`, `allowance` |
| `GET /resellers/R` | reseller | |
| `DELETE /resellers/R` | operator | |
| `PUT /resellers/R/allowance` | operator | `storage_mb`, `addresses` |
| `PUT /resellers/R/suspension` | operator | `suspended` |
| `GET`, `POST /resellers/R/tokens`, `DELETE …/tokens/ID` | operator | `label` |
| `GET`, `POST /resellers/R/domains` | reseller | `name`, `allowance` |
| `GET /domains/D` | administrator | |
| `DELETE /domains/D` | reseller | |
| `PUT /domains/D/allowance` | reseller | `storage_mb`, `addresses` |
| `PUT /domains/D/suspension` | reseller | `suspended` |
| `GET`, `POST /domains/D/tokens`, `DELETE …/tokens/ID` | reseller | `label` |
| `PUT`, `DELETE /domains/D/fallback` | administrator | `domain` or `targets` |
| `GET /domains/D/addresses` | administrator | |
| `GET`, `DELETE /domains/D/addresses/NAME` | administrator | |
| `GET /domains/D/addresses/NAME/preview` | administrator | |
| `GET /domains/D/addresses/NAME/senders` | operator | |
| `DELETE /domains/D/addresses/NAME/memberships` | administrator | |
| `POST /domains/D/mailboxes` | administrator | `name`, `storage_mb` |
| `PUT /domains/D/mailboxes/NAME/storage` | administrator | `storage_mb` |
| `PUT`, `DELETE /domains/D/mailboxes/NAME/forwarding` | administrator | `targets`, `keep_copy` |
| `POST /domains/D/aliases` | administrator | `name`, `targets` |
| `PUT /domains/D/aliases/NAME/targets` | administrator | `targets` |

- **A list** takes `?limit=` and `?cursor=`, and returns its `items` and the `next` cursor.
- **A new token** is shown once. A write that repeats an `idempotency-key` header within a day isn't
  done twice. It gets the first reply, or 409 `already_done` if that had a token or wasn't kept.
- **Domains and tokens are limited.** Adding a domain that nothing else refuses gets 409
  `too_many_domains` if the reseller already has as many as its allowance has addresses. A domain
  with 20 tokens or more gets 409 `too_many_tokens` for another. Only adding is refused: what exists
  keeps working, and an allowance can be lowered to fewer addresses than there are domains.
- **To empty an address,** send `"targets": []` for an alias that exists, or that and
  `"keep_copy": false` as a mailbox's forwarding. No other alias can get that refused. The address
  then delivers to nobody and counts as no recipient, but keeps its share of the allowance. Giving
  it targets, ending its forwarding and removing it are checked as usual. A new alias needs targets.
- **A fallback** is `{"domain":"E"}`, which sends a missing NAME@D on to NAME@E, or
  `{"targets":[…]}`, a catch-all. E needn't be hosted here. A missing name then acts as an alias, but
  isn't listed. An address that exists never uses the fallback, and `*` is an ordinary name. A
  domain is shown with its `fallback`, and can't be removed until that's ended. Setting, replacing
  and ending one are checked, and so is adding or removing an address under one. But nobody else's
  routing can get it refused to drop some of a catch-all's targets, or to replace any fallback with
  `{"targets":[]}`, under which a missing name is no recipient.
- **A preview** follows a message through every domain and fallback. It's for an address that
  exists, or for any name in a domain that has a fallback. It lists the caller's `mailboxes` that
  get the message, and in `undeliverable`, the caller's emptied addresses that it reaches, even the
  one previewed. Beyond those it considers only the address previewed, the targets of the caller's
  addresses and catch-alls on the way, and where the caller's alias domains pass any of those. Such
  a name is `elsewhere` if it's outside the caller's domains, and `undeliverable` if it's missing
  from one that has no fallback or an emptied one. A preview neither lists nor counts other
  customers' recipients.
- **An address's senders** are the aliases and mailboxes, in any domain, that have it among their
  own targets. Each of those items is an `address`. After them, in order of name, comes a `fallback`
  for each domain whose catch-all names it, or that's an alias domain of D and lacks NAME. NAME
  needn't exist, but D must.
- **To take an address off your lists,** delete its `memberships`. NAME@D goes from the targets of
  every alias, forwarding rule and catch-all in the domains that you manage, and the other targets
  keep their order. NAME needn't exist, but D must. The address itself stays, and so does the same
  name at an alias domain. An alias or a catch-all with no targets left stays, emptied. A forwarding
  rule with none left ends. If it kept no copy, that's checked as usual, and `too_many_recipients`
  leaves every list as it was. Empty that forwarding and try again. The reply's `removed_from` has
  each list that changed, in the form and order of senders, and isn't paged.
- **A suspension** gives 403 `suspended` to every write by the account's tokens, and for a reseller,
  by its domains' tokens too. They still read, mail is routed as before, and each domain's own
  `suspended` stays as it was. Once an operator has suspended a domain, even one that was suspended
  already, its reseller gets 403 `forbidden` for lifting that or removing the domain.
- **An error** has a code in `error`, and a `message`. The codes for 409 are `taken`, `not_empty`,
  `storage_exceeded`, `addresses_exceeded`, `allowance_in_use`, `too_many_domains`,
  `too_many_tokens`, `circle` and `too_many_recipients`. A `circle` has the `address` of a target
  just sent that leads back, if any were sent. `too_many_recipients` has one of the caller's own
  existing addresses that would be over the limit, if any would. A change whose checks cost too much
  gets 422 and `over_cpu`, or 413 and `over_memory`.

## Limits

- That a change is refused may hint at hidden chains, since the checks follow them. By trying
  changes, a caller can learn that an address they've guessed leads back to them, or shares a
  recipient with their own alias. Under a fallback, they can also learn that someone's list has a
  name that they've guessed. That's accepted, as the reply names nothing hidden.
- Another customer's alias or fallback can block any change to your address's targets or your
  fallback but cutting them back, by the limit on recipients or by what it costs to check. While you
  have a fallback, it can also block adding or removing an address. An operator settles that, and
  can find the alias by following an address's senders up the chain.
- Taking an address off your lists gets 422 or 413 if they're too long for one change, which is
  about half a million targets between them, or a fifth of that if their names are long, or some
  60,000 short lists. Each can still be cut back by itself. If it ends a forwarding that kept no
  copy, others' aliases can block it as above.
- A server whose memory is full may refuse any write with 507, even cutting back, until an operator
  adds more. Targets take no allowance, so one customer can fill it: about 100 lists of 10,000
  filled 256 MB.
- No rate is limited. An operator suspends a reseller that holds others up.
- Who owns a domain's name is checked outside this service.
- `ann+tea@` and `ann@` are different addresses.

## What's proved, and what's tested

The proofs take the store's word that it saves what it's given, one change at a time. They all start
from who the caller is, and finding that from a token is only tested. None says that a check ends in
time, so a fair change can still get 422 or 413, or 507 if the server is full (see Limits).

Proved, for every route that writes:
- A reseller's or a domain's `used` moves by exactly what's handed out or taken back. That it stays
  within the allowance is checked on every change.
- No domain is added that leaves its reseller with more domains than its allowance has addresses,
  and no token that leaves its domain with more than 20.
- No change makes a circle for any name, existing or not, or makes one reach more recipients than
  the limit.
- Only those who manage a domain change its addresses, forwarding and fallback. An account's
  allowance, suspension and tokens are only changed from above, and the limit only by an operator.
- Once a domain is recorded as suspended by an operator, nobody else lifts that or removes the
  domain. That an operator's request makes that record is only tested.
- Each alias has a list of targets, only an address that exists has one, and each address, domain
  and token belongs to an account that exists. A domain is charged for a fallback just when it has
  one, and no fallback outlasts its domain. That's true of a new server, and no change makes it
  false. The rows that a change touches are also checked at run time, but older rows aren't checked
  at startup.

Checked on every change, but not proved: no token writes while its account or its reseller is
suspended.

Proved, of the routing that the checks and previews follow: an address that exists gets its mail or
passes it on by its own targets alone, whatever fallbacks there are.

Proved, of the two functions through which the routes change one address or one fallback:
- They only say `circle` or `too_many_recipients` of a change that would really make a circle, or
  put some name over the limit. The routing table is also proved to refuse a new limit only if some
  name is over it. These take it that there's always some name that no domain has.
- The routing table accepts any change that only drops targets or a kept copy, and doesn't look at
  the aliases that lead there. Emptying an address is always such a change, and the rule about
  lists of targets allows it. The same goes for dropping a catch-all's targets, and for replacing
  any fallback with an emptied one. That the routes pass such a request on is only tested.
- An error names only a target that the caller has just sent, or an address that exists in their
  domains. A `circle` names one just when targets were sent. If any of the caller's addresses would
  be over the limit, a refusal for that names one, as NOTES.md says.
- The same address is named if hidden aliases are added above it, or are changed and stay above it.
  Nor does the choice depend on any alias that none of the caller's addresses leads to. Whether a
  change is refused at all does depend on hidden aliases (see Limits).

Proved, of the function that takes an address off the caller's lists:
- Each list that it finds loses that target and keeps the others in order, with its `keep_copy`. A
  forwarding with none left ends. Only the caller's lists change, and nothing does if it's refused.
- The reply names exactly the lists that changed. Their order is only tested.
- It finds each of the caller's catch-alls that names the address, and for an operator, each alias
  and forwarding too. That it finds all of those for a reseller or an administrator is only tested.
- It's only refused if taking the address off some of the caller's lists would put a name over the
  limit, and the error names no address but the caller's own.
- Unless a forwarding that kept no copy ends, the routing table accepts the change, and doesn't look
  at the aliases that lead to those lists. That finding the lists is quick, however many others
  have, was only measured by hand.

Proved, of the function that makes a preview:
- It answers for the caller's own addresses, and any name in a domain of theirs that has a fallback,
  and for no others.
- `mailboxes` is exactly the caller's mailboxes that would get the message. `undeliverable` and
  `elsewhere` are exactly as the API says above. Each list is sorted, and has no repeats.
- Each address shown is the one previewed, is the caller's own, or is on one of their own lists. Or
  else it has the name of one of those, at a domain of which the caller has an alias domain.

The proofs of errors and previews stop at the error and the lists. Writing the reply as JSON is only
tested. And they say which addresses a reply names, not what a caller can learn by trying guesses
(see Limits).

Proved, of the function that lists an address's senders: it answers nobody but an operator.

Only tested:
- That a valid request is accepted from end to end, and saves what was asked for. For addresses,
  fallbacks, taking off, senders, allowances, suspensions and the limit, the server is compared with
  a slow model, as every kind of caller.
- Signing in, who may read anything but a preview or senders, and that replies hold nothing else of
  another customer's. How long a reply takes isn't hidden.
- Requests that arrive together, crashes and disk faults.
- On the built program: a list of 10,000 targets, a chain of 20,000 aliases, that one tangle of
  8,500 overlapping aliases doesn't stop a fair change at the usual limit, that two million targets
  above a list don't stop it from being cut back or emptied, that an operator can find and empty
  the 200 lists that hold them, and that a 422 saves nothing. Also a list of 10,000 missing names
  over a catch-all of 10,000 targets, 10,000 alias domains of one domain, and that two million
  targets above a catch-all don't stop it from being emptied. Also taking an address off 2,000
  aliases, off 3,000 forwardings under one list, and off lists that are under two million targets,
  and that taking one off those 200 long lists is refused and changes none.
