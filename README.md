# Domain Alias and Quota Manager

An HTTP service where resellers and domain administrators manage mailboxes, aliases and forwarding
under nested quotas. It stores the configuration, and carries no mail.

Operators grant resellers allowances of storage and addresses, resellers divide them among domains,
and each domain's administrators add mailboxes and aliases. Each of those takes one address, and a
mailbox takes its size in storage too. For one more address, a domain may have a fallback, which
routes every name that it doesn't have. A change is refused if it would overspend an allowance, send
mail in a circle, or make any name reach more recipients than the limit, which starts at 100.
NOTES.md has the finer rules.

## Running it

    stet build
    export OPERATOR=$(od -An -N24 -tx1 /dev/urandom | tr -d ' \n')
    OPERATOR_TOKENS=olga:$OPERATOR tmp/main

`OPERATOR_TOKENS` is a list of `name:token` pairs, with commas between them. `HOST` and `PORT` say
where to listen (127.0.0.1:8080), `HOSTS` lists the server's public names, and `DATA` is the folder
for its data (data/). The log is the audit history: it has the caller, the route and the subject of
each write, but not the values. It names an operator by name, and anyone else by their token's id.
A suspension that's carried out also gets a line with the caller, the account and the word
`suspended`, or `lifted` if it's the end of one. A line can be lost in a crash.

From another shell that has the same `OPERATOR`:

    api() { curl -s -H "authorization: Bearer $TOKEN" "127.0.0.1:8080$@"; echo; }
    TOKEN=$OPERATOR
    api /resellers --json '{"name":"north","allowance":{"storage_mb":50000,"addresses":500}}'
    api /resellers/north/domains --json '{"name":"example.com","allowance":{"storage_mb":5000,"addresses":20}}'

    TOKEN=$(api /domains/example.com/tokens --json '{"label":"Ann"}' | sed 's/.*"token":"\([^"]*\)".*/\1/')
    api /domains/example.com/mailboxes --json '{"name":"ann","storage_mb":1000}'
    api /domains/example.com/aliases --json '{"name":"info","targets":["ann@example.com","bo@example.org"]}'
    api /domains/example.com/addresses/info/preview
    # {"mailboxes":["ann@example.com"],"undeliverable":[],"elsewhere":["bo@example.org"]}
    api /domains/example.com/mailboxes/ann/forwarding -X PUT --json '{"targets":["info@example.com"],"keep_copy":true}'
    # {"error":"circle","message":"Mail would go around in a circle.","address":"info@example.com"}

## The API

Send a token as `authorization: Bearer …`. "Who" is the lowest role that may call a route on its own
account, and those above it may too. Someone else's reseller or domain gets 404.

| Route | Who | Body |
|-|-|-|
| `GET /healthz` | anyone | |
| `GET /me`, `GET /limits` | administrator | |
| `PUT /limits` | operator | `max_recipients`, from 1 to 10,000 |
| `GET`, `POST /resellers` | operator | `name`, `allowance` |
| `GET /resellers/R` | reseller | |
| `DELETE /resellers/R` | operator | |
| `PUT /resellers/R/allowance` | operator | `storage_mb`, `addresses` |
| `PUT /resellers/R/suspension` | operator | `suspended` |
| `GET`, `POST /resellers/R/tokens`, `DELETE …/tokens/ID` | operator | `label` |
| `GET`, `POST /resellers/R/domains` | reseller | `name`, `allowance` |
| `GET /domains/D` | administrator | |
| `DELETE /domains/D` | reseller | |
| `PUT /domains/D/allowance` | reseller | `storage_mb`, `addresses` |
| `PUT /domains/D/suspension` | reseller | `suspended` |
| `GET`, `POST /domains/D/tokens`, `DELETE …/tokens/ID` | reseller | `label` |
| `PUT`, `DELETE /domains/D/fallback` | administrator | `domain` or `targets` |
| `GET /domains/D/fallback/senders` | operator | |
| `GET /domains/D/addresses` | administrator | |
| `GET`, `DELETE /domains/D/addresses/NAME` | administrator | |
| `GET /domains/D/addresses/NAME/preview` | administrator | |
| `GET /domains/D/addresses/NAME/senders` | operator | |
| `DELETE /domains/D/addresses/NAME/memberships` | administrator | |
| `POST /domains/D/mailboxes` | administrator | `name`, `storage_mb` |
| `PUT /domains/D/mailboxes/NAME/storage` | administrator | `storage_mb` |
| `PUT`, `DELETE /domains/D/mailboxes/NAME/forwarding` | administrator | `targets`, `keep_copy` |
| `POST /domains/D/aliases` | administrator | `name`, `targets` |
| `PUT /domains/D/aliases/NAME/targets` | administrator | `targets` |

- **A list** takes `?limit=` and `?cursor=`, and returns its `items` and the `next` cursor.
- **Cutting back** is dropping some or all of an address's or a catch-all's targets, replacing a
  fallback with an emptied catch-all, no longer keeping a copy, or ending a forwarding that keeps
  one. Taking an address off your lists is too, unless it ends a forwarding that kept no copy.
- **A new token** is shown once, and doesn't expire. A write that repeats an `idempotency-key` header within a day isn't
  done twice. It gets the first reply, or 409 `already_done` if that had a token or wasn't kept.
- **Domains and tokens are limited.** Adding a domain that nothing else refuses gets 409
  `too_many_domains` if the reseller already has as many as its allowance has addresses. A domain
  with 20 tokens or more gets 409 `too_many_tokens` for another. Only adding is refused: what exists
  keeps working, and an allowance can be lowered to fewer addresses than there are domains.
- **To empty an address,** send `"targets": []` for an alias that exists, or that and
  `"keep_copy": false` as any mailbox's forwarding. No other alias can get that refused. The address
  then delivers to nobody and counts as no recipient, but keeps its share of the allowance. Giving
  it targets, ending its forwarding and removing it are checked as usual. A new alias needs targets.
- **A fallback** is `{"domain":"E"}`, which sends a missing NAME@D on to NAME@E, or
  `{"targets":[…]}`, a catch-all. E needn't be hosted here. A missing name then acts as an alias, but
  isn't listed. An address that exists never uses the fallback, and `*` is an ordinary name. A
  domain is shown with its `fallback`, and can't be removed until that's ended. Setting, replacing
  and ending one are checked, and so is adding or removing an address under one. But nobody else's
  routing can get it refused to drop some of a catch-all's targets, or to replace any fallback with
  `{"targets":[]}`, under which a missing name is no recipient.
- **A preview** follows a message through every domain and fallback. It's for an address that
  exists, or for any name in a domain that has a fallback. It lists the caller's `mailboxes` that
  get the message, and in `undeliverable`, the caller's emptied addresses that it reaches, even the
  one previewed. Beyond those it considers only the address previewed, the targets of the caller's
  addresses and catch-alls on the way, and where the caller's alias domains pass any of those. Such
  a name is `elsewhere` if it's outside the caller's domains, and `undeliverable` if it's missing
  from one that has no fallback or an emptied one. A preview neither lists nor counts other
  customers' recipients.
- **An address's senders** are the aliases and mailboxes, in any domain, that have it among their
  own targets. Each of those items is an `address`. After them, in order of name, comes a `fallback`
  for each domain whose catch-all names it, or that's an alias domain of D and lacks NAME. NAME
  needn't exist, but D must.
- **A fallback's senders** have the same form and order. They're the aliases and mailboxes, in any
  domain, whose own targets include a name that D lacks. After them comes a `fallback` for each
  domain whose catch-all has such a name, or that's an alias domain of D. D must be hosted here, but
  needn't have a fallback.
- **To take an address off your lists,** delete its `memberships`. NAME@D goes from the targets of
  every alias, forwarding rule and catch-all in the domains that you manage, and the other targets
  keep their order. NAME needn't exist, but D must. The address itself stays, and so does the same
  name at an alias domain. An alias or a catch-all with no targets left stays, emptied. A forwarding
  rule with none left ends. If it kept no copy, that's checked as usual, and `too_many_recipients`
  leaves every list as it was. Empty that forwarding and try again. The reply's `removed_from` has
  each list that changed, in the form and order of senders, and isn't paged.
- **A suspension** gives 403 `suspended` to every write by the account's tokens, and for a reseller,
  by its domains' tokens too. They still read, mail is routed as before, and each domain's own
  `suspended` stays as it was. Once an operator has suspended a domain, even one that was suspended
  already, its reseller gets 403 `forbidden` for lifting that or removing the domain.
- **An error** has a code in `error`, and a `message`. The codes for 409 are `taken`, `not_empty`,
  `storage_exceeded`, `addresses_exceeded`, `allowance_in_use`, `too_many_domains`,
  `too_many_tokens`, `circle` and `too_many_recipients`. A `circle` has the `address` of a target
  just sent that leads back, if any were sent. `too_many_recipients` has one of the caller's own
  existing addresses that would be over the limit, if any would. A change whose checks cost too much
  gets 422 and `over_cpu`, or 413 and `over_memory`.

## Limits

- That a change is refused may hint at hidden chains, since the checks follow them. By trying
  changes, a caller can learn that an address they've guessed leads back to them, or shares a
  recipient with their own alias. Under a fallback, they can also learn that someone's list has a
  name that they've guessed. That's accepted, as the reply names nothing hidden.
- A preview tests guesses too. It shows which of the caller's mailboxes someone else's list reaches,
  even in a domain that they've added just to find out.
- Another customer's alias or fallback can block any change to your address's targets or your
  fallback but cutting them back, by the limit on recipients or by what it costs to check. While you
  have a fallback, it can also block adding or removing an address. An operator settles that, and
  can find the alias by following senders up the chain. From a `fallback`, go on to that
  fallback's senders, or if it's an alias domain that sends to an address, to the same name there.
- Taking an address off your lists can be blocked by others' aliases as above, if it ends a
  forwarding that kept no copy.
- A server whose memory is full may refuse any write with 507, even cutting back, until an operator
  adds more. Targets take no allowance, so one customer can fill it: about 100 lists of 10,000
  filled 256 MB.
- No rate is limited. An operator suspends a reseller that holds others up.
- Who owns a domain's name is checked outside this service.
- `ann+tea@` and `ann@` are different addresses.
- A list that names a leaver at an alias domain goes to the catch-all once they're removed, unless
  that name is taken off too.
- A wrongly added domain can always have its catch-all emptied. But removing the domain may have to
  wait for others' lists, since its fallback has to end first, and that's checked.
- A domain's token belongs to the domain, so it outlasts the reseller's token that issued it.
- A reseller may still change a domain that an operator has suspended, so that they can repair it.

### When a change gets 422

A change whose checks take over a second gets 422, or 413 if they take over 256 MiB, and isn't
saved. Other writes wait for any check. The sizes here were measured on four cores.

- The checks cover all that leads to the address, and all that those lead to. In lists of 10,000,
  that's too much at about a million targets between them, or half as many if their names are long.
  Short lists cost more: about 400,000 aliases of one target are enough. A refusal for too many
  recipients takes longer, and can become a 422 at half of that.
- Over a list of more than 100 recipients, a few thousand aliases can be enough, if each has two
  ways into the same thousands of addresses.
- A name counts once more for each alias domain that passes it on. So 8,000 names at the top of a
  chain of 100 alias domains are enough.
- For a change to a fallback, or to an address that a catch-all leads to, the checks cover every
  list that names a missing name in that domain, or in an alias domain of it. A list that only names
  addresses that exist there is just read, and it takes about two million targets of those.
- An alias domain that nothing names costs less than one alias. For those that are named, the checks
  either try each address at each of them, or read the lists that name them. It takes both to be
  costly: 2,000 aliases, with 200,000 other names spread over 400 alias domains, are enough.
- Lowering the limit checks every address and catch-all, and gets 20 seconds. A long chain of alias
  domains under long lists can get 422 for it, such as a chain of 100 under 200,000 names.
- Taking an address off your lists is too much if they have about a million targets between them, or
  a fifth of that if their names are long, or if there are some 100,000 short ones. Each can still
  be cut back by itself.

## What's proved, and what's tested

All of the proofs share these gaps:
- They trust the store to save what it's given, one change at a time.
- They start from who the caller is and what was asked for, and end before the reply is written.
  Checking a token, reading a request and writing JSON are only tested.
- They say nothing of time or memory. So any change, even one that's "accepted" below, can still get
  422, 413 or 507 (see Limits).
- They only know the routing that's stored here. An address that's hosted elsewhere counts as one
  recipient, even if it's really a list, or forwards the mail back.
- They say which addresses a reply names, and not what a caller can learn by guessing (see Limits).

Proved, for every route that writes:
- A reseller's or a domain's `used` moves by exactly what's handed out or taken back. That it stays
  within the allowance is checked on every change.
- No domain is added that leaves its reseller with more domains than its allowance has addresses,
  and no token that leaves its domain with more than 20.
- No change makes a circle for any name, existing or not, or makes one reach more recipients than
  the limit.
- Only those who manage a domain change its addresses, forwarding and fallback. An account's
  allowance, suspension and tokens are only changed from above, and the limit only by an operator.
- Once a domain is recorded as suspended by an operator, nobody else lifts that or removes the
  domain. That an operator's request makes that record is only tested.
- Each alias has a list of targets, and only an address that exists has one. Each address, fallback,
  domain and token belongs to an account that exists. A domain is charged for a fallback just when
  it has one. These hold on a new server, and no change breaks them, but data that's already saved
  isn't checked at startup.

Checked on every change, but not proved: no token writes while its account or its reseller is
suspended.

Proved, of changing one address or one fallback:
- It's only refused with `circle` or `too_many_recipients` if it would really make a circle, or put
  some name over the limit. That may be a name that no domain has. Likewise, the checks only refuse
  a new limit if some name is over it.
- Cutting back is accepted, without a look at the aliases that lead there. That means dropping some
  or all of an address's or a catch-all's targets, no longer keeping a copy, or replacing a fallback
  with an emptied catch-all. This is proved of the checks on circles and recipients. That nothing
  else refuses the request is only tested.
- A `circle` error names one of the targets that were just sent, or no address if none were.
- A `too_many_recipients` error names only an address of the caller's, which may be the one being
  added. It names one whenever any of theirs would be over the limit, and NOTES.md says which.
- Others' aliases don't change which address that is, if they lead to it, or if none of the caller's
  addresses leads to them. They can still decide whether the change is refused (see Limits).

Proved, of taking an address off the caller's lists:
- For an operator, every list that names the address is found. For a reseller or an administrator,
  that's proved of their catch-alls, and only tested of their aliases and forwarding rules.
- Each list that's found loses that target, and keeps the others in order. A forwarding keeps its
  `keep_copy`, or ends if it has no targets left.
- Only the caller's lists change, and none does if the request is refused.
- The reply names every list that changed, and no other. That it names each once, and in order, is
  only tested.
- The checks only refuse it if changing the lists that were found would put a name over the limit.
  The error names no address but the caller's own.
- Unless a forwarding that kept no copy ends, the checks accept it, without a look at the aliases
  that lead to those lists. That others' lists don't slow the search was only measured by hand.

Proved, of a preview:
- The caller gets one for each of their own addresses, and for any name in a domain of theirs that
  has a fallback. They get none for anything else.
- `mailboxes` is exactly the caller's mailboxes that would get the message. `undeliverable` and
  `elsewhere` are exactly as the API says above. Each list is sorted, and has no repeats.
- Each address shown is the one previewed, is the caller's own, or is on one of their own lists. If
  the caller has an alias domain of E, it may also be one of those names at E.

Also proved:
- A fallback never takes mail from an address that exists.
- Nobody but an operator gets the list of an address's senders, or of a fallback's.

Only tested:
- That a valid request is accepted from end to end, and saves what was asked for. For addresses,
  fallbacks, taking off, senders, allowances, suspensions and the limit, the server is compared with
  a slow model, as every kind of caller.
- Signing in, who may read anything but a preview or senders, and that replies hold nothing else of
  another customer's. That includes the error for too low a limit, which may name anyone's address,
  and so must only go to an operator. How long a reply takes isn't hidden.
- That following senders comes to every list that leads to an address, and that the log has each
  suspension and each lifting, and none that was refused. Both are checked in the model's runs.
- Requests that arrive together, crashes and disk faults.
- On the built program: a list of 10,000 targets, a chain of 20,000 aliases, that one tangle of
  8,500 overlapping aliases doesn't stop a fair change at the usual limit, that two million targets
  above a list don't stop it from being cut back or emptied, that an operator can find and empty
  the 200 lists that hold them, and that a 422 saves nothing. Also a list of 10,000 missing names
  over a catch-all of 10,000 targets, 10,000 alias domains of one domain, and that two million
  targets above a catch-all don't stop it from being emptied. Also taking an address off 2,000
  aliases, off 3,000 forwardings under one list, and off lists that are under two million targets,
  and that taking one off those 200 long lists is refused and changes none.
- Also on the built program, that a change gets the rules' answer, and not 422, under thousands of
  lists and hundreds of alias domains, or thousands of catch-alls and lists that span their domains.
  Those are laid out as stars, trees and chains. Also that an operator can find and empty 100 lists
  of 10,000 missing names behind a catch-all.
