# Domain Alias and Quota Manager

This is an HTTP service for an email hosting company. It stores the mailboxes, aliases and
forwarding rules of the company's customers, and it carries no mail itself.

Operators grant resellers allowances of storage and addresses. Resellers divide those among domains,
and each domain's administrators add mailboxes and aliases. Each of those takes one address, and a
mailbox takes its size in storage too. The service refuses a change that would overspend an
allowance, send mail in a circle, or make any name reach more recipients than the operators' limit,
which starts at 100.

This page shows [how to run it](#running-it), and then describes [the API](#the-api),
[its known limits](#known-limits) and [what's proved](#whats-proved-and-whats-tested). NOTES.md has
the rules that must always hold, and some finer ones.

## Running it

Run these in one shell, from the top of the project. They need curl 7.82 or later. First build the
server, which takes a few minutes, and start it with one operator and an empty folder for its data.

    stet build
    TOKEN=$(od -An -N24 -tx1 /dev/urandom | tr -d ' \n')
    OPERATOR_TOKENS=olga:$TOKEN DATA=$(mktemp -d) tmp/main >tmp/server.log 2>&1 &
    SERVER=$!
    curl -s -o /dev/null --retry 10 --retry-connrefused 127.0.0.1:8080/healthz

As the operator, add a reseller and a domain. Then switch to a token for that domain's
administrator.

    api() { curl -s -H "authorization: Bearer $TOKEN" "127.0.0.1:8080$@"; echo; }
    api /resellers --json '{"name":"north","allowance":{"storage_mb":50000,"addresses":500}}'
    api /resellers/north/domains --json '{"name":"example.com","allowance":{"storage_mb":5000,"addresses":20}}'
    TOKEN=$(api /domains/example.com/tokens --json '{"label":"Ann"}' | sed 's/.*"token":"\([^"]*\)".*/\1/')

Add a mailbox and an alias, and see where mail to the alias would end up.

    api /domains/example.com/mailboxes --json '{"name":"ann","storage_mb":1000}'
    api /domains/example.com/aliases --json '{"name":"info","targets":["ann@example.com","bo@example.org"]}'
    api /domains/example.com/addresses/info/preview
    # {"mailboxes":["ann@example.com"],"undeliverable":[],"elsewhere":["bo@example.org"]}

Forwarding Ann's mail to that alias would make a circle, so it's refused. The last line stops the
server.

    api /domains/example.com/mailboxes/ann/forwarding -X PUT --json '{"targets":["info@example.com"],"keep_copy":true}'
    # {"error":"circle","message":"Mail would go around in a circle.","address":"info@example.com"}
    kill $SERVER

The server reads its settings from the environment.

| Setting | What it is | Default |
|-|-|-|
| `OPERATOR_TOKENS` | The operators, as `name:token` pairs with commas between them | |
| `HOST`, `PORT` | Where to listen | 127.0.0.1 and 8080 |
| `HOSTS` | The server's public names | |
| `DATA` | The folder for its data | data/ |

The log is the audit history. It has the caller, the route and the subject of each write, but not
the values. It names an operator by name, and anyone else by their token's id. A suspension that's
carried out also gets a line with the caller, the account and the word `suspended`, or `lifted` if
it's the end of one. A line can be lost in a crash.

## Terms

- An **address** is a mailbox or an alias. A name that no address has is **missing**.
- An alias sends its mail on to its **targets**, and so does a mailbox that has a forwarding rule.
- A **fallback** routes all of a domain's missing names. It either makes the domain an **alias
  domain**, which passes each to the same name at another domain, or is a **catch-all**, which sends
  them all to its own targets.
- A **list** is anything that has targets: an alias, a forwarding rule or a catch-all. One that has
  none left is **emptied**.
- **The checks** look for a circle, and for a name that's over the limit on recipients. They follow
  mail through every customer's domains, so someone else's list can get your change refused.
- **Cutting back** is a change that the checks accept at once, whatever lists others have. You cut
  back when you drop some or all of a list's targets, empty a mailbox, stop keeping a copy of
  forwarded mail, end a forwarding that keeps one, or replace a fallback with an emptied catch-all.

## The API

Send a token as `authorization: Bearer …`. "Who" is the lowest role that may call a route on its own
account, and those above it may too. Someone else's reseller or domain gets 404.

| Route | Who | Body |
|-|-|-|
| `GET /healthz` | anyone | |
| `GET /me`, `GET /limits` | administrator | |
| `PUT /limits` | operator | `max_recipients`, from 1 to 10,000 |
| `GET`, `POST /resellers` | operator | `name`, `allowance` |
| `GET /resellers/R` | reseller | |
| `DELETE /resellers/R` | operator | |
| `PUT /resellers/R/allowance` | operator | `storage_mb`, `addresses` |
| `PUT /resellers/R/suspension` | operator | `suspended` |
| `GET`, `POST /resellers/R/tokens`, `DELETE …/tokens/ID` | operator | `label` |
| `GET`, `POST /resellers/R/domains` | reseller | `name`, `allowance` |
| `GET /domains/D` | administrator | |
| `DELETE /domains/D` | reseller | |
| `PUT /domains/D/allowance` | reseller | `storage_mb`, `addresses` |
| `PUT /domains/D/suspension` | reseller | `suspended` |
| `GET`, `POST /domains/D/tokens`, `DELETE …/tokens/ID` | reseller | `label` |
| `PUT`, `DELETE /domains/D/fallback` | administrator | `domain` or `targets` |
| `GET /domains/D/fallback/senders` | operator | |
| `GET /domains/D/addresses` | administrator | |
| `GET`, `DELETE /domains/D/addresses/NAME` | administrator | |
| `GET /domains/D/addresses/NAME/preview` | administrator | |
| `GET /domains/D/addresses/NAME/senders` | operator | |
| `DELETE /domains/D/addresses/NAME/memberships` | administrator | |
| `POST /domains/D/mailboxes` | administrator | `name`, `storage_mb` |
| `PUT /domains/D/mailboxes/NAME/storage` | administrator | `storage_mb` |
| `PUT`, `DELETE /domains/D/mailboxes/NAME/forwarding` | administrator | `targets`, `keep_copy` |
| `POST /domains/D/aliases` | administrator | `name`, `targets` |
| `PUT /domains/D/aliases/NAME/targets` | administrator | `targets` |

### Pages, repeats and errors

A route that lists things returns a page of `items`, and in `next` the cursor of the following page,
or null on the last. Pass that as `?cursor=`. A page has 50 items, unless `?limit=` asks for another
number from 1 to 200.

A write that repeats an `idempotency-key` header within a day isn't done twice. It gets the first
reply, or 409 `already_done` if that reply had a token or wasn't kept.

An error has a code in `error`, and a `message`. The other codes for 409 are `taken`, `not_empty`,
`storage_exceeded`, `addresses_exceeded`, `allowance_in_use`, `too_many_domains`, `too_many_tokens`,
`circle` and `too_many_recipients`.

The last two may also have an `address`. For `circle`, it's a target that was just sent and leads
back, if any targets were sent. For `too_many_recipients`, it's one of the caller's own existing
addresses that would be over the limit, if any would.

### Domains and tokens

A reseller may have as many domains as its allowance has addresses. Past that, adding a domain that
nothing else refuses gets 409 `too_many_domains`. A domain with 20 tokens or more gets 409
`too_many_tokens` for another. Only adding is refused. What exists keeps working, and an allowance
can be lowered to fewer addresses than there are domains.

A new token is shown once, and doesn't expire. `GET /me` says whose a token is.

### Suspensions

A suspension gives 403 `suspended` to every write by the account's tokens. A reseller's also stops
its domains' tokens, though each domain's own `suspended` stays as it was. Those tokens still read,
and mail is routed as before.

Once an operator has suspended a domain, even one that was suspended already, its reseller gets 403
`forbidden` for lifting that or removing the domain.

### Emptying an address

To empty an alias, send `"targets": []`. A new alias can't start that way. To empty any mailbox,
send that and `"keep_copy": false` as its forwarding. Both are cutting back.

An emptied address delivers to nobody and counts as no recipient, but keeps its share of the
allowance. Giving it targets, ending its forwarding and removing it are checked as usual.

### Fallbacks

To make D an alias domain of E, send `{"domain":"E"}`. A missing NAME@D then goes on to NAME@E, and
E needn't be hosted here. For a catch-all, send `{"targets":[…]}`. Either takes one address of the
allowance. A domain is shown with its `fallback`, and can't be removed until that's ended.

Under a fallback, a missing name acts as an alias, but isn't listed. Under an emptied catch-all,
it's no recipient. An address that exists never uses the fallback, and `*` is an ordinary name.

Setting, replacing and ending a fallback are checked, unless they cut back. So is adding or removing
an address in a domain that has one.

### Previews

A preview follows a message through every domain and fallback. You can have one for an address that
exists, or for any name in a domain that has a fallback. It neither lists nor counts other
customers' recipients. It has three parts:

- `mailboxes` has your mailboxes that get the message.
- `undeliverable` has your emptied addresses that it reaches, even the one previewed. It also has
  each known name that's missing from a domain of yours with no fallback, or with an emptied one.
- `elsewhere` has each known name that's outside your domains.

The known names are the address previewed, the targets of your own lists on the way, and the names
that your alias domains pass any of those on to.

### Senders

An operator can ask who sends straight to an address, or to a domain's fallback. The reply first has
an `address` for each alias and mailbox that does, in any domain. Then it has a `fallback` for each
domain whose fallback does, in order of name.

The senders of NAME@D are the lists that have it among their own targets, and the alias domains of D
that lack NAME. NAME needn't exist, but D must.

The senders of D's fallback are the lists that have a name that D lacks, and all alias domains of D.
D must be hosted here, but needn't have a fallback.

To find the list that's in the way of a change, follow senders up the chain. From a `fallback`, go
on to that fallback's senders, or if it's an alias domain that sends to an address, to the same name
there.

### Taking an address off your lists

Deleting an address's `memberships` takes NAME@D off every list in the domains that you manage, and
leaves the other targets in order. NAME needn't exist, but D must. The address itself stays, and so
does the same name at an alias domain. The reply's `removed_from` has each list that changed, in the
form and order of senders, and isn't paged.

An alias or a catch-all with no targets left stays, emptied. A forwarding rule with none left ends.

All of that is cutting back, unless it ends a forwarding that kept no copy. That mailbox then gets
its own mail again, which is checked. If you get `too_many_recipients`, no list has changed, so
empty that forwarding and try again.

## Known limits

### What a customer can learn

- A refusal names nothing hidden, but it may hint at hidden chains, since the checks follow them. By
  trying changes, a caller can learn that an address they've guessed leads back to them, or shares a
  recipient with their own alias. Under a fallback, they can also learn that someone's list has a
  name that they've guessed.
- A preview shows which of the caller's mailboxes someone else's list reaches. So a reseller can add
  a domain with thousands of mailboxes that take no storage, and test that many guesses at once.

### How one customer can get in another's way

- Another customer's list or fallback can block any change to your routing but cutting back, by the
  limit on recipients or by what it costs to check. While you have a fallback, it can also block
  adding or removing an address. An operator settles that, by following senders.
- They can block taking an address off your lists in the same way, if that ends a forwarding that
  kept no copy. The error doesn't say which forwarding to empty. Once it's emptied, that mailbox
  gets no mail, and ending its forwarding or removing it may still be refused.
- Who owns a domain's name has to be checked outside this service. A reseller who adds one that
  isn't theirs can take the mail that others send there, whose previews still just say `elsewhere`.
- Such a domain can always have its catch-all emptied. But removing the domain may have to wait for
  others' lists, since its fallback has to end first, and that's checked.
- One reseller's lists can make lowering the limit too costly to check. The error doesn't say whose
  they are.
- A server whose memory is full may refuse any write with 507, even cutting back, until an operator
  adds more. Targets take no allowance, so one customer can fill it. About 100 lists of 10,000
  filled 256 MB.
- No rate is limited. An operator suspends a reseller that holds others up.

### What may surprise you

- A list may name a leaver at an alias domain. Once they're removed, its mail goes to the catch-all
  with no warning, unless you take that name off too.
- A domain's token belongs to the domain. Revoking a reseller's token leaves those that it issued,
  so whoever stole it may keep that access.
- A reseller may still change a domain that an operator has suspended, so that they can repair it.
  To stop that, the operator has to suspend the reseller, and so all of its customers.
- `ann+tea@` and `ann@` are different addresses, and one may forward to the other. That's a circle
  if your mail servers treat them as one.

### When a change is too costly to check

A change whose checks take over a second gets 422 `over_cpu`, and one whose checks take over 256 MiB
gets 413 `over_memory`. Neither is saved. Other writes wait for any check. These sizes were measured
on four cores, and a slower machine gets there sooner.

- The checks cover all that leads to the address, and all that those lead to. In lists of 10,000,
  that's too much at about a million targets between them, or half as many if their names are long.
  Short lists cost more: about 400,000 aliases of one target are enough. A refusal for too many
  recipients takes longer, and can become a 422 at half of that.
- Over a list of more than 100 recipients, a few thousand aliases can be enough, if each has two
  ways into the same thousands of addresses.
- A name counts once more for each alias domain that passes it on. So 8,000 names at the top of a
  chain of 100 alias domains are enough.
- For a change to a fallback, or to an address that a catch-all leads to, the checks cover every
  list that names a missing name in that domain, or in an alias domain of it. A list that only names
  addresses that exist there is just read, and it takes about two million targets of those. Such a
  list isn't among the fallback's senders.
- An alias domain that nothing names costs less than one alias. For those that are named, the checks
  either try each address at each of them, or read the lists that name them. It takes both to be
  costly: 2,000 aliases, with 200,000 other names spread over 400 alias domains, are enough.
- Lowering the limit checks every address and catch-all, and gets 20 seconds. A long chain of alias
  domains under long lists can get 422 for it, such as a chain of 100 under 200,000 names, or 507
  if memory is short.
- Taking an address off your lists is too much if they have about a million targets between them, or
  a fifth of that if their names are long, or if there are some 100,000 short ones. Each can still
  be cut back by itself.

## What's proved, and what's tested

In short, it's proved that no change makes a circle, puts a name over the limit, or miscounts what
an account has used. It's proved that customers change only what they manage, and that a preview or
a refusal names no address that's hidden from the caller. It's also proved that, given the time
and the memory, the checks refuse only what would break a rule, and never refuse cutting back.

Signing in, most rules on who may read what, surviving crashes, and speed are only tested. So is
that a valid request is accepted from end to end.

`stet prove --thorough` checks the proofs, and `stet test --thorough --scripts` runs the tests. The
top of src/main.stet says which code enforces each rule. The rest of this page has the details.

### Where the proofs stop

- They trust the store to save what it's given, one change at a time.
- They start from who the caller is and what was asked for, and end before the reply is written.
  Checking a token, reading a request and writing JSON are only tested.
- They say nothing of time or memory, so any change can still get 422, 413 or 507.
- They only know the routing that's stored here. An address that's hosted elsewhere counts as one
  recipient, even if it's really a list, or forwards the mail back.
- They say which addresses a reply names, and not what a caller can learn by guessing.

### Proved of every route that writes

- A reseller's or a domain's `used` moves by exactly what's handed out or taken back. That it stays
  within the allowance is checked on every change.
- No domain is added that leaves its reseller with more domains than its allowance has addresses,
  and no token that leaves its domain with more than 20.
- No change makes a circle for any name, existing or not, or makes one reach more recipients than
  the limit.
- Only those who manage a domain change its addresses, forwarding and fallback. An account's
  allowance, suspension and tokens are only changed from above, and the limit only by an operator.
- Once a domain is recorded as suspended by an operator, nobody else lifts that or removes the
  domain. That an operator's request makes that record is only tested.
- Each alias has a list of targets, and only an address that exists has one. Each address, fallback,
  domain and token belongs to an account that exists. A domain is charged for a fallback just when
  it has one. These hold on a new server, and no change breaks them, but data that's already saved
  isn't checked at startup.

That no token writes while its account or its reseller is suspended is checked on every change, but
isn't proved.

### Proved of changing one address or one fallback

- A change is only refused with `circle` or `too_many_recipients` if it would really make a circle,
  or put some name over the limit. That may be a missing name.
- The checks accept cutting back, without a look at the lists that lead there. That nothing else
  refuses the request is only tested.
- A `circle` error names one of the targets that were just sent, or no address if none were.
- A `too_many_recipients` error names only an address of the caller's, which may be the one being
  added. It names one whenever any of theirs would be over the limit, and NOTES.md says which.
- Others' aliases don't change which address that is, if they lead to it, or if none of the caller's
  addresses leads to them. They can still decide whether the change is refused.

### Proved of changing the limit

- The checks only refuse a new limit if some name is over it.
- That error may name anyone's address, so only an operator gets it. An address that it names
  exists. Which one it names is only tested.

### Proved of taking an address off your lists

- For an operator, every list that names the address is found. For a reseller or an administrator,
  that's proved of their catch-alls, and only tested of their aliases and forwarding rules.
- Each list that's found loses that target, and keeps the others in order. A forwarding keeps its
  `keep_copy`, or ends if it has no targets left.
- Only the caller's lists change, and none does if the request is refused.
- The reply names every list that changed, and no other. That it names each once, and in order, is
  only tested.
- The checks only refuse it if changing the lists that were found would put a name over the limit.
  The error names no address but the caller's own.
- Unless a forwarding that kept no copy ends, the checks accept it, without a look at the aliases
  that lead to those lists. That others' lists don't slow the search was only measured by hand.

### Proved of previews, fallbacks and senders

- A caller gets a preview of each of their own addresses, and of any name in a domain of theirs that
  has a fallback. They get none of anything else.
- Its three parts are exactly as [Previews](#previews) says. Each is sorted, and has no repeats.
- Each address shown is the one previewed, is the caller's own, or is on one of their own lists. If
  the caller has an alias domain of E, it may also be one of those names at E.
- A fallback never takes mail from an address that exists.
- Nobody but an operator gets the list of an address's senders, or of a fallback's.

### Only tested

- The server is compared with a slow model, as every kind of caller. That tests that a valid request
  is accepted and saves what was asked for, that following senders comes to every list that leads to
  an address, and that the log has just the suspensions and liftings that were carried out.
- Other tests cover signing in, who may read anything but a preview or senders, and that replies
  hold nothing else of another customer's. How long a reply takes isn't hidden.
- Simulations cover requests that arrive together, crashes and disk faults.

The scripts in test/ run the built program at large sizes.

| Script | What it tests |
|-|-|
| largest.stet | A crowd gets no more than the allowance. An address comes off 2,000 aliases, or 3,000 forwardings under one list. A tangle of 8,500 aliases doesn't stop a fair change. |
| chain.stet | A chain of 20,000 aliases over a list of 10,000 targets is checked, and outlasts a kill. A 422 saves nothing. |
| long_lists.stet | Two million targets above a list don't stop it from being cut back. Taking an address off the 200 lists that hold them is refused and changes none, and an operator can find and empty them. |
| fallbacks.stet | A list of 10,000 missing names may be over a catch-all of 10,000 targets, and a domain may have 10,000 alias domains. Two million targets don't stop a catch-all from being emptied. |
| fair_changes.stet | A change gets the rules' answer, and not 422, under thousands of lists and hundreds of alias domains, or thousands of catch-alls. An operator can find and empty 100 long lists behind a catch-all. |
| shapes.stet | A change also gets the rules' answer when a thousand domains are laid out as stars, trees and chains. |
