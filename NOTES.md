# Notes

## Open questions about the spec

There are none.

## Rules that must always hold

1. Nobody hands out more storage or addresses than they were given, even when requests arrive
   together.
2. Mail to any name at all, existing or not, never goes around in a circle, whoever's domains the
   circle runs through.
3. No name, existing or not, reaches more recipients than the operator allows, however far up the
   chain it is.
4. No error or preview shows me an address that I'm not entitled to see, even by way of a fallback.
   If one of my addresses would be over the limit, a refusal for that names one, whatever hidden
   aliases are above it.
5. Only my domain's administrators, my reseller and the operators can see or change my domain, and
   nobody raises their own allowance.
6. A change that was acknowledged is never lost, and one that was refused changes nothing.
7. Each alias has a list of targets, though it may be empty, and only an address that exists has
   one. Each address, fallback, domain and token belongs to an account that exists.
8. Whatever aliases and fallbacks others have, I can always stop my address or my fallback from
   sending mail to someone, because they can't stop me from cutting back, as README.md defines it.
   Only a full server can.
9. Only an operator undoes an operator's suspension, and no token of a suspended reseller or its
   domains changes anything.
10. A fallback never takes mail from an address that exists, even an emptied one.
11. Taking an address off my lists takes it off every alias, forwarding rule and catch-all that I
    manage, or is refused and changes none. Each keeps all of its other targets, and the reply names
    exactly the ones that changed.
12. Nobody but an operator gets a list of senders, of an address or of a fallback. By following
    senders up from an address, an operator comes to every list that leads to it.

## Other rules

### Names and targets

- Addresses and domains are ASCII, and are folded to lower case, even outside the service. Before
  the @, quotes and `/ | % !` are refused.
- A target that's listed twice is kept once.
- A mailbox can't forward to itself. That's what `keep_copy` is for.
- Removing an address or a domain doesn't change the lists or the alias domains that name it. Mail
  to a removed address goes to its domain's fallback, or is undeliverable, until it's added again.

### Counting recipients

- Each recipient counts once, however many paths lead there. A mailbox that forwards and keeps a
  copy is one of its own recipients.
- A target needn't exist. In a domain with no fallback, one that doesn't counts as one recipient.
  Otherwise errors would show which addresses other customers have, and a full list could stop a
  mailbox from being added.
- Ending a forwarding, or removing an alias in a domain with no fallback, makes its address a
  recipient. That's refused if an address further up is at the limit, and has other paths to all of
  the same recipients. An emptied address has no recipients, so for one of those it's enough that an
  address further up is at the limit. Ending a fallback does the same for each missing name.
- Taking an address off my lists is judged by how they'd be once all of them have changed.
- Of the caller's addresses that would be over the limit, a refusal names one that leads to none of
  the others. If several are like that, it's the first by domain, and then by name.

### Allowances and accounts

- An allowance can't go below what has been handed out of it, nor the recipient limit below what
  some address or catch-all reaches.
- A domain's first fallback may be an emptied catch-all, which takes an address like any other. If a
  fallback is both over the allowance and refused by the checks, it gets `addresses_exceeded`.
- Only an empty domain or reseller can be removed, and its tokens go with it.

### Suspensions

- A suspension only stops the suspended tokens, which can't even cut back. Those above the account
  still change it, and their taking an address off reaches its lists too.
- A suspension or a lifting is logged whenever it's carried out, even if the account was already so.
- An operator who lifts a domain's suspension lifts the reseller's along with their own.
- A domain's suspension that was saved before the service recorded who made it is the reseller's.

### Sizes and pages

- However large its allowance, a reseller may have at most 1,000,000 domains, and 1,000 tokens of
  its own. An alias, a forwarding rule or a catch-all may have 10,000 targets. An allowance or a
  mailbox's size is 0 to 10^12. A token's label is 1 to 200 bytes.
- A cursor that the list didn't give gets the first page. But in a list of senders, a cursor that
  begins with `fallback.` skips the addresses, whoever made it.
