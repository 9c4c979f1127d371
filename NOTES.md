# Notes

## Open questions about the spec

- **Should a list of senders ignore a cursor that begins with `fallback.`, if it didn't give it?**
  Any other such cursor gets the first page. But those only say which fallback comes next, so one
  from another list of senders, or a made-up one, skips the addresses. The rule on cursors was
  decided with no change to the program, so this stays for now.

## Rules that must always hold

1. Nobody hands out more storage or addresses than they were given, even when requests arrive
   together.
2. Mail to any name at all, existing or not, never goes around in a circle, whoever's domains the
   circle runs through.
3. No name, existing or not, reaches more recipients than the operator allows, however far up the
   chain it is.
4. No error or preview shows me an address that I'm not entitled to see. If one of my addresses
   would be over the limit, a refusal for that names one, whatever hidden aliases are above it. No
   fallback shows me a name from someone else's list. Nobody but an operator gets a list of senders,
   of an address or of a fallback.
5. Only my domain's administrators, my reseller and the operators can see or change my domain, and
   nobody raises their own allowance.
6. A change that was acknowledged is never lost, and one that was refused changes nothing.
7. Each alias has a list of targets, though it may be empty, and only an address that exists has
   one. Each address, fallback, domain and token belongs to an account that exists.
8. Whatever aliases and fallbacks others have, I can always stop my address or my fallback from
   sending mail to someone. None of them can stop me from cutting back: dropping some or all of an
   address's or a catch-all's targets, replacing a fallback with an emptied catch-all, no longer
   keeping a copy, or ending a forwarding that keeps one. Only a full server can (README.md).
9. Only an operator undoes an operator's suspension, and no token of a suspended reseller or its
   domains changes anything.
10. A fallback never takes mail from an address that exists, even an emptied one.
11. Once I've taken an address off my lists, no alias, forwarding rule or catch-all that I manage
    names it, and each still has all of its other targets.
12. That's done to all of those lists or to none, and the reply names exactly the ones that changed.
13. By following senders up from an address, an operator comes to every list that leads to it.

## Other rules

- Each recipient counts once, however many paths lead there. A mailbox that forwards and keeps a
  copy is one of its own recipients.
- A target needn't exist. In a domain with no fallback, one that doesn't counts as one recipient.
  Otherwise errors would show which addresses other customers have, and a full list could stop a
  mailbox from being added.
- Under a fallback, a missing name acts as an alias, and under an emptied catch-all it's no
  recipient. So adding or removing any address there is checked, and can be refused.
- Removing an address leaves the aliases, forwarding and catch-alls that name it as they are. Mail
  to it goes to its domain's fallback, or is undeliverable, until the address is added again.
- Removing a forwarding rule, or an alias in a domain with no fallback, makes its address a
  recipient. That's refused if an address further up is at the limit, and has other paths to all of
  the same recipients. An emptied address has no recipients, so for one of those it's enough that an
  address further up is at the limit. Ending a fallback does the same for each missing name.
- Taking an address off my lists is cutting back, unless it ends a forwarding that kept no copy.
  Then all that leads to those mailboxes is checked, as it would be once every list has changed. If
  that would break the limit, the whole request is refused, and no forwarding is emptied instead.
- A list that names a leaver at an alias domain goes to the catch-all once they're removed, unless
  that name is taken off too.
- When a reseller or an operator takes an address off, the lists in their suspended domains change
  too.
- A domain's first fallback may be an emptied catch-all. That takes an address like any other.
- If a fallback is both over the allowance and refused by the checks, it gets `addresses_exceeded`.
- A mailbox with no forwarding can be emptied too, and then gets no mail.
- Of the caller's addresses that would be over the limit, a refusal names one that leads to none of
  the others. If several are like that, it's the first by domain, and then by name.
- A mailbox can't forward to itself. That's what `keep_copy` is for.
- Addresses and domains are ASCII, and are folded to lower case, even outside the service. Before
  the @, quotes and `/ | % !` are refused.
- A target that's listed twice is kept once.
- An allowance can't go below what has been handed out of it, nor the recipient limit below what
  some address or catch-all reaches.
- Only an empty domain or reseller can be removed, and its tokens go with it. Removing a domain
  leaves the alias domains that name it as they are.
- A wrongly added domain can always have its catch-all emptied. But removing the domain may have to
  wait for others' lists, since its fallback has to end first, and that's checked.
- Tokens don't expire. A domain's token belongs to the domain, so it outlasts the reseller's token
  that issued it.
- A token that a suspension stops from writing can't cut back or empty an address either. Someone
  above it still can.
- A reseller may still change a domain that an operator has suspended, so that they can repair it.
- A suspension or a lifting is logged whenever it's carried out, even if the account was already so.
- An operator who lifts a domain's suspension lifts the reseller's along with their own.
- A domain's suspension that was saved before the service recorded who made it is the reseller's.
- However large its allowance, a reseller may have at most 1,000,000 domains, and 1,000 tokens of
  its own. An alias, a forwarding rule or a catch-all may have 10,000 targets. An allowance or a
  mailbox's size is 0 to 10^12.
- A cursor that the list didn't give gets the first page (but see the open question).

### When a change gets 422

A change whose checks take over a second gets 422, or 413 if they take over 256 MiB, and isn't
saved. Other writes wait for any check. The sizes here were measured on four cores.

- The checks cover all that leads to the address, and all that those lead to. In lists of 10,000,
  that's too much at about a million targets between them, or half as many if their names are long.
  Short lists cost more: about 400,000 aliases of one target are enough. A refusal for too many
  recipients takes longer, and can become a 422 at half of that.
- Over a list of more than 100 recipients, a few thousand aliases can be enough, if each has two
  ways into the same thousands of addresses.
- A name counts once more for each alias domain that passes it on. So 8,000 names at the top of a
  chain of 100 alias domains are enough.
- For a change to a fallback, or to an address that a catch-all leads to, the checks cover every
  list that names a missing name in that domain, or in an alias domain of it. A list that only names
  addresses that exist there is just read, and it takes about two million targets of those.
- An alias domain that nothing names costs less than one alias. For those that are named, the checks
  either try each address at each of them, or read the lists that name them. It takes both to be
  costly: 2,000 aliases, with 200,000 other names spread over 400 alias domains, are enough.
- Lowering the limit checks every address and catch-all, and gets 20 seconds. A long chain of alias
  domains under long lists can get 422 for it, such as a chain of 100 under 200,000 names.
