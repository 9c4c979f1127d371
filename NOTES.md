# Notes

## Open questions about the spec

- **Should rule 8 hold on a server whose memory is full?** Targets take no allowance, so one
  customer can fill the memory: about 100 lists of 10,000 filled 256 MB. A short list can still be
  emptied then. But emptying or removing a list of 10,000 gets 507, even for an operator, until
  memory is freed or added. Closing that would take a limit on each customer's targets.

## Rules that must always hold

1. Nobody hands out more storage or addresses than they were given, even when requests arrive
   together.
2. Mail never goes around in a circle, whoever's domains the circle runs through.
3. No address reaches more recipients than the operator allows, however far up the chain it is.
4. No error or preview shows me an address that I'm not entitled to see. If one of my addresses
   would be over the limit, a refusal for that names one, whatever hidden aliases are above it.
5. Only my domain's administrators, my reseller and the operators can see or change my domain, and
   nobody raises their own allowance.
6. A change that was acknowledged is never lost, and one that was refused changes nothing.
7. Each alias has a list of targets, though it may be empty, and only an address that exists has
   one. Each address, domain and token belongs to an account that exists.
8. Whatever aliases others have, I can always stop my address from sending mail to someone. No alias
   can stop me from cutting back: dropping some or all of an address's targets, no longer keeping a
   copy, or ending a forwarding that keeps one.
9. Only an operator undoes an operator's suspension, and no token of a suspended reseller or its
   domains changes anything.

## Other rules

- Each recipient counts once, however many paths lead there. A mailbox that forwards and keeps a
  copy is one of its own recipients.
- A target needn't exist, and one that doesn't counts as one recipient. Otherwise errors would show
  which addresses other customers have, and a full list could stop a mailbox from being added.
- Removing an address leaves the aliases and forwarding that name it as they are. Mail to it is
  undeliverable until the address is added again.
- Removing an alias or a forwarding rule makes its address a recipient. That's refused if an address
  further up is at the limit, and has other paths to all of the same recipients. An emptied address
  has no recipients, so for one of those it's enough that an address further up is at the limit.
- A mailbox with no forwarding can be emptied too, and then gets no mail.
- Of the caller's addresses that would be over the limit, a refusal names one that leads to none of
  the others. If several are like that, it's the first by domain, and then by name.
- A mailbox can't forward to itself. That's what `keep_copy` is for.
- Addresses and domains are ASCII, and are folded to lower case, even outside the service. Before
  the @, quotes and `/ | % !` are refused.
- A target that's listed twice is kept once.
- An allowance can't go below what has been handed out of it, nor the recipient limit below what
  some address reaches.
- Only an empty domain or reseller can be removed, and its tokens go with it.
- Tokens don't expire. A domain's token belongs to the domain, so it outlasts the reseller's token
  that issued it.
- A token that a suspension stops from writing can't cut back or empty an address either. Someone
  above it still can.
- An operator who lifts a domain's suspension lifts the reseller's along with their own.
- A domain's suspension that was saved before the service recorded who made it is the reseller's.
- However large its allowance, a reseller may have at most 1,000,000 domains, and 1,000 tokens of
  its own. An alias or a forwarding rule may have 10,000 targets. An allowance or a mailbox's size
  is 0 to 10^12.
- A change whose checks take over a second gets 422, or 413 if they take over 256 MiB, and isn't
  saved. The checks cover all that leads to the address, and all that those lead to. That takes
  about a million targets between them, or half as many if their names are long. Over a list of more
  than 100 recipients, a few thousand aliases can be enough, if each has two ways into the same
  thousands of addresses.
- Lowering the limit checks every address, and gets 20 seconds. Other writes wait for any check.
