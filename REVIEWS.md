# Reviews

## 2027-01-07, of 727a029

Two bugs, both fair changes that get 422. No wrong routing, lost data, panic or leak of a hidden
address was found, beyond the gaps that are listed for the owner below.

### What was tried

All of it was on the built server, with four cores.

- About 60,000 random requests by every kind of caller, with kills between them, against a model
  written for this review. It covered addresses, fallbacks, taking off, previews, senders and the
  limit, with the lowest and highest names, and domains whose names begin alike. Every reply agreed.
- Odd names, paths, bodies and cursors. Repeated and reused keys, also by a stranger, after a
  restart and under a suspension. What the log says of done and refused writes.
- Taking an address off 20,000 lists: twice at once, beside other writers, and with a kill. Taking
  one off the longest lists until it's refused. Paging through those, and previewing 400,000 names.
- A second server on the same data, and a journal cut in half: neither starts. A server that had run
  out of memory starts again.

### Bugs

Each starts on a new server at the usual limit. The reseller north has a.test, with the mailbox ann.
"The change" is `PUT /domains/a.test/mailboxes/ann/forwarding`, by a.test's administrator, with
`{"targets":["y@far.test"],"keep_copy":true}`. The sizes at which it fails depend on the machine.

**1. With a few hundred alias domains, a mailbox on many lists can't be forwarded or removed.**

- Input: ann forwards to bo@a.test and keeps no copy. Each of 2,000 aliases in a.test has the one
  target ann@a.test. north adds 400 domains, each with the fallback `{"domain":"a.test"}`. No list
  names any of those. Then make the change.
- Right answer: 200. No name would reach more than two recipients. NOTES.md says that a 422 takes
  about a million targets, and this server has 2,001.
- What it did: 422 `over_cpu` on every try, for an operator too. Before the alias domains were
  added, such a change took 7 ms. These got 422 as well: ending ann's forwarding, removing ann, and
  taking bo off, which changes one list of one target. Emptying ann worked, but removing her still
  got 422.
- With 200 alias domains it failed in four tries of five. It also failed with 30 alias domains and
  20,000 aliases, and when the 400 were another reseller's.

**2. One list of addresses that exist can stop changes to the mailbox that reads the catch-alls.**

- Input: a.test also has the mailbox ops. north has c0.test to c5999.test. Each has the catch-all
  ann@a.test, and the alias postmaster with the target ops@a.test. The alias all@a.test has those
  6,000 postmasters as its targets, and so one recipient. Then make the change.
- Right answer: 200. `all` doesn't lead to ann, and names no missing name, so by NOTES.md the checks
  don't cover it. The server has 18,000 targets, and no name would reach more than two recipients.
- What it did: 422 `over_cpu` on every try. Before `all` was added, such a change took 15 ms. If
  `all` names a missing name in each domain instead, so that it does lead to ann, it takes 46 ms.
- It also failed with 1,000 domains and 30 such lists.

### Known gaps, for the owner to decide

README.md or NOTES.md names each of these, and each was seen. The worst are first.

1. **A reseller can add a domain that isn't theirs, and take the mail that others send there.**
   a.test's alias secret had targets at mail.test, which wasn't hosted. south added mail.test with a
   catch-all to an outside address, and a.test's preview still just said `elsewhere`.
2. **Guesses at someone else's list can be tested in bulk.** south added 5,000 mailboxes of no size
   to mail.test, and an alias for secret@a.test. One preview of that listed the two that secret
   names. Without the domain, a list at the limit tests one guess: 201 if it's right, and else 409.
3. **Another customer can stop an address from being taken off any list.** cy@a.test forwards only
   to ann, with no copy. An alias in b.test has cy, ann and 99 others. Taking ann off gets 409
   `too_many_recipients`, which doesn't say which forwarding to empty. Once cy is emptied it works,
   but cy gets no mail, and ending that forwarding or removing cy gets 409. This is the open
   question in NOTES.md.
4. **Taking someone off can still leave a team's mail going to the catch-all.** n.test is an alias
   domain of a.test, whose catch-all is boss. The alias hr has ann@n.test. north takes ann off,
   which lists nothing for hr, and removes her. hr's mail then goes to boss, with no warning. The
   ticket asks for this, but it's also the harm that the ticket set out to prevent.
5. **One customer can fill the memory.** About 250 lists in one domain filled 256 MB. Another
   customer then got 507 for adding a mailbox, and for emptying or cutting back a list of 10,000.
6. **Revoking a reseller's token leaves the domain tokens that it issued.** One of those still added
   a mailbox, so whoever stole the reseller's token keeps that access.
7. **ann@ may forward to ann+tea@.** That's a circle if the mail servers treat the two as one.

## 2027-01-07, of 2a4881a

No new bug. The code hasn't changed since the review above, so its two bugs and seven gaps stand.
That one looked mostly at routing, so this one looked at the rest.

### What was tried

All of it was on the built server, with four cores.

- 60,000 random requests about resellers, domains, allowances, tokens and suspensions, against a
  model written for this review. They came from every kind of caller, and from revoked tokens, with
  restarts between them. Every status, conflict code and total agreed.
- Racing changes to allowances, mailboxes and fallbacks, some cut off by a kill or SIGTERM. A body
  that arrives after its token is revoked, or its domain is suspended or given to another reseller.
  The limits on tokens, and a cursor from another customer's list.
- Repeating the key of a write that changed nothing, once it would change something. 900,000 keys
  from one customer on 256 MB: only that customer got 507.
- Data saved by the builds of 8232a48, fc7b610 and c9af998, then opened, changed and taken back.
- Disk writes that fail, and a data folder that's replaced while in use or reached through a link.
  Each file removed or emptied, and a bit flipped in the journal. The server either had all that it
  had acknowledged, or refused to start.
- 400,000 domains whose postmasters all lead to one mailbox. Lowering the limit took 0.4 s, and
  taking an address off beside 400,000 of another reseller's lists 0.15 s. Forwarding that mailbox
  worked, but took up to 1.0 s, so NOTES.md's "about a million targets" is high for short lists.
- 200 connections sending changes that each run out of time. Another customer's write, and an
  operator's suspension, each got through in about a second. Also 64 large previews at once on
  512 MB, the log of 20,000 writes, and the example in README.md.

### More known gaps, for the owner to decide

Each follows from README.md or NOTES.md, and each was seen. The worst are first.

1. **One reseller can stop the operators from lowering the limit.** south has k0.test to k99.test.
   Each is an alias domain of the next, and the last has a catch-all with one target. It adds 100
   aliases, each with 2,000 different names at k0.test, and so one recipient. Lowering the limit to
   80 then takes 20 seconds, and gets 422 `over_cpu`, which doesn't say whose lists are the cause.
   With 20 such aliases on 512 MB, it gets 507.
2. **A domain that a reseller wrongly added may not be removable until its victims change their
   lists.** south adds mail.test with a catch-all, as in the first gap above. a.test then adds an
   alias with 150 targets there, which counts as one recipient. An operator gets 409
   `too_many_recipients` for ending the catch-all, and 409 `not_empty` for removing the domain.
3. **The audit history can't tell a suspension from the lifting of one.** It has no values, so both
   are logged as `PUT /domains/:domain/suspension`, with the caller and the domain.
4. **An operator's suspension of a domain doesn't stop its reseller from changing it.** After an
   operator suspended b.test, south added an alias there to an outside address. To stop that, the
   operator has to suspend the reseller, and so all of its customers.
