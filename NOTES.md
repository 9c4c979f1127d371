# Notes

## Open questions about the spec

- **A refusal is itself a hint.** The spec has the checks follow other customers' chains, so whether
  a change is accepted depends on those chains. An administrator who guesses an address can learn,
  by trying changes, that it leads back to them, that it reaches several recipients, or that it
  shares a recipient with their own alias. No reply names such an address, and a plain mailbox can't
  be told from an address that doesn't exist. Is that enough, or should refusals be rationed?
- **One customer can get in another's way.** If their alias is at the recipient limit and leads to
  your address, your address can't grow. The spec asks for that. Only someone who manages both
  domains, such as an operator, is told which alias it is.
- **Nobody checks that a customer owns a domain's name.** The first reseller to add it has it, and
  the others are told that it's taken.

## Rules that must always hold

1. Nobody hands out more storage or addresses than they were given, even when requests arrive
   together.
2. Mail never goes around in a circle, whoever's domains the circle runs through.
3. No address reaches more recipients than the operator allows, however far up the chain it is.
4. No error or preview shows me an address that I'm not entitled to see.
5. Only my domain's administrators, my reseller and the operators can see or change my domain, and
   nobody raises their own allowance.
6. A change that was acknowledged is never lost, and one that was refused changes nothing.
