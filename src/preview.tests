import server/scenarios
import ./scenes {
  add_alias, add_domain, add_mailbox, forward, holder_of, new_customer, operator, seen_by, showing,
  with_server,
}

with scenarios

test "a preview follows aliases and forwarding, and shows each recipient once" {
  with_server(() => {
    ann = new_customer("ann")
    for name in ["keeps", "moved", "plain"] { _ = add_mailbox(ann, "{name}@ann.test") }
    _ = forward(ann, "keeps@ann.test", ["x@far.test", "plain@ann.test"], keep_copy: true)
    _ = forward(ann, "moved@ann.test", ["x@far.test"], keep_copy: false)
    _ = add_alias(ann, "all@ann.test", ["plain@ann.test", "moved@ann.test", "keeps@ann.test"])

    expect seen_by(ann, "plain@ann.test") == showing(mailboxes: ["plain@ann.test"])
    expect seen_by(ann, "all@ann.test")
      == showing(mailboxes: ["keeps@ann.test", "plain@ann.test"], elsewhere: ["x@far.test"])
    expect ann.get("/domains/ann.test/addresses/nobody/preview").status() == 404
  })
}

test "an alias keeps a target that's removed, and its preview says so" {
  with_server(() => {
    ann = new_customer("ann")
    _ = add_mailbox(ann, "m@ann.test")
    _ = add_alias(ann, "a@ann.test", ["m@ann.test"])
    expect scenes.remove(ann, "m@ann.test").status() == 204
    expect seen_by(ann, "a@ann.test") == showing(undeliverable: ["m@ann.test"])

    _ = add_mailbox(ann, "m@ann.test")
    expect seen_by(ann, "a@ann.test") == showing(mailboxes: ["m@ann.test"])
  })
}

test "each role sees its own part of a chain that leaves a domain and comes back" {
  with_server(() => {
    (ann, bo) = (new_customer("ann"), new_customer("bo"))
    _ = add_domain("ann", "sister.test", 10, 10)
    for address in ["m@ann.test", "m@sister.test", "m@bo.test"] {
      _ = add_mailbox(operator(), address)
    }

    _ = add_alias(ann, "a@ann.test", ["list@sister.test"])
    _ = add_alias(operator(), "list@sister.test", ["m@sister.test", "list@bo.test"])
    _ = add_alias(bo, "list@bo.test", ["m@bo.test", "m@ann.test", "x@far.test", "gone@ann.test"])

    expect seen_by(ann, "a@ann.test")
      == showing(mailboxes: ["m@ann.test"], elsewhere: ["list@sister.test"])
    expect seen_by(holder_of("/resellers/ann", "rae"), "a@ann.test")
      == showing(mailboxes: ["m@ann.test", "m@sister.test"], elsewhere: ["list@bo.test"])
    expect seen_by(operator(), "a@ann.test")
      == showing(
        mailboxes: ["m@ann.test", "m@bo.test", "m@sister.test"],
        undeliverable: ["gone@ann.test"],
        elsewhere: ["x@far.test"],
      )
    expect bo.get("/domains/ann.test/addresses/a/preview").status() == 404
  })
}

test "adding a provider's domain doesn't show who there is on someone else's list" {
  with_server(() => {
    (_, bo) = (new_customer("ann"), new_customer("bo"))
    _ = add_alias(bo, "list@bo.test", ["secret@provider.test"])

    snoop = holder_of("/resellers/ann", "snoop")
    expect add_domain("ann", "provider.test", 1, 1).status() == 201
    _ = add_alias(snoop, "probe@ann.test", ["list@bo.test"])
    expect seen_by(snoop, "probe@ann.test") == showing(elsewhere: ["list@bo.test"])
  })
}
