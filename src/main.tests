// Tests of the server as a whole.
import server/scenarios { as_user, checkpoint }
import ./scenes { add_alias, add_domain, add_mailbox, add_reseller, operator, with_server }

with scenarios

test "the log says who changed what, and never has a token" {
  with_server(() => {
    since = checkpoint()
    _ = add_reseller("north", 100, 10)
    _ = add_domain("north", "a.test", 10, 10)
    issued = operator().post("/domains/a.test/tokens", `{"label":"ann"}`)
    (ann, id) = (as_user("ann").with_login(issued, token_at: "token"), issued.text_at("id"))
    _ = add_mailbox(ann, "kept@a.test")
    _ = add_alias(ann, "refused@a.test", ["refused@a.test"])
    _ = scenes.remove(ann, "gone@a.test")

    lines = since.log_lines()
    for (who, what) in [
      ("olga", "north"),
      ("olga", "a.test"),
      ("olga", id),
      (id, "kept@a.test"),
      (id, "gone"),
    ] {
      expect lines.any(line => line.contains(who) and line.contains(what))
    }

    expect not since.was_logged("refused@a.test")
    expect not since.was_logged(issued.text_at("token"))
  })
}
