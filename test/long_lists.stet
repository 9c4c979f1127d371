// Runs the built server with 200 long lists over team@a.test. They have two million recipients
// between them, which is more than one change has the time or the memory to count.
import ./built_server { Client, Sender, most_targets, serve_north_and_south }

const long_list_count = 200

// Each of these is on the team, and forwards and keeps a copy.
const members: List<Text> = ["copied@a.test", "stopped@a.test", "removed@a.test", "deputy@a.test"]

fn add_team_under_long_lists(olga: Client) {
  olga.set_limit(most_targets).expect_status(200)
  targets = ["copied@far.test", "stopped@far.test", "removed@far.test", "removed@a.test"]
  for i, member in members {
    olga.add_mailbox(member)
    olga.forward(member, [targets[i]], keep_copy: true).expect_status(200)
  }

  olga.add_alias("team@a.test", members + ["leaver@far.test"])
  olga.add_long_lists(long_list_count, _ => "team@a.test")
}

fn expect_long_lists_to_name_team(olga: Client) {
  names = List.filled_by(long_list_count, i => "wide{i}").sorted()
  if olga.senders("team@a.test") != names.map(name => Sender.address("{name}@b.test")) {
    panic("each long list is a sender, once and in order")
  }
}

fn long_lists_do_not_stop_cutting_back() {
  serve_north_and_south("cutting-back", olga => {
    add_team_under_long_lists(olga)
    olga.set_targets("team@a.test", members).expect_status(200)
    olga.forward("copied@a.test", ["copied@far.test"], keep_copy: false).expect_status(200)
    olga.stop_forwarding("stopped@a.test").expect_status(204)
    olga.remove("removed@a.test").expect_status(204)
    if olga.preview("team@a.test").elsewhere != ["copied@far.test"] {
      panic("mail still goes to one who was taken off")
    }
  })
}

// The long lists are above both lists that name "removed". They name "team" themselves, and are too
// long to change at once.
fn long_lists_only_stop_taking_off_themselves() {
  serve_north_and_south("taking-off", olga => {
    add_team_under_long_lists(olga)
    admin = olga.holder_of("domains", "a.test")
    admin.remove("removed@a.test").expect_status(204)
    admin.take_off("removed@a.test").expect_taken_off(2)
    admin.take_off("team@a.test").expect_taken_off(0)

    refused = olga.take_off("team@a.test")
    refused.expect_that(refused.status is 413 | 422)
    expect_long_lists_to_name_team(olga)
  })
}

// Removing "team" would have to count those lists, until they've been emptied.
fn an_operator_clears_the_long_lists() {
  serve_north_and_south("clearing", olga => {
    add_team_under_long_lists(olga)
    expect_long_lists_to_name_team(olga)
    olga.holder_of("domains", "a.test").set_targets("team@a.test", []).expect_status(200)
    for i in 0..long_list_count { olga.set_targets("wide{i}@b.test", []).expect_status(200) }
    olga.remove("team@a.test").expect_status(204)
  })
}

fn main() {
  long_lists_do_not_stop_cutting_back()
  long_lists_only_stop_taking_off_themselves()
  an_operator_clears_the_long_lists()
}
