// Runs the built server with a crowd of callers, thousands of lists and tangled aliases.
import tasks
import ./built_server { far_addresses, most_targets, serve, serve_north_and_south, times }

fn crowd_gets_no_more_than_the_allowance() {
  serve("crowd", olga => {
    olga.add_reseller("north", addresses: 1_000, storage_mb: 100)
    olga.add_domain("north", "a.test", addresses: 1_000, storage_mb: 100)
    statuses = tasks.map_index(200, max_tasks: 50, i => {
      olga.post_mailbox("m{i}@a.test", storage_mb: 3).status
    })

    if statuses.count(it => it == 201) != 33 or statuses.count(it => it == 409) != 167 {
      panic("33 mailboxes of 3 MB fit in 100 MB")
    }
  })
}

// ## Taking an address off thousands of lists

fn leaver_comes_off_many_aliases() {
  serve_north_and_south("clubs", olga => {
    admin = olga.holder_of("domains", "a.test")
    times(2_000, i => admin.add_alias("club{i}@a.test", ["bo@a.test", "x@far.test"]))
    admin.take_off("bo@a.test").expect_taken_off(2_000)
    if not olga.senders("bo@a.test").is_empty() {
      panic("a list still names one who was taken off")
    }
  })
}

// Counting the list once for each forwarding that ends would take 9 million steps.
fn many_forwardings_end_under_one_list() {
  serve_north_and_south("desks", olga => {
    olga.set_limit(most_targets).expect_status(200)
    admin = olga.holder_of("domains", "a.test")
    desks = List.filled_by(3_000, i => "desk{i}@a.test")
    times(desks.size, i => {
      admin.add_mailbox(desks[i])
      admin.forward(desks[i], ["bo@a.test"], keep_copy: false).expect_status(200)
    })

    admin.add_alias("desks@a.test", desks)
    admin.take_off("bo@a.test").expect_taken_off(desks.size)
  })
}

// ## Tangled aliases

const tangle_width = 8_000
const tangle_top_count = 500

// Each of the aliases on top has over 8,000 paths to one mailbox, so each has to be counted
// exactly. Walking down from every one would take more time than a change is given.
fn tangle_does_not_block_a_fair_change() {
  serve_north_and_south("tangle", olga => {
    times(tangle_width, i => olga.add_alias("low{i}@a.test", ["ann@a.test"]))
    olga.add_alias("hub@a.test", List.filled_by(tangle_width, i => "low{i}@a.test"))
    times(tangle_top_count, i => {
      lows = List.filled_by(101, k => "low{(i + k) % tangle_width}@a.test")
      olga.add_alias("top{i}@a.test", lows + ["hub@a.test"])
    })

    for (count, status) in [(1, 200), (100, 200), (101, 409)] {
      olga.forward("ann@a.test", far_addresses(count), keep_copy: false).expect_status(status)
    }
  })
}

fn main() {
  crowd_gets_no_more_than_the_allowance()
  leaver_comes_off_many_aliases()
  many_forwardings_end_under_one_list()
  tangle_does_not_block_a_fair_change()
}
