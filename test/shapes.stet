// What a change costs has to grow with what's stored, and not with one count times another. So this
// draws servers that store a thousand or so each of lists, domains and targets, which multiply to
// millions, and expects each kind of change to get the answer that the rules give.
import random
import ./built_server { Client, far_addresses, serve_north_and_south, times }

// How domains lead to a.test: each directly, by way of any earlier one, or by way of the last.
type Layout = star | tree | chain

fn Layout.parent(self, edit rng: random.Rng, number: Int) -> Int? {
  if number == 0 { return none }
  match self {
    :star => none
    :tree => rng.below(number)
    :chain => number - 1
  }
}

fn domain(number: Int?) -> Text {
  if number is some(n) { "d{n}.test" } else { "a.test" }
}

// At most one other recipient shares a list with ann, and `back` leads to her.
fn expect_right_answers(olga: Client, back: Text) {
  admin = olga.holder_of("domains", "a.test")
  far = far_addresses(4)
  admin.forward("ann@a.test", far[..1], keep_copy: true).expect_status(200)
  olga.set_limit(3).expect_status(200)
  admin.forward("ann@a.test", [back], keep_copy: true).expect_conflict("circle", back)
  admin.forward("ann@a.test", far, false).expect_conflict("too_many_recipients", "ann@a.test")
  olga.forward("ann@a.test", far, false).expect_conflict("too_many_recipients", "ann@a.test")
  admin.forward("ann@a.test", ["bo@a.test"], keep_copy: false).expect_status(200)
  admin.stop_forwarding("ann@a.test").expect_status(204)
  admin.forward("ann@a.test", ["bo@a.test"], keep_copy: false).expect_status(200)
  admin.take_off("bo@a.test").expect_body(`{"removed_from":[{"address":"ann@a.test"}]}`)
}

// ## Lists over ann, and alias domains of a.test

// Their product is far more than a change has time for. A fair change costs about as much as the
// lists do, and on a slow machine's development build, twice as many would come near the limit.
const list_count = 1_250
const alias_domain_count = 1_000

// Who names the alias domains: nobody, a list that doesn't lead to ann, one list of all her lists,
// or each of her lists.
type Naming = nobody | stranger | roster | each_list

fn lists_behind_alias_domains(layout: Layout, naming: Naming, seed: u64) {
  var rng = random.new(seed)
  parents = List.filled_by(alias_domain_count, i => domain(layout.parent(edit rng, i)))

  // A name costs as much as the way that it takes, so these stay near the end of a chain.
  reach = if layout is :chain { 10 } else { alias_domain_count }
  roster = List.filled_by(list_count, i => "l{i}@{domain(rng.below(reach))}")
  targets = List.filled_by(list_count, i => {
    local = if i == 0 or rng.below(2) == 0 { "ann" } else { "l{rng.below(i)}" }
    "{local}@{domain(if naming is :each_list { rng.below(reach) } else { none })}"
  })

  serve_north_and_south("aliases-{layout}-{naming}", olga => {
    times(list_count, i => olga.add_alias("l{i}@a.test", [targets[i]]))
    times(alias_domain_count, i => olga.add_alias_domain("south", domain(i), of: parents[i]))
    match naming {
      :nobody | :each_list => {}
      :stranger =>
        olga.add_alias("top@b.test", List.filled_by(alias_domain_count, i => "x@{domain(i)}"))
      :roster => olga.add_alias("top@b.test", roster)
    }

    expect_right_answers(olga, back: "l{list_count - 1}@{domain(alias_domain_count - 1)}")
    olga.remove("ann@a.test").expect_status(204)
    olga.add_mailbox("ann@a.test")
  })
}

// ## Fallbacks that lead to ann, and lists of addresses that exist in their domains

const fallback_count = 1_000
const bystander_count = 60

// The bystanders are aliases, forwarding rules and catch-alls. Some also name a domain that isn't
// hosted here, and just one has a name that leads to ann.
fn bystanders_over_fallbacks(layout: Layout, seed: u64) {
  var rng = random.new(seed)
  parents = List.filled_by(fallback_count, i => layout.parent(edit rng, i))
  is_alias_domain = parents.map(parent => parent is not none and rng.below(3) == 0)
  postmasters = List.filled_by(fallback_count, i => "postmaster@{domain(i)}")
  back = "nobody@{domain(fallback_count - 1)}"

  serve_north_and_south("bystanders-{layout}", olga => {
    times(fallback_count, i => {
      if is_alias_domain[i] {
        olga.add_alias_domain("south", domain(i), of: domain(parents[i]))
      } else {
        olga.add_domain("south", domain(i))
        olga.catch_all(domain(i), ["ann@{domain(parents[i])}"]).expect_status(200)
      }

      olga.add_alias(postmasters[i], ["ops@far.test"])
    })

    for i in 0..bystander_count {
      var targets = copy postmasters
      if i == 0 { targets.push(back) } else if rng.below(2) == 0 { targets.push("ops@far.test") }
      match rng.below(3) {
        0 => olga.add_alias("all{i}@b.test", targets)
        1 => {
          olga.add_mailbox("all{i}@b.test")
          olga.forward("all{i}@b.test", targets, keep_copy: false).expect_status(200)
        }
        else => {
          olga.add_domain("south", "all{i}.test")
          olga.catch_all("all{i}.test", targets).expect_status(200)
        }
      }
    }

    expect_right_answers(olga, back)
    olga.catch_all(domain(0), ["z@far.test"]).expect_status(200)
  })
}

fn main() {
  var seed: u64 = 0
  for layout in Layout.all {
    for naming in Naming.all {
      seed += 1
      Log.line("alias domains in a {layout}, named by {naming}")
      lists_behind_alias_domains(layout, naming, seed)
    }

    Log.line("fallbacks in a {layout}, under bystanders")
    bystanders_over_fallbacks(layout, seed)
  }
}
