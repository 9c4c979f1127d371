import ./entries { Entry }
import ./names { Address }
import ./routing { Route }

fn at(number: Int) -> Address { Address.read("{number}@x.test") else panic("it's valid") }
fn node(number: Int) -> Node { :at(at(number)) }

type Small = Int where 0 <= it <= 11
type SmallLimit = Int where 1 <= it <= 6

// The address with each number sends to these, as far as they're lower, so there's no circle.
data Rule { targets: List<Small>, keeps_copy: Bool }
type Rules = List<Rule> where it.size <= 12

test "the same addresses are over as by plain sets, whichever lists are kept" (
  rules: Rules,
  limit: SmallLimit,
  short: Small,
) {
  var routes = Routes(), inboxes = List<Set<Int>>()
  for number, rule in rules {
    targets = if number == 0 { List<Int>() } else { rule.targets.map(target => target % number) }
    var own = Set<Int>()
    if rule.keeps_copy { own.add(number) }
    for target in targets { own.add_all(inboxes[target]) }
    inboxes.push(own)

    // With no targets, it's either a plain mailbox or an address that has been emptied.
    if not (targets.is_empty() and rule.keeps_copy) {
      route = Route { targets: targets.map(at), keeps_copy: rule.keeps_copy }
      routes.set(
        at(number),
        Entry { domain: at(number).domain, kind: :mailbox(0) },
        route,
        _ => true,
      )
    }
  }

  numbers = List.filled_by(rules.size, i => i).reversed()
  expect over_limit(routes, numbers.map(node), limit, short)
    == numbers.filter(number => inboxes[number].size > limit).map(node)
}
