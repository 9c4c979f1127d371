// Finds the addresses that reach too many recipients.
//
// Walking down from each one would take quadratic time. So each gets an upper bound from its
// targets' bounds, which counts a recipient twice if two paths lead there. Only an address whose
// bound is over the limit is counted exactly. That lists the recipients of the addresses on the
// way, where they're few, so that no later count has to walk past those.
import ./names { Address }
import ./routing { RecipientLimit, Routes }

// The usual limit. While no address reaches more than this, a check takes about this many steps
// for each target at worst.
const short_list = 100

// An address's recipients are its `ends`, and the recipients of its `via`. Both hold numbers from
// the Tally, which are far quicker to compare than addresses.
data Reach { ends: List<Int>, via: List<Int>, bound: Int }

// An address's number is its position in both of these, and is higher than those of its targets.
data Tally { addresses: Set<Address> = Set(), reaches: List<Reach> = [] }

// Those of these addresses that reach more than `limit` recipients. There must be no circle.
// `short` only changes how long it takes.
pub fn over_limit(
  routes: Routes,
  addresses: [Address],
  limit: RecipientLimit,
  short: Int = short_list,
) -> List<Address> {
  claim every address in addresses {
    result.has(address) or routes.reaches_at_most(address, limit)
  }

  // A chain may be too long for recursion.
  var tally = Tally {}, waiting = addresses.reversed()
  while waiting.pop() is some(address) {
    if tally.addresses.has(address) { continue }

    targets = routes.targets(address)
    unknown = targets.filter(target => not tally.addresses.has(target))
    if unknown.is_empty() {
      via = targets.map(target => tally.number(target))
      tally.add(address, routes.is_recipient(address), via, limit, short)
    } else {
      waiting.push(address)
      waiting.append(unknown)
    }
  }

  addresses.filter(address => tally.reaches[tally.number(address)].bound > limit)
}

fn Tally.number(self, address: Address) -> Int {
  @addresses.position(address) else panic("the address has been counted")
}

fn Tally.add(
  edit self,
  address: Address,
  is_recipient: Bool,
  take via: List<Int>,
  limit: RecipientLimit,
  short: Int,
) {
  number = @reaches.size
  ends: List<Int> = if is_recipient { [number] } else { [] }
  leads_to_too_many = via.any(next => @reaches[next].bound > limit)
  bound = if leads_to_too_many {
    limit + 1
  } else {
    ends.size + via.sum(next => @reaches[next].bound)
  }

  @addresses.add(address)
  @reaches.push(Reach { ends, via, bound })
  if bound > limit and not leads_to_too_many { @count_exactly(number, short) }
}

fn Tally.count_exactly(edit self, number: Int, short: Int) {
  // From the bottom up, so that each of these only has short lists to merge.
  stops = @stops(number).keys().sorted()
  for stop in stops {
    via = @reaches[stop].via
    if stop != number and not via.is_empty() and via.all(next => @reaches[next].bound <= short) {
      @reaches[stop] = listed(@recipients(stop))
    }
  }

  // A long list is only worth its memory if it saves a longer walk.
  recipients = @recipients(number)
  if recipients.size <= max(short, stops.size) {
    @reaches[number] = listed(recipients)
  } else {
    @reaches[number].bound = recipients.size
  }
}

fn listed(recipients: Set<Int>) -> Reach {
  Reach { ends: recipients.keys(), via: [], bound: recipients.size }
}

fn Tally.recipients(self, number: Int) -> Set<Int> {
  var found = Set<Int>()
  for stop in @stops(number) { found.extend(@reaches[stop].ends) }
  found
}

// This address, and all that following `via` gets to.
fn Tally.stops(self, number: Int) -> Set<Int> {
  var found = Set.of([number]), waiting: List<Int> = [number]
  while waiting.pop() is some(stop) {
    for next in @reaches[stop].via {
      if found.add(next) { waiting.push(next) }
    }
  }

  found
}
