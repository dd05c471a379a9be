// Finds pairs of sets that are alike, without comparing every set with every other.
//
// A pair that's missed only makes the register larger. It can't make it wrong.

import parallel
import splitmix
import ./cheapest { Pair }
import ./holdings { Holdings }
import ./owners
import ./pool { Pool, SetNumber }

// How many times the sets are sorted by a fingerprint, and how many of its successors in that order
// a set is compared with.
const rounds = 4
const window = 2

pub fn pairs(holdings: Holdings) -> List<Pair> {
  var found = in_same_run(holdings)
  found.append(one_owner_apart(holdings.sets))
  for round in 0..rounds {
    found.append(with_close_fingerprints(holdings.sets, u64(round)))
  }

  found
}

// Libraries start and cancel subscriptions one at a time, so neighboring volumes are alike.
fn in_same_run(holdings: Holdings) -> List<Pair> {
  gather(holdings.titles.size, (edit found, index) => {
    volumes = holdings.titles[index].volumes
    for i in 1..volumes.size {
      measure(holdings.sets, volumes[i - 1].set, volumes[i].set, edit found)
    }
  })
}

fn one_owner_apart(sets: Pool) -> List<Pair> {
  gather(sets.size(), (edit found, set) => {
    sets.each_with_one_less(set, smaller => measure(sets, SetNumber(set), smaller, edit found))
  })
}

fn with_close_fingerprints(sets: Pool, round: u64) -> List<Pair> {
  var order =
    parallel.filled_by(sets.size(), set => (fingerprint(sets.owners(set), round), SetNumber(set)))
  order.sort_by_int(entry => entry.0)
  gather(order.size, (edit found, i) => {
    for later in order[i + 1..].first_items(window) {
      measure(sets, order[i].1, later.1, edit found)
    }
  })
}

// Four MinHashes side by side. The more owners two sets share, the likelier they are to have the
// same lowest hash, so sets that are alike tend to start with the same bits.
fn fingerprint(list: [owners.Library], round: u64) -> Int {
  var lowest = [u16.max_value(); 4]
  for library in list {
    hash = splitmix.mix(((round + 1) << 32) | u64(library))
    for k in 0..4 { lowest[k] = min(lowest[k], u16.wrap(hash >> (16 * k))) }
  }

  var bits = u64(0)
  for hash in lowest { bits = (bits << 16) | u64(hash) }
  Int(bits >> 1)
}

// Keeps the pair if one of its sets is cheaper as changes from the other than it is whole.
fn measure(sets: Pool, first: SetNumber, second: SetNumber, edit found: List<Pair>) {
  if first == second { return }
  distance = owners.distance(sets.owners(first), sets.owners(second))
  if distance < max(sets.owners(first).size, sets.owners(second).size) {
    found.push(Pair { first, second, distance: u32(distance) })
  }
}

// Calls `search` with each index below `count`, on all cores, and returns what it found in order.
fn gather(count: Size, search: pure fn(edit List<Pair>, Int)) -> List<Pair> {
  parallel.fold(count, 64, List<Pair>(), search, (edit all, take more) => all.append(more))
}
