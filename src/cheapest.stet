// Finds the cheapest way to store the sets as changes from one another, if depth were no concern.
// That's a minimum spanning tree, which Prim's algorithm finds.

import ./pool { SetNumber }

// Two sets that are alike, and the number of changes between them.
pub data Pair { first: SetNumber, second: SetNumber, distance: u32 }

// `parent` is the position of an earlier Link in the same list, or none if the set is stored whole.
pub data Link { set: SetNumber, parent: u32? }

// Returns a link for each set. `sizes` has each set's number of owners.
pub fn span(sizes: [u32], pairs: [Pair]) -> List<Link> {
  claim every set in 0..sizes.size {
    any link in result { link.set == set }
  }

  claim every link in result { link.set < sizes.size }
  claim every j in 0..result.size, i in 0..j { result[i].set != result[j].set }

  graph = Graph.new(sizes.size, pairs)
  var links = List<Link>(), queue = Queue {}
  var offers = sizes.map(size => Offer { cost: size, parent: none, is_taken: false })
  for set, size in sizes {
    invariant every earlier in 0..set { queue.has(earlier) }

    queue.push(size, SetNumber(set))
  }

  while queue.pop() is some(set) {
    invariant offers.size == sizes.size
    invariant every each, offer in offers { offer.is_taken or queue.has(each) }
    invariant every each, offer in offers {
      if offer.is_taken {
        any link in links { link.set == each }
      }
    }

    invariant every link in links { link.set < offers.size and offers[link.set].is_taken }

    // A set is queued again whenever it gets cheaper, and only its first turn counts.
    if offers[set].is_taken { continue }
    offers[set].is_taken = true
    position = u32(links.size)
    links.push(Link { set, parent: offers[set].parent })

    for edge in graph.edges_from(set) {
      edit offer = offers[edge.to]
      if not offer.is_taken and edge.distance < offer.cost {
        offer = Offer { cost: edge.distance, parent: position, is_taken: false }
        queue.push(edge.distance, edge.to)
      }
    }
  }

  links
}

// The cheapest way to store a set that has been seen so far.
data Offer { cost: u32, parent: u32?, is_taken: Bool }

data Edge { to: SetNumber, distance: u32 }

// Each pair as an edge in both directions. A set's edges are together, from its entry in `starts`.
type Graph { starts: List<Size>, edges: List<Edge> }

fn Graph.new(set_count: Size, pairs: [Pair]) -> Graph {
  var starts = List<Size>.filled(set_count + 1, 0)
  for pair in pairs {
    starts[pair.first] += 1
    starts[pair.second] += 1
  }

  // Each entry is first the end of its set's edges, and moves down as they're filled in.
  for set in 0..set_count { starts[set + 1] += starts[set] }
  var edges = List.filled(2 * pairs.size, Edge { to: 0, distance: 0 })
  for pair in pairs {
    for (set, to) in [(pair.first, pair.second), (pair.second, pair.first)] {
      starts[set] -= 1
      edges[starts[set]] = Edge { to, distance: pair.distance }
    }
  }

  Graph { starts, edges }
}

fn Graph.edges_from(self, set: Size) -> [Edge] { @edges[@starts[set]..@starts[set + 1]] }

// A priority queue with a bucket for each cost, since costs are small. Equal costs leave in the
// order that they came, which keeps the tree shallow.
type Queue { buckets: List<Deque<SetNumber>> = [], lowest: Size = 0 }
  claim every cost, bucket in @buckets { cost >= @lowest or bucket.items().is_empty() }

spec fn Queue.has(self, set: Int) -> Bool {
  opaque

  any bucket in @buckets {
    any item in bucket.items() { item == set }
  }
}

fn Queue.push(edit self, cost: Size, set: SetNumber) {
  claim @has(set)
  claim every other: Int {
    if (old self).has(other) { @has(other) }
  }

  while @buckets.size <= cost { @buckets.push(Deque()) }
  @buckets[cost].push_back(set)
  @lowest = min(@lowest, cost)
}

fn Queue.pop(edit self) -> SetNumber? {
  // No set leaves the queue without being returned.
  claim every other: Int {
    if (old self).has(other) { @has(other) or result is some(set) and set == other }
  }

  while @lowest < @buckets.size {
    if @buckets[@lowest].pop_front() is some(set) { return set }
    @lowest += 1
  }

  none
}
