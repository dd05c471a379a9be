// Chooses which set each set is stored as changes from.
//
// The cheapest tree of limited depth is NP-hard to find, so this grows a good one greedily, as
// Prim's algorithm does: it keeps placing whichever set is now the cheapest to store, either whole
// or as changes from a placed set that's still above the depth limit.

import ./pool { SetNumber }

// Two sets that are alike, and the number of changes between them.
pub data Pair { first: SetNumber, second: SetNumber, distance: u32 }

// A set with no parent is stored whole. `depth` counts the links from a set up to one of those.
pub data Node { parent: SetNumber?, depth: u32 }

// Whether the depth is the true number of links. That also rules out a cycle.
pub spec fn is_linked(node: Node, nodes: [Node]) -> Bool {
  if node.parent is some(parent) {
    parent < nodes.size and node.depth == nodes[parent].depth + 1
  } else {
    node.depth == 0
  }
}

// Returns a node for each set. `sizes` has each set's number of owners.
pub fn span(sizes: [u32], pairs: [Pair], depth_limit: u32) -> List<Node> {
  claim result.size == sizes.size
  claim every node in result { is_linked(node, result) and node.depth <= depth_limit }

  graph = Graph.new(sizes.size, pairs)
  var nodes = List.filled(sizes.size, Node { parent: none, depth: 0 })
  var is_placed = List.filled(sizes.size, false), costs = copy sizes, queue = Queue {}
  for set, size in sizes { queue.push(size, SetNumber(set)) }

  while queue.pop() is some(set) {
    invariant nodes.size == sizes.size, is_placed.size == sizes.size
    invariant every node in nodes { is_linked(node, nodes) and node.depth <= depth_limit }
    invariant every node in nodes {
      if node.parent is some(parent) { is_placed[parent] }
    }

    // A set is queued again whenever it gets cheaper, and only its first turn counts.
    if is_placed[set] { continue }
    is_placed[set] = true
    if nodes[set].depth >= depth_limit { continue }

    depth = nodes[set].depth + 1
    for edge in graph.edges_from(set) {
      invariant nodes.size == sizes.size, depth == nodes[set].depth + 1
      invariant every node in nodes { is_linked(node, nodes) and node.depth <= depth_limit }
      invariant every node in nodes {
        if node.parent is some(parent) { is_placed[parent] }
      }

      if is_placed[edge.to] { continue }
      if (edge.distance, depth) < (costs[edge.to], nodes[edge.to].depth) {
        nodes[edge.to] = Node { parent: set, depth }
        costs[edge.to] = edge.distance
        queue.push(edge.distance, edge.to)
      }
    }
  }

  nodes
}

data Edge { to: SetNumber, distance: u32 }

// Each pair as an edge in both directions. A set's edges are together, from its entry in `starts`.
type Graph { starts: List<Size>, edges: List<Edge> }

fn Graph.new(set_count: Size, pairs: [Pair]) -> Graph {
  var starts = List<Size>.filled(set_count + 1, 0)
  for pair in pairs {
    starts[pair.first] += 1
    starts[pair.second] += 1
  }

  // Each entry is first the end of its set's edges, and moves down as they're filled in.
  for set in 0..set_count { starts[set + 1] += starts[set] }
  var edges = List.filled(2 * pairs.size, Edge { to: 0, distance: 0 })
  for pair in pairs {
    for (set, to) in [(pair.first, pair.second), (pair.second, pair.first)] {
      starts[set] -= 1
      edges[starts[set]] = Edge { to, distance: pair.distance }
    }
  }

  Graph { starts, edges }
}

fn Graph.edges_from(self, set: Size) -> [Edge] { @edges[@starts[set]..@starts[set + 1]] }

// A priority queue with a bucket for each cost, since costs are small. Equal costs leave in the
// order that they came, which keeps the tree shallow.
type Queue { buckets: List<Deque<SetNumber>> = [], lowest: Size = 0 }

fn Queue.push(edit self, cost: Size, set: SetNumber) {
  while @buckets.size <= cost { @buckets.push(Deque()) }
  @buckets[cost].push_back(set)
  @lowest = min(@lowest, cost)
}

fn Queue.pop(edit self) -> SetNumber? {
  while @lowest < @buckets.size {
    if @buckets[@lowest].pop_front() is some(set) { return set }
    @lowest += 1
  }

  none
}
