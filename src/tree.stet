// Chooses which set each set is stored as changes from, within the depth limit.
//
// The cheapest tree of limited depth is NP-hard to find. So this starts from the cheapest tree of
// any depth and goes down it. Where a branch would hang too low, it's moved up to an ancestor, or
// stored whole. A set with many descendants moves sooner, since that makes room for all of them.

import ./cheapest { Link, Pair }
import ./owners
import ./pool { Pool, SetNumber }

// Only the nearest ancestors are tried, so that a long chain doesn't take quadratic time.
const ancestors_to_try = 16

// Costs are in fractions of a change, and moving a set up is reckoned to cost 2.5 changes. At depth
// 8, that did well on drifting runs, on noisy copies of a few sets, and on one very long chain.
const one_change = 64
const one_move = 160

// `parent` is a position in the same list, or none if the set is stored whole. `depth` counts the
// links from the set up to one that is.
pub data Node { set: SetNumber, parent: u32?, depth: u32 }

// Whether the depth is the true number of links. That also rules out a cycle.
pub spec fn is_linked(node: Node, nodes: [Node]) -> Bool {
  if node.parent is some(parent) {
    parent < nodes.size and node.depth == nodes[parent].depth + 1
  } else {
    node.depth == 0
  }
}

// Whether each set has exactly one node, and none is more than `depth_limit` links from a root.
pub spec fn spans(nodes: [Node], set_count: Int, depth_limit: Int) -> Bool {
  every node in nodes {
    node.set < set_count and is_linked(node, nodes) and node.depth <= depth_limit
  }
    and every set in 0..set_count {
      any node in nodes { node.set == set }
    }
    and every j in 0..nodes.size, i in 0..j { nodes[i].set != nodes[j].set }
}

pub fn span(sets: Pool, pairs: [Pair], depth_limit: u32) -> List<Node> {
  claim spans(result, sets.size(), depth_limit)

  links = cheapest.span(List.filled_by(sets.size(), set => u32(sets.owners(set).size)), pairs)
  branches = branches_of(links, depth_limit)
  var nodes = List<Node>()
  for position, link in links {
    invariant nodes.size == position

    node = best_node(sets, link, branches[position], nodes, depth_limit)
    nodes.push(node)
  }

  nodes
}

fn best_node(sets: Pool, link: Link, branch: Branch, nodes: [Node], depth_limit: u32) -> Node {
  claim result.set == link.set
  claim is_linked(result, nodes) and result.depth <= depth_limit

  list = sets.owners(link.set)
  var best = Node { set: link.set, parent: none, depth: 0 }
  var best_cost = one_change * list.size + branch.squeeze_cost(depth_limit)
  var ancestor = link.parent
  for _ in 0..ancestors_to_try {
    parent = ancestor else break
    above = nodes[parent]
    ancestor = above.parent
    if above.depth >= depth_limit { continue }

    depth = above.depth + 1
    squeeze_cost = branch.squeeze_cost(depth_limit - depth)
    cost = one_change * owners.distance(list, sets.owners(above.set)) + squeeze_cost
    if (cost, depth) < (best_cost, best.depth) {
      best = Node { set: link.set, parent, depth }
      best_cost = cost
    }

    // The whole branch fits here, so there's nothing to gain by going higher.
    if squeeze_cost == 0 { break }
  }

  best
}

// What's below a set in the cheapest tree. `weight` is the cost of moving all its descendants, less
// a share for each level down, since the distant ones will have to move wherever this one goes.
data Branch { weight: Size = 0, height: u32 = 0 }

fn branches_of(links: [Link], depth_limit: u32) -> List<Branch> {
  var branches = List.filled(links.size, Branch {})
  for position in reverse 0..links.size {
    parent = links[position].parent else continue
    Branch { weight, height } = branches[position]
    branches[parent].weight += one_move + weight - weight / (Int(depth_limit) + 1)
    branches[parent].height = max(branches[parent].height, height + 1)
  }

  branches
}

// Estimates the extra cost of fitting the branch into this many levels: about one set in every
// `levels + 1` will have to move up.
fn Branch.squeeze_cost(self, levels: u32) -> Int {
  if @height <= levels { 0 } else { @weight / (Int(levels) + 1) }
}
