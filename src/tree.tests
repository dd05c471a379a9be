fn parents(nodes: [Node]) -> List<SetNumber?> { nodes.map(node => node.parent) }

test "a chain starts again when it reaches the limit" {
  sizes: List<u32> = [10, 11, 12, 13, 14]
  chain = List.filled_by(4, i => Pair { first: u32(i), second: u32(i + 1), distance: 1 })
  expect parents(span(sizes, chain, 9)) == [none, 0, 1, 2, 3]
  expect parents(span(sizes, chain, 2)) == [none, 0, 1, none, 3]
  expect parents(span(sizes, chain, 0)) == [none, none, none, none, none]
}

test "a set is stored whole unless its changes would be fewer" {
  expect parents(span([2, 3], [Pair { first: 0, second: 1, distance: 3 }], 5)) == [none, none]
  expect parents(span([2, 3], [Pair { first: 0, second: 1, distance: 1 }], 5)) == [none, 0]
}

type FiveSets = SetNumber where it < 5
type Small = u32 where it < 12

// Kruskal's algorithm, with one more node that stands for storing a set whole.
fn cheapest_total(sizes: [u32], pairs: [Pair]) -> Int {
  whole = SetNumber(sizes.size)
  all = pairs
    + List.filled_by(sizes.size, i => Pair { first: whole, second: u32(i), distance: sizes[i] })
  var groups = List.filled_by(sizes.size + 1, i => i), total = 0
  for pair in all.sorted_by(pair => pair.distance) {
    (first, second) = (groups[pair.first], groups[pair.second])
    if first != second { total += pair.distance }
    groups = groups.map(group => if group == second { first } else { group })
  }

  total
}

test "the tree is the cheapest there is when the limit is far off" (
  small_sizes: [Small; 5],
  links: List<(FiveSets, FiveSets, Small)>,
) {
  sizes = small_sizes.map(size => u32(size))
  pairs = links.map(((first, second, distance)) => Pair { first, second, distance })
  var total = 0
  for set, node in span(sizes, pairs, u32.max_value()) {
    total += if node.parent is some(parent) {
      ends = [Int(parent), set].sorted()
      between = pairs.filter(pair => [Int(pair.first), Int(pair.second)].sorted() == ends)
      try between.map(pair => pair.distance).min()
    } else {
      sizes[set]
    }
  }

  expect total == cheapest_total(sizes, pairs)
}
