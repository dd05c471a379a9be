test "a set is stored whole unless its changes would be fewer" {
  apart = [Pair { first: 0, second: 1, distance: 3 }]
  close = [Pair { first: 0, second: 1, distance: 1 }]
  expect span([3, 2], apart) == [Link { set: 1, parent: none }, Link { set: 0, parent: none }]
  expect span([3, 2], close) == [Link { set: 1, parent: none }, Link { set: 0, parent: 0 }]
}

type FiveSets = SetNumber where it < 5
type Small = u32 where it < 12

// Kruskal's algorithm, with one more node that stands for storing a set whole.
fn cheapest_total(sizes: [u32], pairs: [Pair]) -> Int {
  whole = SetNumber(sizes.size)
  all = pairs
    + List.filled_by(sizes.size, i => Pair { first: whole, second: u32(i), distance: sizes[i] })
  var groups = List.filled_by(sizes.size + 1, i => i), total = 0
  for pair in all.sorted_by(pair => pair.distance) {
    (first, second) = (groups[pair.first], groups[pair.second])
    if first != second { total += pair.distance }
    groups = groups.map(group => if group == second { first } else { group })
  }

  total
}

test "the tree is the cheapest there is" (
  small_sizes: [Small; 5],
  links: List<(FiveSets, FiveSets, Small)>,
) {
  sizes = small_sizes.map(size => u32(size))
  pairs = links.map(((first, second, distance)) => Pair { first, second, distance })
  found = span(sizes, pairs)
  expect found.map(link => link.set).sorted() == [0, 1, 2, 3, 4]

  var total = 0
  for position, link in found {
    total += if link.parent is some(parent) {
      expect parent < position
      ends = [found[parent].set, link.set].sorted()
      between = pairs.filter(pair => [pair.first, pair.second].sorted() == ends)
      try between.map(pair => pair.distance).min()
    } else {
      sizes[link.set]
    }
  }

  expect total == cheapest_total(sizes, pairs)
}
