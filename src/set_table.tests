import ./cheapest { Pair }
import ./owners { distance }

type FewLibraries = Library where it < 6
type Shallow = u32 where it < 4

test "every set reads back within the limit" (lists: List<List<FewLibraries>>, limit: Shallow) {
  var sets = Pool.new(), pairs = List<Pair>()
  for few in lists {
    _ = sets.add(Set.of(few.map(library => Library(library))).keys().sorted())
  }

  for first in 0..sets.size() {
    for second in 0..first {
      changes = distance(sets.owners(first), sets.owners(second))
      pairs.push(Pair { first: u32(first), second: u32(second), distance: u32(changes) })
    }
  }

  nodes = tree.span(sets, pairs, limit)
  var bytes = List<u8>()
  layout = lay_out(sets, nodes, limit)
  put(edit bytes, layout)

  var input = cursor.new(bytes)
  table = next(edit input)
  expect table.size() == sets.size()
  expect table.depth() == (nodes.map(node => node.depth).max() else 0)
  for set, number in layout.numbers { expect table.owners(number) == sets.owners(set) }
}

// Rebuilds the last set of a table that's written by hand.
fn last_set(depth_limit: u8, parents: [Size], ends: [Size], changes: [Size]) -> List<Library> {
  var bytes: List<u8> = [depth_limit]
  for column in [parents, ends, changes] { columns.put(edit bytes, column.size, i => column[i]) }
  var input = cursor.new(bytes)
  next(edit input).owners(parents.size - 1)
}

test "changes add and remove owners, and a chain over the limit is refused" {
  expect last_set(2, [0, 1, 2], [3, 4, 6], [1, 2, 3, 7, 2, 5]) == [1, 3, 5, 7]
  expect last_set(1, [0, 1, 2], [3, 4, 6], [1, 2, 3, 7, 2, 5]) fails Damaged {}
}

test "a cycle is refused, and so is an owner that's listed twice" {
  expect last_set(100, [2, 1], [1, 2], [1, 2]) fails Damaged {}
  expect last_set(100, [0], [2], [4, 4]) fails Damaged {}
}
