// Returns the parents for a chain of sets, in which each has one more owner than the last.
fn chain_parents(length: Size, smallest: Size, depth_limit: u32) -> List<u32?> {
  var sets = Pool.new()
  for i in 0..length {
    _ = sets.add(List.filled_by(smallest + i, library => u32(library)))
  }

  pairs = List.filled_by(length - 1, i => Pair { first: u32(i), second: u32(i + 1), distance: 1 })
  span(sets, pairs, depth_limit).map(node => node.parent)
}

test "a chain that fits is left as it is" {
  expect chain_parents(5, 10, each(4, 9, u32.max_value())) == [none, 0, 1, 2, 3]
}

test "a chain that's too long skips ahead, if that's cheaper than starting again" {
  // This takes seven changes where six would do, since the cost of a move is only an estimate.
  expect chain_parents(5, 10, 2) == [none, 0, 0, 0, 3]
  expect chain_parents(5, 10, 1) == [none, 0, 0, 0, 0]
  expect chain_parents(5, 10, 0) == [none, none, none, none, none]
}

test "few of the sets in a very long chain are stored whole" {
  expect chain_parents(300, 50, 8).count(parent => parent is none) <= 15
}
