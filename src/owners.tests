expect difference([1, 2, 5], [2, 3, 5, 9]) == [1, 3, 9]
expect difference([], [4]) == [4] and difference([4], [4]) == []

fn owner_list(numbers: [u8]) -> List<Library> {
  Set.of(numbers.map(number => Library(number))).keys().sorted()
}

test "the difference and the distance match a plain version" (these: List<u8>, those: List<u8>) {
  (first, second) = (owner_list(these), owner_list(those))
  expected = first.filter(x => not second.has(x)) + second.filter(x => not first.has(x))
  expect difference(first, second) == expected.sorted()
  expect distance(first, second) == expected.size
}
