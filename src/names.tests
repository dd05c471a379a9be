test "each name is found, and no other" (listed: List<List<u8>>, other: List<u8>) {
  sorted = Set.of(listed).keys().sorted()
  var bytes = List<u8>()
  put(edit bytes, sorted.map(name => name[..]))

  var input = cursor.new(bytes)
  names = next(edit input)
  for index, name in sorted { expect names.at(index) == name and names.find(name) == index }
  expect names.list() == sorted.map(name => name[..])
  expect names.find(other) == sorted.find(other)
}
