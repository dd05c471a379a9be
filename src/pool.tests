type FewLibraries = Library where it < 3

test "sets are numbered as a plain list would number them" (lists: List<List<FewLibraries>>) {
  var pool = Pool.new(), model = List<List<Library>>()
  for few in lists {
    list = few.map(library => Library(library))
    model.push_unique(list)
    expect model.find(list) == Int(pool.add(list))
  }

  expect pool.size() == model.size
  for set, list in model { expect pool.owners(set) == list }
}

test "sets with the same tag stay apart" {
  var seen = Map<u32, Library>(), second: Library = 0
  while not seen.has(tag_of([second])) {
    seen[tag_of([second])] = second
    second += 1
  }

  first = seen[tag_of([second])]
  var pool = Pool.new()
  expect [first, second, first, second].map(library => pool.add([library])) == [0, 1, 0, 1]
}
