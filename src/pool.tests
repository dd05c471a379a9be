import random

type FewLibraries = Library where it < 3

test "sets are numbered as a plain list would number them" (lists: List<List<FewLibraries>>) {
  var pool = Pool.new(), model = List<List<Library>>()
  for few in lists {
    list = few.map(library => Library(library))
    model.push_unique(list)
    expect model.find(list) == Int(pool.add(list))
  }

  expect pool.size() == model.size
  for set, list in model { expect pool.owners(set) == list }
}

test "sets with the same tag stay apart" {
  var seen = Map<u32, Library>(), second: Library = 0
  while not seen.has(tag_of([second])) {
    seen[tag_of([second])] = second
    second += 1
  }

  first = seen[tag_of([second])]
  var pool = Pool.new()
  expect [first, second, first, second].map(library => pool.add([library])) == [0, 1, 0, 1]
}

// Ways that a line's owners may be out of order.
type Disorder = shuffled | two_sorted_runs | few_swaps | repeats

fn Disorder.draw(self, size: Size, edit rng: random.Rng) -> List<Library> {
  var list = List.filled_by(size, i => Library(i))
  if list.is_empty() { return list }
  match self {
    :shuffled => rng.shuffle(edit list)
    :two_sorted_runs => {
      rng.shuffle(edit list)
      list[..size / 2].sort()
      list[size / 2..].sort()
    }
    :few_swaps => for _ in 0..2 { list.swap(rng.below(size), rng.below(size)) }
    :repeats => for _ in 0..2 { list.insert(rng.below(size), Library(rng.below(size))) }
  }

  list
}

type OwnerCount = Int where 0 <= it <= 40

test "no search is long, whatever order the owners are in" (
  disorder: Disorder,
  size: OwnerCount,
  seed: u32,
) {
  var pool = Pool.new(), rng = random.new(seed)
  for _ in 0..600 { _ = pool.add(disorder.draw(size, edit rng)) }

  // A search ends at the first free slot.
  var taken = 0
  for slot in pool.slots {
    taken = if slot == 0 { 0 } else { taken + 1 }
    expect taken < 150
  }
}
