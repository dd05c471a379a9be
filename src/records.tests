// Each name starts the next, and the last is after every ASCII one.
const some_names: List<Text> = ["A", "A B", "AB", "\u{c9}"]
const some_numbers: List<u32> = [0, 2, 10, 4294967295]

type Pick = Int where 0 <= it <= 3

fn record_of(title: Pick, number: Pick, library: Pick) -> Record {
  Record {
    title: some_names[title].bytes,
    number: some_numbers[number],
    library: some_names[library].bytes,
  }
}

test "records read back, and each is found under its own volume" (picks: Set<(Pick, Pick, Pick)>) {
  sorted =
    picks.keys().sorted().map(((title, number, library)) => record_of(title, number, library))
  var bytes = List<u8>()
  put(edit bytes, sorted)
  var input = cursor.new(bytes)
  table = next(edit input)
  expect input.is_at_end()
  expect table.list() == sorted
  for title in some_names {
    for number in some_numbers {
      own = sorted.filter(record => record.title == title.bytes and record.number == number)
      volume = table.of_volume(table.of_title(title), number)
      expect volume.size() == own.size
      for library in some_names {
        expect table.has(volume, library) == own.any(record => record.library == library.bytes)
      }
    }
  }
}

test "records that are out of order are damage" {
  var bytes = List<u8>()
  put(edit bytes, [record_of(0, 2, 0), record_of(0, 1, 0)])
  var input = cursor.new(bytes)
  expect next(edit input).list() fails Damaged {}
}

test "the empty table has no records" {
  table = empty()
  expect table.list().is_empty()
  expect table.of_title("A").size() == 0
}
