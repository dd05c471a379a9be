import ./holdings

// Returns the minimums for volumes 1, 2, 3 and 7 of Cell, and then for volume 1 of Nature.
fn minimums_under(general_minimum: u32, lines: [Str], exceptions: [Str] = []) -> List<u32> {
  titles = [
    Title {
      name: "Cell".bytes,
      volumes: [u32(1), 2, 3, 7].map(number => Volume { number, set: 0 }),
    },
    Title { name: "Nature".bytes, volumes: [Volume { number: 1, set: 0 }] },
  ]

  var promises = Promises.new(general_minimum)
  for line in lines { _ = promises.add_promise(line, titles) }
  for line in exceptions { _ = promises.add_exception(line, titles) }
  promises.minimums(titles, 0) + promises.minimums(titles, 1)
}

test "a promise covers one volume, a range or a whole title" {
  expect minimums_under(1, ["Cell\t2\t4"]) == [1, 4, 1, 1, 1]
  expect minimums_under(1, ["Cell\t3-7\t4"]) == [1, 1, 4, 4, 1]
  expect minimums_under(1, ["Cell\t4-6\t4"]) == [1, 1, 1, 1, 1]
  expect minimums_under(1, ["Nature\t*\t4"]) == [1, 1, 1, 1, 4]
}

test "the highest minimum wins, in any order" {
  expect minimums_under(2, ["Cell\t1-3\t5", "Cell\t2-9\t3", "Nature\t1\t0"]) == [5, 5, 5, 3, 2]
  expect minimums_under(2, ["Cell\t2-9\t3", "Cell\t1-3\t5"]) == [5, 5, 5, 3, 2]
}

test "a promise that can't be meant is refused" {
  title = each("Aardvark", "cell", "Zoology")
  expect minimums_under(1, ["{title}\t1\t2"]) fails BadLine { .. }
  expect minimums_under(1, ["Cell\t{each("3-1", "3-", "-3", "1-2-3", "")}\t2"]) fails BadLine { .. }
  expect minimums_under(1, ["Cell\t1\t-2"]) fails BadLine { .. }
}

test "an exception replaces the general minimum, for just the volumes that it covers" {
  expect minimums_under(3, [], ["Cell\t2\t1"]) == [3, 1, 3, 3, 3]
  expect minimums_under(3, [], ["Cell\t3-9\t4"]) == [3, 3, 4, 4, 3]
  expect minimums_under(3, [], ["Cell\t4-6\t0"]) == [3, 3, 3, 3, 3]
  expect minimums_under(3, [], ["Nature\t*\t0"]) == [3, 3, 3, 3, 0]
}

test "the highest exception wins, in any order" {
  expect minimums_under(3, [], ["Cell\t1-3\t2", "Cell\t2-9\t0"]) == [2, 2, 2, 0, 3]
  expect minimums_under(3, [], ["Cell\t2-9\t0", "Cell\t1-3\t2"]) == [2, 2, 2, 0, 3]
  expect minimums_under(3, [], ["Cell\t1\t3", "Cell\t*\t1", "Cell\t*\t1"]) == [3, 1, 1, 1, 3]
}

test "an exception doesn't undo a promise, even one that's below the general minimum" {
  promised = ["Cell\t1\t5", "Cell\t2\t2", "Cell\t3\t0", "Nature\t1\t2"]
  expect minimums_under(3, promised, ["Cell\t*\t1"]) == [5, 2, 1, 1, 3]
  expect minimums_under(3, promised, ["Cell\t*\t4294967295"])[0] == u32.max_value()
}

test "an exception that can't be meant is refused" {
  line = each("cell\t1\t2", "Zoology\t1\t2", "Cell\t3-1\t2", "Cell\t1\t-1", "Cell\t1\t", "Cell\t1")
  expect minimums_under(1, [], [line]) fails BadLine { .. }
}

type Padding = Int where 0 <= it <= 30

test "no promise can pass for a line of holdings" (
  first: u32,
  last: u32?,
  minimum: u32,
  zeros: Padding,
  spaces: Padding,
) {
  volumes: Text = if last is some(end) { "{min(first, end)}-{max(first, end)}" } else { "{first}" }
  line = "Cell\t{volumes}\t{" ".repeat(spaces)}{"0".repeat(zeros)}{minimum}{" ".repeat(spaces)}"
  expect minimums_under(0, [line]) succeeds

  var reader = holdings.Reader.new()
  expect reader.add_line(line, _ => {}) fails BadLine { .. }
}
