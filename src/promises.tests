import ./holdings

// Returns the minimums for volumes 1, 2, 3 and 7 of Cell, and then for volume 1 of Nature.
fn minimums_under(everywhere: u32, lines: [Str]) -> List<u32> {
  titles = [
    Title {
      name: "Cell".bytes,
      volumes: [u32(1), 2, 3, 7].map(number => Volume { number, set: 0 }),
    },
    Title { name: "Nature".bytes, volumes: [Volume { number: 1, set: 0 }] },
  ]

  var promises = Promises.new(everywhere)
  for line in lines { promises.add_line(line, titles) }
  promises.minimums(titles, 0) + promises.minimums(titles, 1)
}

test "a promise covers one volume, a range or a whole title" {
  expect minimums_under(1, ["Cell\t2\t4"]) == [1, 4, 1, 1, 1]
  expect minimums_under(1, ["Cell\t3-7\t4"]) == [1, 1, 4, 4, 1]
  expect minimums_under(1, ["Cell\t4-6\t4"]) == [1, 1, 1, 1, 1]
  expect minimums_under(1, ["Nature\t*\t4"]) == [1, 1, 1, 1, 4]
}

test "the highest minimum wins, in any order" {
  expect minimums_under(2, ["Cell\t1-3\t5", "Cell\t2-9\t3", "Nature\t1\t0"]) == [5, 5, 5, 3, 2]
  expect minimums_under(2, ["Cell\t2-9\t3", "Cell\t1-3\t5"]) == [5, 5, 5, 3, 2]
}

test "a promise that can't be meant is refused" {
  title = each("Aardvark", "cell", "Zoology")
  expect minimums_under(1, ["{title}\t1\t2"]) fails BadLine { .. }
  expect minimums_under(1, ["Cell\t{each("3-1", "3-", "-3", "1-2-3", "")}\t2"]) fails BadLine { .. }
  expect minimums_under(1, ["Cell\t1\t-2"]) fails BadLine { .. }
}

type Padding = Int where 0 <= it <= 30

test "no promise can pass for a line of holdings" (
  first: u32,
  last: u32?,
  minimum: u32,
  zeros: Padding,
  spaces: Padding,
) {
  volumes: Text = if last is some(end) { "{min(first, end)}-{max(first, end)}" } else { "{first}" }
  line = "Cell\t{volumes}\t{" ".repeat(spaces)}{"0".repeat(zeros)}{minimum}{" ".repeat(spaces)}"
  expect minimums_under(0, [line]) succeeds

  var reader = holdings.Reader.new()
  expect reader.add_line(line, _ => {}) fails BadLine { .. }
}
