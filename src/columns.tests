fn packed(numbers: [Size]) -> List<u8> {
  var out = List<u8>()
  put(edit out, numbers.size, index => numbers[index])
  out
}

fn unpacked(bytes: [u8]) -> List<Size> {
  var input = cursor.new(bytes)
  column = next(edit input)
  List.filled_by(column.size, index => column.at(index))
}

test "the format, worked by hand" {
  // The excesses over 100 are 6, 0 and 4. At three bits each, they fill a byte and one bit more.
  entry: List<u8> = [100, 0, 0, 0, 0, 0, 0, 0, 3, 0, 0, 0, 0, 0, 0, 0]
  expect packed([106, 100, 104]) == [3] + entry + [10, 0b00_000_110, 0b1, 0, 0, 0, 0, 0, 0, 0, 0]
}

test "numbers read back" (numbers: List<Size>) { expect unpacked(packed(numbers)) == numbers }

test "every width reads back, at the edges of a block" {
  for width in 0..=max_width {
    largest: Size = min((1 << width) - 1, 1 << 56)
    for count in [1, 255, 256, 257, 513] {
      numbers = List.filled_by(count, i => if i % 3 == 0 { 0 } else { Size(largest / (i % 3)) })
      expect unpacked(packed(numbers)) == numbers
    }
  }
}

test "a column that's cut short is refused" {
  bytes = packed([5, 900, 17])
  for size in 0..bytes.size { expect unpacked(bytes[..size]) fails Damaged {} }
}

test "an index outside the column, or a span that runs backward, is refused" {
  bytes = packed([2, 7, 4])
  var input = cursor.new(bytes)
  column = next(edit input)
  expect column.span(0) == (0, 2) and column.span(1) == (2, 7)
  expect column.span(2) fails Damaged {}
  expect column.at(each(-1, 3)) fails Damaged {}
}
