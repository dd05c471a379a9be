// Lists of numbers that are packed into few bits, and can be read at any index without unpacking.
//
// The numbers are split into blocks of 256. Each is stored as its excess over the smallest in its
// block, using as many bits as the block's largest excess needs. So small numbers are cheap, and so
// are large ones that rise slowly, such as offsets. A column is:
//
//   varint    how many numbers there are
//   16 bytes  for each block: its smallest number (8), its width in bits (1), and the offset of its
//             first byte in the packed bits (7), each with the lowest byte first
//   varint    how many bytes follow
//   the rest  the packed bits, lowest first, and then 8 zeros so that any number takes one load

must not panic

part proofs/columns

import cursor
import leb128
import cursor/low_bits { bit_at, written_bit, word_matches }

const block_size = 256
const entry_size = 16

// A number of this width fits in one 64-bit load, whichever bit of a byte it starts at.
const max_width = 57

// The bytes aren't something that this program wrote.
pub data Damaged {}

pub type Column { pub readonly size: Size, directory: [u8], bits: [u8] }

// ## What the bytes mean

// Stands for a number that the bytes don't have.
const unreadable = -1

spec fn unpacked(directory: [u8], bits: [u8], index: Int) -> Int {
  opaque

  entry = index / block_size * entry_size
  if index < 0 or entry + entry_size > directory.size { return unreadable }
  (smallest, layout) = (directory.load_le64(entry), directory.load_le64(entry + 8))
  (offset, width) = (Int(layout) / 256, Int(layout) % 256)
  first_bit = 8 * offset + index % block_size * width
  if width > max_width or first_bit / 8 + 8 > bits.size { return unreadable }
  number = smallest + low_bits.number_at(bits, first_bit, width)
  if number > Size.largest() { unreadable } else { number }
}

pub spec fn Column.numbers(self) -> List<Int> {
  opaque

  claim result.size == @size
  claim every i in 0..@size { result[i] == unpacked(@directory, @bits, i) }

  range_list(0, @size).map(i => unpacked(@directory, @bits, i))
}

// The numbers in the column that starts the input, and the bytes after that column.
pub spec fn parse(input: [u8]) -> (List<Int>, [u8])? {
  opaque

  start = leb128.end(input, 0)
  if start <= 0 { return none }
  size = Int(leb128.first(input))
  end = start + size.ceil_div(block_size) * entry_size
  if size > Size.largest() or end > input.size { return none }
  (bits, rest) = try length_prefixed(input[end..])
  (range_list(0, size).map(i => unpacked(input[start..end], bits, i)), rest)
}

// The bytes whose size starts the input, and those after them.
pub spec fn length_prefixed(input: [u8]) -> ([u8], [u8])? {
  start = leb128.end(input, 0)
  if start <= 0 { return none }
  end = start + Int(leb128.first(input))
  if end > input.size { none } else { (input[start..end], input[end..]) }
}

// Whether `file[start..end]` is a column of just these numbers.
pub spec fn is_between(file: [u8], start: Int, end: Int, numbers: [Int]) -> Bool {
  0 <= start <= end <= file.size
    and parse(file[start..]) is some((found, rest))
    and found == numbers
    and rest == file[end..]
}

// Where a part starts, given where each of a series of parts ends.
pub spec fn start_of(ends: [Int], index: Int) -> Int {
  if 0 < index <= ends.size { ends[index - 1] } else { 0 }
}

// Whether those parts are all inside a list of this size.
pub spec fn are_ends(ends: [Int], size: Int) -> Bool {
  every i in 0..ends.size { 0 <= start_of(ends, i) <= ends[i] <= size }
}

// ## Writing and reading

// Appends a column of `count` numbers.
pub fn put(edit out: List<u8>, count: Size, number_at: fn(Size) -> Size) {
  spec numbers = range_list(0, count).map(index => Int(number_at(index)))

  // The numbers read back, whatever is added after them.
  claim out.starts_with(old out)
  claim every file: List<u8> {
    if file.starts_with(out) { is_between(file, old out.size, out.size, numbers) }
  }

  var directory = List<u8>(), bits = List<u8>(), block = List<Size>()
  for block_number in 0..count.ceil_div(block_size) {
    invariant directory.size == block_number * entry_size
    invariant every i in 0..min(block_number * block_size, count) {
      is_packed(directory, bits, i, numbers[i])
    }

    start = block_number * block_size
    block.clear()
    for index in start..min(start + block_size, count) {
      invariant block.size == index - start
      invariant every i in start..index { block[i - start] == numbers[i] }

      block.push(number_at(index))
    }

    put_block(block, edit directory, edit bits)
  }

  spec unpadded = bits
  bits.put_le64(0)
  prove every i in 0..count { unpacked(directory, bits, i) == numbers[i] } by {
    packed_number_reads_back(directory, unpadded, bits, i, numbers[i])
  }

  leb128.put(edit out, u64(count))
  out.extend(directory)
  cursor.put_length_prefixed(edit out, bits)
  prove every file: List<u8> {
    if file.starts_with(out) { is_between(file, old out.size, out.size, numbers) }
  } by {
    column_reads_back(file[old out.size..], numbers, directory, bits, file[out.size..])
  }
}

fn put_block(block: [Size], edit directory: List<u8>, edit bits: List<u8>) {
  require block.size > 0
  proved require block.size <= block_size, directory.size % entry_size == 0
  claim directory.starts_with(old directory), directory.size == old directory.size + entry_size
  claim bits.starts_with(old bits)
  claim every i in 0..block.size {
    is_packed(directory, bits, old directory.size / entry_size * block_size + i, block[i])
  }

  var smallest = block[0], largest = smallest
  for at, number in block {
    invariant smallest <= largest, block[..at].all(each => smallest <= each <= largest)

    smallest = min(smallest, number)
    largest = max(largest, number)
  }

  width = u64(largest - smallest).bit_width()
  prove every number in block { u64(number - smallest) >> width == 0 } by {
    fits_width(u64(number - smallest), u64(largest - smallest))
  }

  directory.put_le64(u64(smallest))
  directory.put_le64((u64(bits.size) << 8) | u64(width))
  pack(block, smallest, width, edit bits)
}

fn pack(numbers: [Size], smallest: Size, width: Size, edit bits: List<u8>) {
  require width <= max_width, numbers.all(number => number >= smallest)
  proved require every number in numbers { u64(number - smallest) >> width == 0 }
  spec start = 8 * old bits.size
  claim bits.starts_with(old bits), start + numbers.size * width <= 8 * bits.size
  claim every i, number in numbers {
    low_bits.number_at(bits, start + i * width, width) == number - smallest
  }

  var pending = u64(0), pending_bits = 0
  for at, number in numbers {
    invariant bits.starts_with(old bits), 8 * bits.size + pending_bits == start + at * width
    invariant every i in 0..at, j in 0..width {
      written_bit(bits, bits.size, pending, start + i * width + j)
        == Int(has_bit(u64(numbers[i] - smallest), j))
    }

    spec (old_bits, old_pending, end) = (bits, pending, start + at * width)
    proof added_bits(pending, pending_bits, u64(number - smallest), width)
    pending |= u64(number - smallest) <<% pending_bits
    pending_bits += width
    spec full = pending
    while pending_bits >= 8 {
      invariant 0 <= pending_bits <= 64, is_below(pending, pending_bits)
      invariant every p in 0..end + width {
        written_bit(bits, bits.size, pending, p) == written_bit(old_bits, old_bits.size, full, p)
      }

      proof moved_byte(bits, pending)
      bits.push(u8.wrap(pending))
      pending >>= 8
      pending_bits -= 8
    }
  }

  proof moved_byte(bits, pending)
  if pending_bits > 0 { bits.push(u8.wrap(pending)) }
  prove every i, number in numbers {
    low_bits.number_at(bits, start + i * width, width) == number - smallest
  } by {
    field_reads_back(bits, start + i * width, width, u64(number - smallest))
  }
}

pub fn empty() -> Column { Column { size: 0, directory: [], bits: [] } }

// Moves past the next column, without looking at its numbers.
pub fn next(edit input: cursor.Cursor) -> Column {
  claim if parse(old input.rest) is some((numbers, rest)) {
    succeeds and result.numbers() == numbers and input.rest == rest
  }

  {
    size = input.varint_size()
    directory = input.bytes(size.ceil_div(block_size) * entry_size)
    Column { size, directory, bits: input.length_prefixed() }
  } catch _ {
    fail Damaged {}
  }
}

// An index comes from elsewhere in the same file, so one that's out of range means damage.
pub inline fn Column.at(self, index: Int) -> Size {
  claim succeeds == (0 <= index < @size and @numbers()[index] >= 0)
  claim if succeeds { result == @numbers()[index] }

  if not 0 <= index < @size { fail Damaged {} }
  entry = index / block_size * entry_size
  smallest = @directory.le64(entry) else fail Damaged {}
  layout = @directory.le64(entry + 8) else fail Damaged {}
  (offset, width) = (Int(layout >> 8), Int(layout & 0xff))
  if width > max_width { fail Damaged {} }

  first_bit = index % block_size * width
  word = @bits.le64(offset + first_bit / 8) else fail Damaged {}
  excess = (word >> (first_bit % 8)) & ((u64(1) << width) - 1)
  proof one_load_is_enough(@bits, offset + first_bit / 8, first_bit % 8, width)
  Size.of(smallest.checked_add(excess) else fail Damaged {}) else fail Damaged {}
}

// For a column that says where each of a series of parts ends, returns one part's start and end.
pub inline fn Column.span(self, index: Int) -> (Size, Size) {
  spec ends = @numbers()
  claim if succeeds { result.0 <= result.1 }
  claim succeeds == (0 <= index < @size and 0 <= start_of(ends, index) <= ends[index])
  claim if succeeds {
    result.0 == start_of(ends, index) and result.1 == ends[index]
  }

  end = @at(index)
  start = if index > 0 { @at(index - 1) } else { 0 }
  if start > end { fail Damaged {} }
  (start, end)
}

// Returns the first index in `start..end` that isn't before what's wanted, or else `end`.
pub inline fn search(start: Size, end: Size, is_before: fn(Size) -> Bool fails Damaged) -> Size {
  var low = start, high = end
  while low < high {
    invariant low == start or is_before(low - 1) returns true
    invariant high == end or is_before(high) returns false

    middle = low + (high - low) / 2
    if is_before(middle) { low = middle + 1 } else { high = middle }
  }

  low
}

// The same as `search`, but it takes fewer steps the nearer the answer is to `start`.
pub inline fn search_near(
  start: Size,
  end: Size,
  is_before: fn(Size) -> Bool fails Damaged,
) -> Size {
  claim terminates
  claim if succeeds and start <= end {
    start <= result <= end
      and (result == start or is_before(result - 1) returns true)
      and (result == end or is_before(result) returns false)
  }

  var low = start, high = start
  while high < end and is_before(high) {
    invariant start <= low <= high <= max(start, end)

    low = high + 1
    high = min(low + (high - start), end)
  }

  search(low, high, is_before)
}
