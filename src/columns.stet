// Lists of numbers that are packed into few bits, and can be read at any index without unpacking.
//
// The numbers are split into blocks of 256. Each is stored as its excess over the smallest in its
// block, using as many bits as the block's largest excess needs. So small numbers are cheap, and so
// are large ones that rise slowly, such as offsets. A column is:
//
//   varint    how many numbers there are
//   16 bytes  for each block: its smallest number (8), its width in bits (1), and the offset of its
//             first byte in the packed bits (7), each with the lowest byte first
//   varint    how many bytes follow
//   the rest  the packed bits, lowest first, and then 8 zeros so that any number takes one load

must not panic

import cursor
import leb128

const block_size = 256
const entry_size = 16

// A number of this width fits in one 64-bit load, whichever bit of a byte it starts at.
const max_width = 57

// The bytes aren't something that this program wrote.
pub data Damaged {}

pub type Column { pub readonly size: Size, directory: [u8], bits: [u8] }

// Appends a column of `count` numbers.
pub fn put(edit out: List<u8>, count: Size, number_at: fn(Size) -> Size) {
  leb128.put(edit out, u64(count))
  var bits = List<u8>(), block = List<Size>()
  for start in 0..count by block_size {
    block.clear()
    var smallest: Size = number_at(start), largest = smallest
    for index in start..min(start + block_size, count) {
      number = number_at(index)
      block.push(number)
      smallest = min(smallest, number)
      largest = max(largest, number)
    }

    width = u64(largest - smallest).bit_width()
    out.put_le64(u64(smallest))
    out.put_le64((u64(bits.size) << 8) | u64(width))
    pack(block, smallest, width, edit bits)
  }

  bits.put_le64(0)
  cursor.put_length_prefixed(edit out, bits)
}

fn pack(numbers: [Size], smallest: Size, width: Size, edit bits: List<u8>) {
  require width <= max_width, numbers.all(number => number >= smallest)

  var pending = u64(0), pending_bits = 0
  for number in numbers {
    pending |= u64(number - smallest) <<% pending_bits
    pending_bits += width
    while pending_bits >= 8 {
      bits.push(u8.wrap(pending))
      pending >>= 8
      pending_bits -= 8
    }
  }

  if pending_bits > 0 { bits.push(u8.wrap(pending)) }
}

// Moves past the next column, without looking at its numbers.
pub fn next(edit input: cursor.Cursor) -> Column {
  {
    size = input.varint_size()
    directory = input.bytes(size.ceil_div(block_size) * entry_size)
    Column { size, directory, bits: input.length_prefixed() }
  } catch _ {
    fail Damaged {}
  }
}

// An index comes from elsewhere in the same file, so one that's out of range means damage.
pub inline fn Column.at(self, index: Int) -> Size {
  if not 0 <= index < @size { fail Damaged {} }
  entry = index / block_size * entry_size
  smallest = @directory.le64(entry) else fail Damaged {}
  layout = @directory.le64(entry + 8) else fail Damaged {}
  (offset, width) = (Int(layout >> 8), Int(layout & 0xff))
  if width > max_width { fail Damaged {} }

  first_bit = index % block_size * width
  word = @bits.le64(offset + first_bit / 8) else fail Damaged {}
  excess = (word >> (first_bit % 8)) & ((u64(1) << width) - 1)
  Size.of(smallest.checked_add(excess) else fail Damaged {}) else fail Damaged {}
}

// For a column that says where each of a series of parts ends, returns one part's start and end.
pub inline fn Column.span(self, index: Int) -> (Size, Size) {
  claim if succeeds { result.0 <= result.1 }

  end = @at(index)
  start = if index > 0 { @at(index - 1) } else { 0 }
  if start > end { fail Damaged {} }
  (start, end)
}

// Returns the first index in `start..end` that isn't before what's wanted, or else `end`.
pub inline fn search(start: Size, end: Size, is_before: fn(Size) -> Bool fails Damaged) -> Size {
  var low = start, high = end
  while low < high {
    middle = low + (high - low) / 2
    if is_before(middle) { low = middle + 1 } else { high = middle }
  }

  low
}
