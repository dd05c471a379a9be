part of columns

// Whether the number is among the blocks that have been written so far.
spec fn is_packed(directory: [u8], bits: [u8], index: Int, number: Int) -> Bool {
  entry = index / block_size * entry_size
  if index < 0 or entry + entry_size > directory.size { return false }
  (smallest, layout) = (directory.load_le64(entry), directory.load_le64(entry + 8))
  (offset, width) = (Int(layout) / 256, Int(layout) % 256)
  first_bit = 8 * offset + index % block_size * width
  width <= max_width
    and first_bit + width <= 8 * bits.size
    and number == smallest + low_bits.number_at(bits, first_bit, width)
    and number <= Size.largest()
}

proof fn packed_number_reads_back(
  directory: [u8],
  bits: [u8],
  padded: [u8],
  index: Int,
  number: Int,
) {
  require is_packed(directory, bits, index, number)
  require padded.starts_with(bits), padded.size == bits.size + 8
  claim unpacked(directory, padded, index) == number
}

proof fn column_reads_back(input: [u8], numbers: [Int], directory: [u8], bits: [u8], rest: [u8]) {
  require numbers.size <= Size.largest(), bits.size <= Size.largest()
  require directory.size == numbers.size.ceil_div(block_size) * entry_size
  require every i in 0..numbers.size { unpacked(directory, bits, i) == numbers[i] }
  require input
    == leb128.encoding(numbers.size) + directory + leb128.encoding(bits.size) + bits + rest
  claim parse(input) is some((found, after)) and found == numbers and after == rest
}

// ## Bits

spec fn is_below(word: u64, bit_count: Int) -> Bool {
  bit_count >= 64 or bit_count >= 0 and word >> bit_count == 0
}

proof fn fits_width(number: u64, largest: u64) {
  require number <= largest <= Size.largest()
  claim number >> largest.bit_width() == 0 by bits
}

proof fn added_bits(pending: u64, count: Int, number: u64, width: Int) {
  require 0 <= count < 8, pending >> count == 0, 0 <= width <= max_width, number >> width == 0

  spec sum = pending | (number <<% count)
  claim is_below(sum, count + width) by bits
  claim every j in 0..64 {
    has_bit(sum, j) == if j < count { has_bit(pending, j) } else { has_bit(number, j - count) }
  } by bits
}

proof fn moved_byte(bits: [u8], pending: u64) {
  spec longer = bits + [u8.wrap(pending)]
  claim every p in 0..8 * bits.size + 64 {
    written_bit(longer, longer.size, pending >> 8, p) == written_bit(bits, bits.size, pending, p)
  }

  prove every j in 0..8 { Int(u8.wrap(pending) >> j) % 2 == Int(has_bit(pending, j)) } by bits
}

proof fn field_reads_back(bits: [u8], first_bit: Int, width: Int, number: u64) {
  require 0 <= width <= max_width, number >> width == 0
  require every j in 0..width { bit_at(bits, first_bit + j) == Int(has_bit(number, j)) }
  claim low_bits.number_at(bits, first_bit, width) == number

  low_bits.field_is_number(number, bits, first_bit, 0, width)
}

proof fn one_load_is_enough(bits: [u8], at: Int, shift: Int, width: Int) {
  require 0 <= at, at + 8 <= bits.size, 0 <= shift < 8, 0 <= width <= max_width
  claim low_bits.number_at(bits, 8 * at + shift, width)
    == (bits.load_le64(at) >> shift) & u64((u64(1) << width) - 1)

  low_bits.field_is_number(bits.load_le64(at), bits, 8 * at, shift, width)
}
