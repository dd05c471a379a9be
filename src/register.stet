// The register file. Its parts are read in place, so a question about one volume unpacks no others.
//
//   8 bytes      "LASTCOP" and the format's version, which is 1
//   names        the libraries (names.stet)
//   names        the titles
//   set table    the owner sets (set_table.stet)
//   column       for each title, where its stretches end (columns.stet)
//   3 columns    for each stretch: its first volume's number, its minimum, and where its volumes end
//   column       for each volume, its set number
//   4 bytes      the CRC-32C of all that, lowest byte first
//
// A stretch is some of a title's volumes that have consecutive numbers and the same minimum. Most
// titles need only one, which leaves a set number as all that a volume costs.

import crc
import cursor
import ./columns { Column, Damaged }
import ./fields { VolumeNumber }
import ./holdings { Holdings }
import ./names { Names }
import ./owners { Library }
import ./promises { Promises }
import ./set_table { SetTable }
import ./tree { Node }

const signature = "LASTCOP\u{1}"

pub data NotARegister {}

pub type Register {
  pub readonly libraries: Names,
  pub readonly titles: Names,
  pub readonly sets: SetTable,
  title_ends: Column,
  stretch_firsts: Column,
  stretch_minimums: Column,
  stretch_ends: Column,
  set_numbers: Column,
}

// What the register has for one volume.
pub data Entry { number: VolumeNumber, minimum: Size, set: Size }

data Stretch { first: VolumeNumber, minimum: u32, end: Size }

pub fn encode(holdings: Holdings, promises: Promises, nodes: [Node], depth_limit: u32) -> List<u8> {
  proved require tree.spans(nodes, holdings.sets.lists().size, depth_limit)

  var out = copy signature.bytes
  names.put(edit out, holdings.libraries.map(name => name[..]))
  names.put(edit out, holdings.titles.map(title => title.name[..]))
  layout = set_table.lay_out(holdings.sets, nodes, depth_limit)
  set_table.put(edit out, layout)

  var title_ends = List<Size>(), stretches = List<Stretch>(), set_numbers = List<u32>()
  for index, title in holdings.titles {
    minimums = promises.minimums(holdings.titles, index)
    for i, volume in title.volumes {
      set_numbers.push(layout.numbers[volume.set])
      if i > 0
          and volume.number == title.volumes[i - 1].number + 1
          and minimums[i] == minimums[i - 1] {
        stretches[stretches.size - 1].end = set_numbers.size
      } else {
        stretches.push(Stretch {
          first: volume.number,
          minimum: minimums[i],
          end: set_numbers.size,
        })
      }
    }

    title_ends.push(stretches.size)
  }

  columns.put(edit out, title_ends.size, i => title_ends[i])
  columns.put(edit out, stretches.size, i => stretches[i].first)
  columns.put(edit out, stretches.size, i => stretches[i].minimum)
  columns.put(edit out, stretches.size, i => stretches[i].end)
  columns.put(edit out, set_numbers.size, i => set_numbers[i])
  out.put_le32(crc.crc32c(0, out))
  out
}

// The checksum catches accidents. A file that was made to pass it gives `Damaged` from whichever
// later call meets something impossible.
pub fn open(file: [u8]) -> Register {
  claim never panics

  if not file.starts_with(signature) { fail NotARegister {} }
  end = file.size - 4
  if end < signature.size or file.le32(end) != crc.crc32c(0, file[..end]) { fail Damaged {} }

  var input = cursor.new(file[signature.size..end])
  register = Register {
    libraries: names.next(edit input),
    titles: names.next(edit input),
    sets: set_table.next(edit input),
    title_ends: columns.next(edit input),
    stretch_firsts: columns.next(edit input),
    stretch_minimums: columns.next(edit input),
    stretch_ends: columns.next(edit input),
    set_numbers: columns.next(edit input),
  }

  if not input.is_at_end() { fail Damaged {} }
  register
}

pub fn Register.volume_count(self) -> Size { @set_numbers.size }

pub fn Register.find_library(self, name: [u8]) -> Library? {
  Library.of(try @libraries.find(name)) else fail Damaged {}
}

pub fn Register.find(self, title: Size, number: VolumeNumber) -> Entry? {
  claim never panics

  (first_stretch, end_stretch) = @title_ends.span(title)
  after = columns.search(first_stretch, end_stretch, each => @stretch_firsts.at(each) <= number)
  if after == first_stretch { return none }

  stretch = after - 1
  (start, end) = @stretch_ends.span(stretch)
  position = start + (Int(number) - @stretch_firsts.at(stretch))
  if position >= end { return none }
  Entry { number, minimum: @stretch_minimums.at(stretch), set: @set_numbers.at(position) }
}

// Returns a title's volumes in order.
pub fn Register.run(self, title: Size) -> List<Entry> {
  claim never panics

  var entries = List<Entry>()
  (first_stretch, end_stretch) = @title_ends.span(title)
  for stretch in first_stretch..end_stretch {
    (first, minimum) = (@stretch_firsts.at(stretch), @stretch_minimums.at(stretch))
    if entries.last() is some(previous) and previous.number >= first { fail Damaged {} }
    (start, end) = @stretch_ends.span(stretch)
    for position in start..end {
      number = VolumeNumber.of(first + (position - start)) else fail Damaged {}
      entries.push(Entry { number, minimum, set: @set_numbers.at(position) })
    }
  }

  entries
}
