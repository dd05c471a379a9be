// The register file. Its parts are read in place, so a question about one volume unpacks no others.
//
//   8 bytes       "LASTCOP" and the format's version, which is 1
//   names         the libraries (names.stet)
//   names         the titles
//   set table     the owner sets (set_table.stet)
//   volume table  each volume's minimum and set number (volume_table.stet)
//   4 bytes       the CRC-32C of all that, lowest byte first

import crc
import cursor
import ./columns { Damaged }
import ./holdings { Holdings }
import ./names { Names }
import ./owners { Library }
import ./pool { SetNumber }
import ./promises { Promises }
import ./set_table { SetTable }
import ./tree { Node }
import ./volume_table { Entry, VolumeTable }

const signature = "LASTCOP\u{1}"

pub data NotARegister {}

pub type Register {
  pub readonly libraries: Names,
  pub readonly titles: Names,
  pub readonly sets: SetTable,
  pub readonly volumes: VolumeTable,
}

pub fn encode(holdings: Holdings, promises: Promises, nodes: [Node], depth_limit: u32) -> List<u8> {
  proved require tree.spans(nodes, holdings.sets.lists().size, depth_limit)

  var out = copy signature.bytes
  names.put(edit out, holdings.libraries.map(name => name[..]))
  names.put(edit out, holdings.titles.map(title => title.name[..]))
  layout = set_table.lay_out(holdings.sets, nodes, depth_limit)
  set_table.put(edit out, layout)

  var volumes = volume_table.Layout.new()
  for index in 0..holdings.titles.size {
    volumes.add_title(entries_of(holdings, promises, index, layout.numbers))
  }

  volume_table.put(edit out, volumes)
  out.put_le32(crc.crc32c(0, out))
  out
}

fn entries_of(
  holdings: Holdings,
  promises: Promises,
  title: Size,
  set_numbers: [SetNumber],
) -> List<Entry> {
  volumes = holdings.titles[title].volumes
  minimums = promises.minimums(holdings.titles, title)
  List.filled_by(volumes.size, i => Entry {
    number: volumes[i].number,
    minimum: minimums[i],
    set: set_numbers[volumes[i].set],
  })
}

// The checksum catches accidents. A file that was made to pass it gives `Damaged` from whichever
// later call meets something impossible.
pub fn open(file: [u8]) -> Register {
  claim never panics

  if not file.starts_with(signature) { fail NotARegister {} }
  end = file.size - 4
  if end < signature.size or file.le32(end) != crc.crc32c(0, file[..end]) { fail Damaged {} }

  var input = cursor.new(file[signature.size..end])
  register = Register {
    libraries: names.next(edit input),
    titles: names.next(edit input),
    sets: set_table.next(edit input),
    volumes: volume_table.next(edit input),
  }

  if not input.is_at_end() { fail Damaged {} }
  register
}

pub fn Register.find_library(self, name: [u8]) -> Library? {
  Library.of(try @libraries.find(name)) else fail Damaged {}
}
