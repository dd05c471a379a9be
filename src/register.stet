// The register file. Its parts are read in place, so a question about one volume unpacks no others.
//
//   8 bytes       "LASTCOP" and the format's version, which is 1, or 2 if there are records
//   record table  only in version 2, the recorded withdrawals (records.stet)
//   names         the libraries (names.stet)
//   names         the titles
//   set table     the owner sets (set_table.stet)
//   volume table  each volume's minimum and set number (volume_table.stet)
//   4 bytes       the CRC-32C of all that, lowest byte first
//
// A program from before version 2 doesn't take such a file for a register, so it can neither count
// a withdrawn copy nor replace the records.

import crc
import cursor
import ./columns { Damaged }
import ./fields { VolumeNumber }
import ./holdings { Holdings, Volume, is_named }
import ./names { Names }
import ./owners { Library, is_rising }
import ./promises { Promises }
import ./records { Record, RecordTable, Span }
import ./set_table { SetTable }
import ./tree { Node }
import ./volume_table { Entry, VolumeTable }
import ./withdrawals { Stock }

pub const signature = "LASTCOP\u{1}"
const signature_with_records = "LASTCOP\u{2}"

pub data NotARegister {}

pub type Register {
  pub readonly libraries: Names,
  pub readonly titles: Names,
  pub readonly sets: SetTable,
  pub readonly volumes: VolumeTable,
  pub readonly records: RecordTable,
  listing: [u8],  // The bytes of all but the records, which only a build changes.
}

// ## What the bytes mean

// Whether the register has exactly these names and volumes, each with its owners and its minimum.
pub spec fn Register.holds(self, holdings: Holdings, promises: Promises) -> Bool {
  @libraries.contents() == holdings.libraries
    and @titles.contents() == holdings.titles.map(title => title.name)
    and has_volumes(@volumes.rows(), @sets.rows(), holdings, promises)
}

spec fn has_volumes(
  volumes: volume_table.Rows,
  sets: set_table.Rows,
  holdings: Holdings,
  promises: Promises,
) -> Bool {
  volumes.are_sound()
    and volumes.title_ends.size == holdings.titles.size
    and every title in 0..holdings.titles.size { has_run(volumes, sets, holdings, promises, title) }
}

spec fn has_run(
  volumes: volume_table.Rows,
  sets: set_table.Rows,
  holdings: Holdings,
  promises: Promises,
  title: Int,
) -> Bool {
  if not 0 <= title < holdings.titles.size { return false }
  run = holdings.titles[title].volumes
  every volume in run {
    any entry: Entry { entry.number == volume.number and volumes.has(title, entry) }
  }
    and every entry: Entry {
      if volumes.has(title, entry) {
        any volume in run { is_entry_for(entry, volume, title, sets, holdings, promises) }
      }
    }
}

spec fn is_entry_for(
  entry: Entry,
  volume: Volume,
  title: Int,
  sets: set_table.Rows,
  holdings: Holdings,
  promises: Promises,
) -> Bool {
  entry.number == volume.number
    and promises.is_minimum(title, volume.number, entry.minimum)
    and holdings.sets.lists().get(volume.set) is some(list)
    and sets.stores(entry.set, list, sets.depth_limit)
}

// Whether the holdings list this library for a volume, and it hasn't withdrawn its copy.
pub spec fn Register.is_holder(self, title: Span, entry: Entry, library: Library) -> Bool {
  @sets.rows().is_owner(entry.set, library)
    and @withdrawers(title, entry.number) returns gone
    and not gone.has(library)
}

spec fn has_checksum(file: [u8]) -> Bool {
  end = file.size - 4
  file.size <= Size.max_items()
    and (file.starts_with(signature) or file.starts_with(signature_with_records))
    and end >= signature.size
    and file.load_le32(end) == crc.crc32c(0, file[..end])
}

spec data Parts {
  libraries: List<List<u8>>,
  titles: List<List<u8>>,
  sets: set_table.Rows,
  volumes: volume_table.Rows,
}

spec fn parse(body: [u8]) -> Parts? {
  (libraries, after_libraries) = try names.parse(body)
  (titles, after_titles) = try names.parse(after_libraries)
  (sets, after_sets) = try set_table.parse(after_titles)
  (volumes, rest) = try volume_table.parse(after_sets)
  if rest.is_empty() { Parts { libraries, titles, sets, volumes } } else { none }
}

// ## Writing

pub fn encode(holdings: Holdings, promises: Promises, nodes: [Node], depth_limit: u32) -> List<u8> {
  proved require tree.spans(nodes, holdings.sets.lists().size, depth_limit)
  claim open(result).holds(holdings, promises), open(result).sets.depth_limit == depth_limit

  sets = set_table.lay_out(holdings.sets, nodes, depth_limit)
  volumes = lay_out_volumes(holdings, promises, sets)
  (libraries, titles) =
    (holdings.libraries.map(name => name[..]), holdings.titles.map(title => title.name[..]))

  var out = copy signature.bytes
  names.put(edit out, libraries)
  names.put(edit out, titles)
  set_table.put(edit out, sets)
  volume_table.put(edit out, volumes)

  out.put_le32(crc.crc32c(0, out))
  out
}

fn lay_out_volumes(
  holdings: Holdings,
  promises: Promises,
  sets: set_table.Layout,
) -> volume_table.Layout {
  proved require sets.numbers.size == holdings.sets.lists().size
  proved require every set, list in holdings.sets.lists() {
    sets.rows().stores(sets.numbers[set], list, sets.rows().depth_limit)
  }

  claim has_volumes(result.rows(), sets.rows(), holdings, promises)

  var layout = volume_table.Layout.new()
  for index, title in holdings.titles {
    invariant layout.rows().are_complete(), layout.rows().title_ends.size == index
    invariant every done in 0..index {
      has_run(layout.rows(), sets.rows(), holdings, promises, done)
    }

    minimums = promises.minimums(holdings.titles, index)
    entries = List.filled_by(title.volumes.size, i => {
      volume = title.volumes[i]
      Entry { number: volume.number, minimum: minimums[i], set: sets.numbers[volume.set] }
    })

    prove every i, volume in title.volumes {
      is_entry_for(entries[i], volume, index, sets.rows(), holdings, promises)
    }

    layout.add_title(entries)
    prove every entry in entries { layout.rows().has(index, entry) }
  }

  layout
}

// Returns the file for this register with these records in place of its own.
pub fn Register.with_records(self, sorted: [Record]) -> List<u8> {
  var out = List<u8>()
  if sorted.is_empty() {
    out.extend(signature)
  } else {
    out.extend(signature_with_records)
    records.put(edit out, sorted)
  }

  out.extend(@listing)
  out.put_le32(crc.crc32c(0, out))
  out
}

// ## Reading

pub fn has_signature(file: [u8]) -> Bool {
  file.starts_with(signature) or file.starts_with(signature_with_records)
}

// The checksum catches accidents. A file that was made to pass it gives `Damaged` from whichever
// later call meets something impossible.
pub fn open(file: [u8]) -> Register {
  claim never panics
  claim terminates
  claim if succeeds { has_checksum(file) }
  claim if has_checksum(file)
      and file.starts_with(signature)
      and parse(file[signature.size..file.size - 4]) is some(parts) {
    succeeds
      and result.libraries.contents() == parts.libraries
      and result.titles.contents() == parts.titles
      and result.sets.rows() == parts.sets
      and result.volumes.rows() == parts.volumes
  }

  if not has_signature(file) { fail NotARegister {} }
  end = file.size - 4
  if end < signature.size or file.le32(end) != crc.crc32c(0, file[..end]) { fail Damaged {} }

  var input = cursor.new(file[signature.size..end])
  register = Register {
    records: if file.starts_with(signature) { records.empty() } else { records.next(edit input) },
    listing: input.rest,
    libraries: names.next(edit input),
    titles: names.next(edit input),
    sets: set_table.next(edit input),
    volumes: volume_table.next(edit input),
  }

  if not input.is_at_end() { fail Damaged {} }
  register
}

pub fn Register.find_library(self, name: [u8]) -> Library? {
  claim never panics
  claim terminates

  // Two names never count as the same library, even in a forged file.
  claim if succeeds and result is some(library) { @libraries.at(library) == name }

  Library.of(try @libraries.find(name)) else fail Damaged {}
}

pub fn Register.records_of(self, title: Size) -> Span { @records.of_title(@titles.at(title)) }

// Returns the register's libraries that have withdrawn a volume of the title with this span.
pub fn Register.withdrawers(self, title: Span, number: VolumeNumber) -> List<Library> {
  var found = List<Library>()
  volume = @records.of_volume(title, number)
  for index in volume.start..volume.end {
    if @find_library(@records.library_at(index)) is some(library) { found.push(library) }
  }

  found
}

// Returns the libraries that still hold a volume of the title with this span.
pub fn Register.holders(self, title: Span, entry: Entry) -> List<Library> {
  gone = @withdrawers(title, entry.number)
  var holders = @sets.owners(entry.set)
  if not gone.is_empty() { holders.retain(owner => not gone.has(owner)) }
  holders
}

// Returns a volume's holders and its minimum, or none if the title has no such volume.
pub fn Register.stock(self, title: Size, recorded: Span, number: VolumeNumber) -> Stock? {
  claim never panics
  claim terminates
  claim if succeeds and result is some(stock) { is_rising(stock.owners) }

  entry = try @volumes.find(title, number)
  Stock { owners: @holders(recorded, entry), minimum: entry.minimum }
}

// Returns a volume as the holdings listed it, whatever has been recorded.
pub fn Register.listed(self, title: Size, number: VolumeNumber) -> Stock? {
  claim never panics
  claim terminates
  claim if succeeds and result is some(stock) { is_rising(stock.owners) }

  entry = try @volumes.find(title, number)
  Stock { owners: @sets.owners(entry.set), minimum: entry.minimum }
}

// Whether the holdings list a record's copy. If they don't, the record is done.
pub fn Register.is_pending(self, record: Record) -> Bool {
  @find_library(record.library) is some(library)
    and @titles.find(record.title) is some(title)
    and @listed(title, record.number) is some(stock)
    and stock.owners.has(library)
}

// Looking a volume up by name finds it just if the holdings have it. It then has exactly the owners
// that the holdings give it, and the minimum that was promised.
pub proof fn every_volume_reads_back(
  stored: Register,
  holdings: Holdings,
  promises: Promises,
  title: List<u8>,
  number: VolumeNumber,
) {
  require stored.holds(holdings, promises)
  claim holdings.has_volume(title, number)
    == (stored.titles.find(title) is some(index) and stored.listed(index, number) is not none)
  claim if stored.titles.find(title) is some(index)
      and stored.listed(index, number) is some(stock) {
    holdings.titles[index].name == title
      and promises.is_minimum(index, number, stock.minimum)
      and every owner in stock.owners { owner < holdings.libraries.size }
      and every name: List<u8> {
        holdings.has_copy(title, number, name) == is_named(name, stock.owners, holdings.libraries)
      }
  }

  if stored.titles.find(title) is some(index) {
    prove holdings.titles[index].name == title
    prove every each in holdings.titles {
      each.name != title or each.volumes == holdings.titles[index].volumes
    }

    prove has_run(stored.volumes.rows(), stored.sets.rows(), holdings, promises, index)
    if stored.volumes.find(index, number) is some(entry) {
      prove stored.volumes.rows().has(index, entry)
      prove any volume in holdings.titles[index].volumes {
        is_entry_for(entry, volume, index, stored.sets.rows(), holdings, promises)
      }

      if holdings.titles[index].volumes.first_where(volume => volume.number == number)
          is some(volume) {
        set_table.owners_read_back(stored.sets, entry.set, holdings.sets.lists()[volume.set])
      }
    }
  }
}

// Listing a title gives its volumes in order, each with exactly its owners.
pub proof fn every_run_reads_back(
  stored: Register,
  holdings: Holdings,
  promises: Promises,
  title: Size,
) {
  require stored.holds(holdings, promises), title < holdings.titles.size

  spec volumes = holdings.titles[title].volumes
  claim stored.titles.at(title) == holdings.titles[title].name
  claim stored.volumes.run(title) succeeds
  claim if stored.volumes.run(title) returns entries {
    entries.size == volumes.size and every i, entry in entries {
      entry.number == volumes[i].number
        and stored.sets.owners(entry.set) == holdings.sets.lists()[volumes[i].set]
    }
  }

  if stored.volumes.run(title) returns entries {
    entries_line_up(entries, stored.volumes.rows(), stored.sets.rows(), holdings, promises, title)
    prove every i, entry in entries {
      stored.sets.owners(entry.set) == holdings.sets.lists()[volumes[i].set]
    } by {
      set_table.owners_read_back(stored.sets, entry.set, holdings.sets.lists()[volumes[i].set])
    }
  }
}

proof fn entries_line_up(
  entries: [Entry],
  volumes: volume_table.Rows,
  sets: set_table.Rows,
  holdings: Holdings,
  promises: Promises,
  title: Size,
) {
  require title < holdings.titles.size, has_run(volumes, sets, holdings, promises, title)
  require volume_table.are_in_order(entries)
  require every entry: Entry { entries.has(entry) == volumes.has(title, entry) }

  spec run = holdings.titles[title].volumes
  claim entries.size == run.size
  claim every i, entry in entries { is_entry_for(entry, run[i], title, sets, holdings, promises) }

  same_members_sorted(
    entries.map(entry => entry.number),
    run.map(volume => volume.number),
    (a, b) => a < b,
  )
}

// A library is found just if the holdings have it, and its number has its name.
pub proof fn every_library_reads_back(
  stored: Register,
  holdings: Holdings,
  promises: Promises,
  name: List<u8>,
) {
  require stored.holds(holdings, promises)
  claim (stored.find_library(name) is not none) == holdings.libraries.has(name)
  claim if stored.find_library(name) is some(library) { holdings.libraries[library] == name }
  claim every library in 0..holdings.libraries.size {
    stored.libraries.at(library) == holdings.libraries[library]
  }
}
