// The register file. Its parts are read in place, so a question about one volume unpacks no others.
//
//   8 bytes       "LASTCOP" and the format's version, which is 1, or 2 if there are records
//   record table  only in version 2, the recorded withdrawals (records.stet)
//   names         the libraries (names.stet)
//   names         the titles
//   set table     the owner sets (set_table.stet)
//   volume table  each volume's minimum and set number (volume_table.stet)
//   4 bytes       the CRC-32C of all that, lowest byte first
//
// A program from before version 2 doesn't take such a file for a register, so it can neither count
// a withdrawn copy nor replace the records.

part proofs/register

import crc
import cursor
import ./columns { Damaged }
import ./fields { VolumeNumber }
import ./holdings { Holdings, Volume, is_named }
import ./names { Names }
import ./owners { Library, is_rising }
import ./promises { Promises }
import ./records { Record, RecordTable, Span, is_in }
import ./set_table { SetTable }
import ./tree { Node }
import ./volume_table { Entry, VolumeTable }
import ./verdicts { Stock }

const signature_without_records = "LASTCOP\u{1}"
const signature_with_records = "LASTCOP\u{2}"
pub const signature_size = 8

pub data NotARegister {}

pub type Register {
  pub readonly libraries: Names,
  pub readonly titles: Names,
  pub readonly sets: SetTable,
  pub readonly volumes: VolumeTable,
  pub readonly records: RecordTable,
  listing: [u8],  // The bytes of all but the records, which only a build changes.
}
  claim read_listing(@listing) returns parts
    and identical(parts, (@libraries, @titles, @sets, @volumes))

// ## What the bytes mean

// Whether the register has exactly these names and volumes, each with its owners and its minimum.
pub spec fn Register.holds(self, holdings: Holdings, promises: Promises) -> Bool {
  @libraries.contents() == holdings.libraries
    and @titles.contents() == holdings.titles.map(title => title.name)
    and has_volumes(@volumes.rows(), @sets.rows(), holdings, promises)
}

spec fn has_volumes(
  volumes: volume_table.Rows,
  sets: set_table.Rows,
  holdings: Holdings,
  promises: Promises,
) -> Bool {
  volumes.are_sound()
    and volumes.title_ends.size == holdings.titles.size
    and every title in 0..holdings.titles.size { has_run(volumes, sets, holdings, promises, title) }
}

spec fn has_run(
  volumes: volume_table.Rows,
  sets: set_table.Rows,
  holdings: Holdings,
  promises: Promises,
  title: Int,
) -> Bool {
  if not 0 <= title < holdings.titles.size { return false }
  run = holdings.titles[title].volumes
  every volume in run {
    any entry: Entry { entry.number == volume.number and volumes.has(title, entry) }
  }
    and every entry: Entry {
      if volumes.has(title, entry) {
        any volume in run { is_entry_for(entry, volume, title, sets, holdings, promises) }
      }
    }
}

spec fn is_entry_for(
  entry: Entry,
  volume: Volume,
  title: Int,
  sets: set_table.Rows,
  holdings: Holdings,
  promises: Promises,
) -> Bool {
  entry.number == volume.number
    and promises.is_minimum(title, volume.number, entry.minimum)
    and holdings.sets.lists().get(volume.set) is some(list)
    and sets.stores(entry.set, list, sets.depth_limit)
}

pub spec fn are_libraries(known: [[u8]]) -> Bool {
  names.are_in_order(known) and known.size <= Library.max_value()
}

// Whether the libraries and the records are whole and in order, as in every file that's saved.
pub spec fn Register.is_sound(self) -> Bool {
  @libraries.contents() is some(known)
    and are_libraries(known)
    and @records.contents() is some(all)
    and records.are_in_order(all)
}

// Whether the two registers differ at most in their records.
pub spec fn Register.has_listing_of(self, other: Register) -> Bool {
  identical(
    (@libraries, @titles, @sets, @volumes),
    (other.libraries, other.titles, other.sets, other.volumes),
  )
}

// For each of these records, its library, if that's in the register.
spec fn Register.libraries_of(self, span: Span) -> List<Library?> {
  range_list(span.start, span.end).map(index => @library_of_record(index))
}

// The libraries of one volume's records.
pub spec fn Register.withdrawn_by(
  self,
  title_records: Span,
  number: VolumeNumber,
) -> List<Library?> {
  if @records.of_volume(title_records, number) returns span { @libraries_of(span) } else { [] }
}

// This is only for claims. A damaged record gives none here, but `withdrawers` fails on it.
fn Register.library_of_record(self, index: Size) -> Library? {
  @find_library(@records.library_at(index)) catch _ { none }
}

// Whether the holdings list this library for a volume, and it hasn't withdrawn its copy.
pub spec fn Register.is_holder(self, title_records: Span, entry: Entry, library: Library) -> Bool {
  @sets.rows().is_owner(entry.set, library)
    and not @withdrawn_by(title_records, entry.number).has(some(library))
}

spec fn has_checksum(file: [u8]) -> Bool {
  end = file.size - 4
  file.size <= Size.max_items()
    and (file.starts_with(signature_without_records) or file.starts_with(signature_with_records))
    and end >= signature_size
    and file.load_le32(end) == crc.crc32c(0, file[..end])
}

spec data Parts {
  libraries: List<List<u8>>,
  titles: List<List<u8>>,
  sets: set_table.Rows,
  volumes: volume_table.Rows,
}

// A file's records, and the bytes between them and the checksum.
spec fn split(file: [u8]) -> (List<Record>, [u8])? {
  if not has_checksum(file) { return none }
  body = file[signature_size..file.size - 4]
  if file.starts_with(signature_without_records) { some(([], body)) } else { records.parse(body) }
}

spec fn parse(body: [u8]) -> Parts? {
  (libraries, after_libraries) = try names.parse(body)
  (titles, after_titles) = try names.parse(after_libraries)
  (sets, after_sets) = try set_table.parse(after_titles)
  (volumes, rest) = try volume_table.parse(after_sets)
  if rest.is_empty() { Parts { libraries, titles, sets, volumes } } else { none }
}

// ## Writing

pub fn encode(holdings: Holdings, promises: Promises, nodes: [Node], depth_limit: u32) -> List<u8> {
  proved require tree.spans(nodes, holdings.sets.lists().size, depth_limit)
  claim open(result).holds(holdings, promises), open(result).sets.depth_limit == depth_limit
  claim open(result).records.stores([])

  sets = set_table.lay_out(holdings.sets, nodes, depth_limit)
  volumes = lay_out_volumes(holdings, promises, sets)
  (libraries, titles) =
    (holdings.libraries.map(name => name[..]), holdings.titles.map(title => title.name[..]))

  var out = copy signature_without_records.bytes
  names.put(edit out, libraries)
  names.put(edit out, titles)
  set_table.put(edit out, sets)
  volume_table.put(edit out, volumes)

  out.put_le32(crc.crc32c(0, out))
  out
}

fn lay_out_volumes(
  holdings: Holdings,
  promises: Promises,
  sets: set_table.Layout,
) -> volume_table.Layout {
  proved require sets.numbers.size == holdings.sets.lists().size
  proved require every set, list in holdings.sets.lists() {
    sets.rows().stores(sets.numbers[set], list, sets.rows().depth_limit)
  }

  claim has_volumes(result.rows(), sets.rows(), holdings, promises)

  var layout = volume_table.Layout.new()
  for index, title in holdings.titles {
    invariant layout.rows().are_complete(), layout.rows().title_ends.size == index
    invariant every done in 0..index {
      has_run(layout.rows(), sets.rows(), holdings, promises, done)
    }

    minimums = promises.minimums(holdings.titles, index)
    entries = List.filled_by(title.volumes.size, i => {
      volume = title.volumes[i]
      Entry { number: volume.number, minimum: minimums[i], set: sets.numbers[volume.set] }
    })

    prove every i, volume in title.volumes {
      is_entry_for(entries[i], volume, index, sets.rows(), holdings, promises)
    }

    layout.add_title(entries)
    prove every entry in entries { layout.rows().has(index, entry) }
  }

  layout
}

// Returns the file for this register with these records in place of its own.
pub fn Register.with_records(self, sorted: [Record]) -> List<u8> {
  proved require records.are_in_order(sorted)
  claim open(result).has_listing_of(self), open(result).records.stores(sorted)

  var out = List<u8>()
  if sorted.is_empty() {
    out.extend(signature_without_records)
  } else {
    out.extend(signature_with_records)
    records.put(edit out, sorted)
  }

  out.extend(@listing)
  out.put_le32(crc.crc32c(0, out))
  out
}

// ## Reading

pub fn has_signature(file: [u8]) -> Bool {
  file.starts_with(signature_without_records) or file.starts_with(signature_with_records)
}

// The checksum catches accidents. A file that was made to pass it gives `Damaged` from whichever
// later call meets something impossible.
pub fn open(file: [u8]) -> Register {
  claim never panics
  claim terminates
  claim if succeeds { has_checksum(file) }
  claim if split(file) is some((recorded, listing)) and read_listing(listing) returns parts {
    succeeds
      and result.records.contents() == recorded
      and identical(parts, (result.libraries, result.titles, result.sets, result.volumes))
  }

  if not has_signature(file) { fail NotARegister {} }
  end = file.size - 4
  if end < signature_size or file.le32(end) != crc.crc32c(0, file[..end]) { fail Damaged {} }

  var input = cursor.new(file[signature_size..end])
  has_records = file.starts_with(signature_with_records)
  recorded = if has_records { records.next(edit input) } else { records.empty() }
  (libraries, titles, sets, volumes) = read_listing(input.rest)
  Register { libraries, titles, sets, volumes, records: recorded, listing: input.rest }
}

fn read_listing(listing: [u8]) -> (Names, Names, SetTable, VolumeTable) {
  claim if parse(listing) is some(parts) {
    succeeds
      and result.0.contents() == parts.libraries
      and result.1.contents() == parts.titles
      and result.2.rows() == parts.sets
      and result.3.rows() == parts.volumes
  }

  var input = cursor.new(listing)
  (libraries, titles) = (names.next(edit input), names.next(edit input))
  (sets, volumes) = (set_table.next(edit input), volume_table.next(edit input))
  if not input.is_at_end() { fail Damaged {} }
  (libraries, titles, sets, volumes)
}

pub fn Register.find_library(self, name: [u8]) -> Library? {
  claim never panics
  claim terminates

  // Two names never count as the same library, even in a forged file.
  claim if succeeds and result is some(library) { @libraries.at(library) == name }

  Library.of(try @libraries.find(name)) else fail Damaged {}
}

// Finds the records of the title at this position. A caller that asks about many of a title's
// volumes does this once, and passes the result as `title_records`.
pub fn Register.records_of(self, title: Size) -> Span { @records.of_title(@titles.at(title)) }

// Returns the register's libraries that have withdrawn the volume with these records.
pub fn Register.withdrawers(self, volume_records: Span) -> List<Library> {
  claim if succeeds {
    every library: Library {
      result.has(library) == @libraries_of(volume_records).has(some(library))
    }
  }

  claim if @libraries.contents() is some(known) and @records.contents() is some(all) {
    every name: List<u8>, number: VolumeNumber {
      if are_libraries(known)
          and records.are_in_order(all)
          and volume_records.is_volume(all, name, number) {
        succeeds and every library: Library {
          result.has(library) == (library < known.size and is_in(all, name, number, known[library]))
        }
      }
    }
  }

  var found = List<Library>()
  (start, end) = (volume_records.start, volume_records.end)
  for index in start..end {
    invariant every library: Library {
      found.has(library) == any i in start..index { @library_of_record(i) == library }
    }

    invariant if @libraries.contents() is some(known) and @records.contents() is some(all) {
      if are_libraries(known) and end <= all.size {
        every library: Library {
          found.has(library)
            == (library < known.size
              and any i in start..index { i < all.size and all[i].library == known[library] })
        }
      }
    }

    if @find_library(@records.library_at(index)) is some(library) { found.push(library) }
  }

  spec gone = @libraries_of(volume_records)
  prove gone.size == max(volume_records.size(), 0)
  prove every i in start..end { gone[i - start] == @library_of_record(i) }
  found
}

// Returns the libraries that still hold a volume.
pub fn Register.holders(self, title_records: Span, entry: Entry) -> List<Library> {
  claim succeeds
    == (@records.of_volume(title_records, entry.number) returns volume_records
      and @withdrawers(volume_records) succeeds
      and @sets.owners(entry.set) succeeds)
  claim if succeeds {
    is_rising(result) and every library: Library {
      result.has(library) == @is_holder(title_records, entry, library)
    }
  }

  gone = @withdrawers(@records.of_volume(title_records, entry.number))
  var holders = @sets.owners(entry.set)
  if not gone.is_empty() { holders.retain(owner => not gone.has(owner)) }
  holders
}

// Returns a volume's holders and its minimum, or none if the title has no such volume.
pub fn Register.stock(self, title: Size, title_records: Span, number: VolumeNumber) -> Stock? {
  claim never panics
  claim terminates
  claim if succeeds and result is some(stock) { is_rising(stock.owners) }

  entry = try @volumes.find(title, number)
  Stock { owners: @holders(title_records, entry), minimum: entry.minimum }
}

// Returns a volume as the holdings listed it, whatever has been recorded.
pub fn Register.listed(self, title: Size, number: VolumeNumber) -> Stock? {
  claim never panics
  claim terminates
  claim if succeeds and result is some(stock) { is_rising(stock.owners) }

  entry = try @volumes.find(title, number)
  Stock { owners: @sets.owners(entry.set), minimum: entry.minimum }
}

// Whether the holdings list a record's copy. If they don't, the record is done. A caller that has
// the record's volume from `listed` can pass it, so that its owners aren't rebuilt for each record.
pub fn Register.is_pending(self, record: Record, volume: read Stock? = none) -> Bool {
  library = @find_library(record.library) else return false
  if volume is some(known) { return known.owners.has(library) }

  title = @titles.find(record.title) else return false
  @listed(title, record.number) is some(found) and found.owners.has(library)
}
