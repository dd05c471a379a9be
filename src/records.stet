// The withdrawals that a register has recorded. Each has names of its own, and not the holdings'
// numbers, since it outlasts the build that listed its copy. The table is:
//
//   names   the records' titles (names.stet)
//   names   their libraries
//   column  for each record, its title's place among those titles
//   column  for each record, its volume's number
//   column  for each record, its library's place among those libraries
//
// The records are in order, so a title's are next to each other, and so are a volume's.

import cursor
import ./columns { Column, Damaged }
import ./fields { VolumeNumber }
import ./names { Names }

// A library has withdrawn its copy of a volume.
pub data Record is Ordered { title: [u8], number: VolumeNumber, library: [u8] }

pub type RecordTable {
  titles: Names,
  libraries: Names,
  title_places: Column,
  numbers: Column,
  library_places: Column,
}

// Where one title's records are in the table, or one volume's.
pub data Span { start: Size, end: Size }

pub fn Span.size(self) -> Int { @end - @start }

// ## Writing

pub fn put(edit out: List<u8>, sorted: [Record]) {
  var titles = Set<[u8]>(), title_places = List<Size>()
  var libraries = Set<[u8]>(), library_places = List<Size>()
  for record in sorted {
    title_places.push(place_of(record.title, edit titles))
    library_places.push(place_of(record.library, edit libraries))
  }

  names.put(edit out, titles.keys())
  names.put(edit out, libraries.keys())
  columns.put(edit out, sorted.size, i => title_places[i])
  columns.put(edit out, sorted.size, i => sorted[i].number)
  columns.put(edit out, sorted.size, i => library_places[i])
}

fn place_of(name: [u8], edit seen: Set<[u8]>) -> Size {
  from name

  if seen.position(name) is some(known) { return known }

  seen.add(name)
  seen.size - 1
}

// ## Reading

// The table of a register that has no records.
pub fn empty() -> RecordTable {
  RecordTable {
    titles: names.empty(),
    libraries: names.empty(),
    title_places: columns.empty(),
    numbers: columns.empty(),
    library_places: columns.empty(),
  }
}

pub fn next(edit input: cursor.Cursor) -> RecordTable {
  RecordTable {
    titles: names.next(edit input),
    libraries: names.next(edit input),
    title_places: columns.next(edit input),
    numbers: columns.next(edit input),
    library_places: columns.next(edit input),
  }
}

pub fn RecordTable.size(self) -> Size { @numbers.size }

fn RecordTable.title_at(self, index: Size) -> [u8] { @titles.at(@title_places.at(index)) }

pub fn RecordTable.library_at(self, index: Size) -> [u8] {
  @libraries.at(@library_places.at(index))
}

// Returns all the records, in order.
pub fn RecordTable.list(self) -> List<Record> {
  var found = List<Record>()
  for index in 0..@size() {
    number = VolumeNumber.of(@numbers.at(index)) else fail Damaged {}
    record = Record { title: @title_at(index), number, library: @library_at(index) }
    if found.last() is some(previous) and record < previous { fail Damaged {} }
    found.push(record)
  }

  found
}

pub fn RecordTable.of_title(self, title: [u8]) -> Span {
  start = columns.search(0, @size(), each => @title_at(each) < title)
  Span { start, end: columns.search_near(start, @size(), each => @title_at(each) <= title) }
}

pub inline fn RecordTable.of_volume(self, title: Span, number: VolumeNumber) -> Span {
  start = columns.search_near(title.start, title.end, each => @numbers.at(each) < number)
  Span { start, end: columns.search_near(start, title.end, each => @numbers.at(each) <= number) }
}

pub fn RecordTable.has(self, volume: Span, library: [u8]) -> Bool {
  index = columns.search(volume.start, volume.end, each => @library_at(each) < library)
  index < volume.end and @library_at(index) == library
}

// The request that was approved for a record, without a line ending.
pub fn Record.request(self) -> List<u8> { concat([@title, "\t{@number}\t", @library]) }
