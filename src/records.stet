// The withdrawals that a register has recorded. Each has names of its own, and not the holdings'
// numbers, since it outlasts the build that listed its copy. The table is:
//
//   names   the records' titles (names.stet)
//   names   their libraries
//   column  for each record, its title's place among those titles
//   column  for each record, its volume's number
//   column  for each record, its library's place among those libraries
//
// The records are in order, so a title's are next to each other, and so are a volume's.

import cursor
import ./columns { Column, Damaged }
import ./fields { VolumeNumber }
import ./names { Names }

// A library has withdrawn its copy of a volume.
pub data Record is Ordered { title: [u8], number: VolumeNumber, library: [u8] }

pub type RecordTable {
  titles: Names,
  libraries: Names,
  title_places: Column,
  numbers: Column,
  library_places: Column,
}

// Where one title's records are in the table, or one volume's. A parameter says which by its name,
// `title_records` or `volume_records`.
pub data Span { start: Size, end: Size }

pub fn Span.size(self) -> Int { @end - @start }

// ## What the bytes mean

spec fn assembled(
  titles: [[u8]],
  libraries: [[u8]],
  title_places: [Int],
  numbers: [Int],
  library_places: [Int],
) -> List<Record>? {
  if title_places.size != numbers.size or library_places.size != numbers.size { return none }
  are_in_range = every i in 0..numbers.size {
    0 <= title_places[i] < titles.size
      and titles[title_places[i]].size <= Size.max_items()
      and 0 <= numbers[i] <= u32.max_value()
      and 0 <= library_places[i] < libraries.size
      and libraries[library_places[i]].size <= Size.max_items()
  }

  if not are_in_range { return none }
  range_list(0, numbers.size)
    .map(i => record_from(titles[title_places[i]], numbers[i], libraries[library_places[i]]))
}

// A proof's lists have no size limit and a record's do. `assembled` rules out the second case.
spec fn record_from(title: [u8], number: Int, library: [u8]) -> Record {
  if title.size <= Size.max_items()
      and library.size <= Size.max_items()
      and 0 <= number <= u32.max_value() {
    Record { title, number: VolumeNumber(number), library }
  } else {
    Record { title: [], number: 0, library: [] }
  }
}

// The records, unless they're damaged.
pub spec fn RecordTable.contents(self) -> List<Record>? {
  opaque

  claim if result is some(all) { all.size == @numbers.size }

  assembled(
    try @titles.contents(),
    try @libraries.contents(),
    @title_places.numbers(),
    @numbers.numbers(),
    @library_places.numbers(),
  )
}

pub spec fn are_in_order(all: [Record]) -> Bool {
  every j in 0..all.size, i in 0..j { all[i] <= all[j] }
}

pub spec fn is_in(all: [Record], title: [u8], number: Int, library: [u8]) -> Bool {
  any record in all {
    record.title == title and record.number == number and record.library == library
  }
}

// Whether the table has just these records, and they can be searched.
pub spec fn RecordTable.stores(self, all: [Record]) -> Bool {
  @contents() is some(found) and found == all and are_in_order(all)
}

// The records that start the input, and the bytes after them.
pub spec fn parse(input: [u8]) -> (List<Record>, [u8])? {
  opaque

  (titles, after_titles) = try names.parse(input)
  (libraries, after_libraries) = try names.parse(after_titles)
  (title_places, after_places) = try columns.parse(after_libraries)
  (numbers, after_numbers) = try columns.parse(after_places)
  (library_places, rest) = try columns.parse(after_numbers)
  (try assembled(titles, libraries, title_places, numbers, library_places), rest)
}

// Whether `file[start..end]` is a table of just these records.
pub spec fn is_between(file: [u8], start: Int, end: Int, all: [Record]) -> Bool {
  0 <= start <= end <= file.size
    and parse(file[start..]) is some((found, rest))
    and found == all
    and rest == file[end..]
}

pub spec fn Span.is_title(self, all: [Record], title: [u8]) -> Bool {
  @start <= @end <= all.size
    and every i, record in all { (@start <= i < @end) == (record.title == title) }
}

pub spec fn Span.is_volume(self, all: [Record], title: [u8], number: VolumeNumber) -> Bool {
  @start <= @end <= all.size and every i, record in all {
    (@start <= i < @end) == (record.title == title and record.number == number)
  }
}

// ## Writing

pub fn put(edit out: List<u8>, sorted: [Record]) {
  claim out.starts_with(old out)
  claim every file: List<u8> {
    if file.starts_with(out) { is_between(file, old out.size, out.size, sorted) }
  }

  var titles = Set<[u8]>(), title_places = List<Size>()
  var libraries = Set<[u8]>(), library_places = List<Size>()
  for at, record in sorted {
    invariant title_places.size == at, library_places.size == at
    invariant every i in 0..at {
      titles.position(sorted[i].title) == title_places[i]
        and libraries.position(sorted[i].library) == library_places[i]
    }

    title_places.push(place_of(record.title, edit titles))
    library_places.push(place_of(record.library, edit libraries))
  }

  (title_names, library_names) = (titles.keys(), libraries.keys())
  spec numbers = range_list(0, sorted.size).map(i => Int(sorted[i].number))
  prove assembled(title_names, library_names, title_places, numbers, library_places) is some(all)
    and all == sorted

  names.put(edit out, title_names)
  spec libraries_at = out.size
  names.put(edit out, library_names)
  spec places_at = out.size
  columns.put(edit out, sorted.size, i => title_places[i])
  spec numbers_at = out.size
  columns.put(edit out, sorted.size, i => sorted[i].number)
  spec last_at = out.size
  columns.put(edit out, sorted.size, i => library_places[i])
  prove every file: List<u8> {
    if file.starts_with(out) { is_between(file, old out.size, out.size, sorted) }
  } by {
    prove names.is_between(file, old out.size, libraries_at, title_names)
    prove names.is_between(file, libraries_at, places_at, library_names)
    prove columns.is_between(file, places_at, numbers_at, title_places)
    prove columns.is_between(file, numbers_at, last_at, numbers)
    prove columns.is_between(file, last_at, out.size, library_places)
    prove parse(file[old out.size..]) is some((found, rest))
        and found == sorted
        and rest == file[out.size..] by {
      unfold parse(file[old out.size..])
    }
  }
}

fn place_of(name: [u8], edit seen: Set<[u8]>) -> Size {
  from name

  if seen.position(name) is some(known) { return known }

  seen.add(name)
  seen.size - 1
}

// ## Reading

// The table of a register that has no records.
pub fn empty() -> RecordTable {
  claim result.stores([])

  RecordTable {
    titles: names.empty(),
    libraries: names.empty(),
    title_places: columns.empty(),
    numbers: columns.empty(),
    library_places: columns.empty(),
  }
}

pub fn next(edit input: cursor.Cursor) -> RecordTable {
  claim if parse(old input.rest) is some((all, rest)) {
    succeeds and result.contents() == all and input.rest == rest
  }

  RecordTable {
    titles: names.next(edit input),
    libraries: names.next(edit input),
    title_places: columns.next(edit input),
    numbers: columns.next(edit input),
    library_places: columns.next(edit input),
  }
}

pub fn RecordTable.size(self) -> Size { @numbers.size }

fn RecordTable.title_at(self, index: Size) -> [u8] {
  claim if @contents() is some(all) and index < all.size { succeeds and result == all[index].title }

  @titles.at(@title_places.at(index))
}

inline fn RecordTable.number_at(self, index: Size) -> Size {
  claim if @contents() is some(all) and index < all.size {
    succeeds and result == all[index].number
  }

  @numbers.at(index)
}

pub fn RecordTable.library_at(self, index: Size) -> [u8] {
  claim if @contents() is some(all) and index < all.size {
    succeeds and result == all[index].library
  }

  @libraries.at(@library_places.at(index))
}

// Returns all the records, in order.
pub fn RecordTable.list(self) -> List<Record> {
  claim if succeeds { are_in_order(result) }
  claim if @contents() is some(all) and are_in_order(all) { succeeds and result == all }

  var found = List<Record>()
  for index in 0..@size() {
    invariant if @contents() is some(all) {
      all.size == @size() and every i in 0..index { found[i] == all[i] }
    }

    number = VolumeNumber.of(@number_at(index)) else fail Damaged {}
    record = Record { title: @title_at(index), number, library: @library_at(index) }
    if found.last() is some(previous) and record < previous { fail Damaged {} }
    found.push(record)
  }

  found
}

pub fn RecordTable.of_title(self, title: [u8]) -> Span {
  claim if @contents() is some(all) and are_in_order(all) {
    succeeds and result.is_title(all, title)
  }

  start = columns.search(0, @size(), each => @title_at(each) < title)
  Span { start, end: columns.search_near(start, @size(), each => @title_at(each) <= title) }
}

// Finds a volume's records among its title's. Those of earlier volumes may be left out of the
// search.
pub inline fn RecordTable.of_volume(self, title_records: Span, number: VolumeNumber) -> Span {
  claim every name: List<u8> {
    if @contents() is some(all) and are_in_order(all) and title_records.is_title(all, name) {
      succeeds and result.is_volume(all, name, number)
    }
  }

  limit = title_records.end
  start = columns.search_near(title_records.start, limit, each => @number_at(each) < number)
  Span { start, end: columns.search_near(start, limit, each => @number_at(each) <= number) }
}

pub fn RecordTable.has(self, volume_records: Span, library: [u8]) -> Bool {
  claim every title: List<u8>, number: VolumeNumber {
    if @contents() is some(all)
        and are_in_order(all)
        and volume_records.is_volume(all, title, number) {
      succeeds and result == all.has(Record { title, number, library })
    }
  }

  index =
    columns.search(volume_records.start, volume_records.end, each => @library_at(each) < library)
  prove every title: List<u8>, number: VolumeNumber {
    if @contents() is some(all)
        and are_in_order(all)
        and volume_records.is_volume(all, title, number) {
      all.has(Record { title, number, library })
        == (index < volume_records.end and all[index].library == library)
    }
  } by {
    if @contents() is some(all) {
      only_one_place(all, Record { title, number, library }, volume_records, index)
    }
  }

  index < volume_records.end and @library_at(index) == library
}

// A record can only be at the first of its volume's places that isn't before its library.
proof fn only_one_place(all: [Record], record: Record, volume: Span, index: Int) {
  require are_in_order(all), volume.is_volume(all, record.title, record.number)
  require volume.start <= index <= volume.end
  require index == volume.start or all[index - 1].library < record.library
  require index == volume.end or not (all[index].library < record.library)
  claim all.has(record) == (index < volume.end and all[index].library == record.library)
}

// The request that was approved for a record, without a line ending.
pub fn Record.request(self) -> List<u8> { concat([@title, "\t{@number}\t", @library]) }
