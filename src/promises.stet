// Reads retention promises and exceptions, whose lines are TITLE, VOLUMES and MINIMUM, and works
// out how many copies of each volume have to be kept.
//
// An exception is a promise that takes the place of the general minimum, so it may be lower than
// that. It doesn't take the place of any other promise.

import ./fields { BadLine, VolumeNumber }
import ./holdings { Title, Volume }

// A promise to keep this many copies of each of a title's volumes from `first` to `last`.
pub data Promise { first: VolumeNumber, last: VolumeNumber, minimum: u32 }

// The maps' keys are positions in the holdings' titles.
pub type Promises {
  pub readonly general_minimum: u32,  // The minimum for every volume that no exception covers.
  promised: Map<Int, List<Promise>>,
  exceptions: Map<Int, List<Promise>>,
}

// The promises that have been made for the title at this position.
pub spec fn Promises.made_for(self, title: Int) -> [Promise] { @promised.get(title) else [] }

pub spec fn Promises.exceptions_for(self, title: Int) -> [Promise] {
  @exceptions.get(title) else []
}

// Whether this is how many copies of a volume have to be kept. No promise or exception is weakened
// by another, and no volume is held to more than one of them, or the general minimum, asks for.
pub spec fn Promises.is_minimum(self, title: Int, number: Int, copies: Int) -> Bool {
  (promised, excepted) = (@made_for(title), @exceptions_for(title))
  is_general = not is_covered(excepted, number)
  are_kept(promised, number, copies)
    and are_kept(excepted, number, copies)
    and (not is_general or copies >= @general_minimum)
    and (is_asked(promised, number, copies)
      or is_asked(excepted, number, copies)
      or is_general and copies == @general_minimum)
}

spec fn is_covered(promises: [Promise], number: Int) -> Bool {
  any promise in promises { covers(promise, number) }
}

// Whether this many copies are enough for each of the promises that cover a volume.
spec fn are_kept(promises: [Promise], number: Int, copies: Int) -> Bool {
  every promise in promises {
    if covers(promise, number) { copies >= promise.minimum }
  }
}

// Whether one of the promises that cover a volume is for just this many copies.
spec fn is_asked(promises: [Promise], number: Int, copies: Int) -> Bool {
  any promise in promises { covers(promise, number) and copies == promise.minimum }
}

spec fn covers(promise: Promise, number: Int) -> Bool { promise.first <= number <= promise.last }

pub fn Promises.new(general_minimum: u32) -> Promises {
  claim result.general_minimum == general_minimum
  claim every title: Int {
    result.made_for(title).is_empty() and result.exceptions_for(title).is_empty()
  }

  Promises { general_minimum, promised: Map(), exceptions: Map() }
}

// This and `add_exception` return whether the line covers a listed volume. It's kept either way.
pub fn Promises.add_promise(edit self, line: [u8], titles: [Title]) -> Bool {
  claim @general_minimum == old @general_minimum, identical(@exceptions, old @exceptions)
  claim if succeeds { is_added(line, titles, old @promised, @promised) }
  claim if succeeds and are_listed_in_order(titles) { result == covers_any(line, titles) }

  add(edit @promised, line, titles)
}

pub fn Promises.add_exception(edit self, line: [u8], titles: [Title]) -> Bool {
  claim @general_minimum == old @general_minimum, identical(@promised, old @promised)
  claim if succeeds { is_added(line, titles, old @exceptions, @exceptions) }
  claim if succeeds and are_listed_in_order(titles) { result == covers_any(line, titles) }

  add(edit @exceptions, line, titles)
}

// Whether a line has been kept for the title that it names, and nothing else has changed.
spec fn is_added(
  line: [u8],
  titles: [Title],
  before: Map<Int, List<Promise>>,
  after: Map<Int, List<Promise>>,
) -> Bool {
  parse(line) returns (name, promise) and any index, title in titles {
    title.name == name.bytes
      and (after.get(index) else []) == (before.get(index) else []) + [promise]
      and every other: Int {
        other == index or (after.get(other) else []) == (before.get(other) else [])
      }
  }
}

// This is true of the titles in any holdings.
spec fn are_listed_in_order(titles: [Title]) -> Bool {
  every j in 0..titles.size, i in 0..j { titles[i].name < titles[j].name }
    and every title in titles { title.volumes.is_sorted_by(volume => volume.number) }
}

// Whether a line covers one of the volumes that are listed for the title that it names.
spec fn covers_any(line: [u8], titles: [Title]) -> Bool {
  parse(line) returns (name, promise) and any title in titles {
    title.name == name.bytes and any volume in title.volumes { covers(promise, volume.number) }
  }
}

fn add(edit by_title: Map<Int, List<Promise>>, line: [u8], titles: [Title]) -> Bool {
  claim if succeeds { is_added(line, titles, old by_title, by_title) }
  claim if succeeds and are_listed_in_order(titles) { result == covers_any(line, titles) }

  (name, promise) = parse(line)

  // Skipping a misspelled title would leave the real one with the wrong minimum.
  index = titles.partition_point(each => each.name < name.bytes)
  if index == titles.size or titles[index].name != name.bytes {
    fail BadLine { reason: "the holdings have no title \"{name}\"" }
  }

  by_title.get_or_insert(index, []).push(promise)
  (start, end) = covered(titles[index].volumes, promise)
  start < end
}

fn parse(line: [u8]) -> (Str, Promise) {
  (title, volumes, copies) = fields.split(line, "title, volumes and minimum")
  name = fields.name(title, "title")
  (first, last) = volume_range(volumes)
  (name, Promise { first, last, minimum: fields.number(copies, "minimum") })
}

// Reads "7", "3-17" or "*".
fn volume_range(field: [u8]) -> (VolumeNumber, VolumeNumber) {
  if field == "*".bytes { return (0, u32.max_value()) }
  (start, end) = field.cut('-')
  first = fields.number(start.trim(), "volume")
  last = fields.number((end else start).trim(), "volume")
  if first > last {
    fail BadLine { reason: "the volumes {first}-{last} are backward" }
  }

  (first, last)
}

// Returns the minimum for each volume of the title at this position.
pub fn Promises.minimums(self, titles: [Title], index: Size) -> List<u32> {
  claim result.size == titles[index].volumes.size
  claim every i, volume in titles[index].volumes { @is_minimum(index, volume.number, result[i]) }

  // Whatever the exceptions say, no promise is broken.
  claim every i, volume in titles[index].volumes, promise in @made_for(index) {
    if promise.first <= volume.number <= promise.last { result[i] >= promise.minimum }
  }

  // Only an exception for that very volume takes it below the general minimum.
  claim every i, volume in titles[index].volumes {
    result[i] >= @general_minimum or any exception in @exceptions_for(index) {
      exception.first <= volume.number <= exception.last and exception.minimum < @general_minimum
    }
  }

  // A volume that no exception covers gets the general minimum, unless a promise raises it.
  claim every i, volume in titles[index].volumes {
    is_covered(@exceptions_for(index), volume.number)
      or result[i] == @general_minimum
      or result[i] > @general_minimum and is_asked(@made_for(index), volume.number, result[i])
  }

  volumes = titles[index].volumes
  var minimums = List.filled(volumes.size, @general_minimum)
  if @exceptions.get(index) is some(excepted) {
    waive(edit minimums, volumes, excepted)
    raise(edit minimums, volumes, excepted)
  }

  if @promised.get(index) is some(promised) { raise(edit minimums, volumes, promised) }
  minimums
}

// Sets the minimum to 0 for each volume that an exception covers.
fn waive(edit minimums: [u32], volumes: [Volume], exceptions: [Promise]) {
  require minimums.size == volumes.size, volumes.is_sorted_by(volume => volume.number)
  claim every i, volume in volumes {
    minimums[i] == if is_covered(exceptions, volume.number) { 0 } else { (old minimums)[i] }
  }

  for exception in exceptions {
    (start, end) = covered(volumes, exception)
    for i in start..end { minimums[i] = 0 }
  }
}

// Raises each volume's minimum to the highest promise that covers it.
fn raise(edit minimums: [u32], volumes: [Volume], promises: [Promise]) {
  require minimums.size == volumes.size, volumes.is_sorted_by(volume => volume.number)

  // No promise is weakened by another.
  claim every i in 0..volumes.size { minimums[i] >= (old minimums)[i] }
  claim every i, volume in volumes { are_kept(promises, volume.number, minimums[i]) }

  // No volume is held to more than was promised for it.
  claim every i, volume in volumes {
    minimums[i] == (old minimums)[i] or is_asked(promises, volume.number, minimums[i])
  }

  for promise in promises {
    (start, end) = covered(volumes, promise)
    for i in start..end { minimums[i] = max(minimums[i], promise.minimum) }
  }
}

// Returns where the volumes that a promise covers start and end, among volumes that are in order.
fn covered(volumes: [Volume], promise: Promise) -> (Size, Size) {
  (
    volumes.partition_point(volume => volume.number < promise.first),
    volumes.partition_point(volume => volume.number <= promise.last),
  )
}
