// Reads retention promises, whose lines are TITLE, VOLUMES and MINIMUM, and works out how many
// copies of each volume have to be kept.

import ./fields { BadLine, VolumeNumber }
import ./holdings { Title, Volume }

// A promise to keep this many copies of each of a title's volumes from `first` to `last`.
pub data Promise { first: VolumeNumber, last: VolumeNumber, minimum: u32 }

pub type Promises {
  pub readonly everywhere: u32,       // The minimum for every volume.
  by_title: Map<Int, List<Promise>>,  // The keys are positions in the holdings' titles.
}

// The promises that have been made for the title at this position.
pub spec fn Promises.made_for(self, title: Int) -> [Promise] { @by_title.get(title) else [] }

// Whether this is how many copies of a volume have to be kept. No promise is weakened by another,
// and no volume is held to more than was promised for it.
pub spec fn Promises.is_minimum(self, title: Int, number: Int, copies: Int) -> Bool {
  copies >= @everywhere
    and every promise in @made_for(title) {
      if covers(promise, number) { copies >= promise.minimum }
    }
    and (copies == @everywhere
      or any promise in @made_for(title) { covers(promise, number) and copies == promise.minimum })
}

spec fn covers(promise: Promise, number: Int) -> Bool { promise.first <= number <= promise.last }

pub fn Promises.new(everywhere: u32) -> Promises {
  claim result.everywhere == everywhere
  claim every title: Int { result.made_for(title).is_empty() }

  Promises { everywhere, by_title: Map() }
}

pub fn Promises.add_line(edit self, line: [u8], titles: [Title]) {
  // The promise is kept for the title that the line names, and nothing else changes.
  claim @everywhere == old @everywhere
  claim if succeeds {
    parse(line) returns (name, promise) and any index, title in titles {
      title.name == name.bytes
        and @made_for(index) == (old self).made_for(index) + [promise]
        and every other: Int {
          other == index or @made_for(other) == (old self).made_for(other)
        }
    }
  }

  (name, promise) = parse(line)

  // Skipping a misspelled title would leave the real one without its promise.
  index = titles.partition_point(each => each.name < name.bytes)
  if index == titles.size or titles[index].name != name.bytes {
    fail BadLine { reason: "the holdings have no title \"{name}\"" }
  }

  @by_title.get_or_insert(index, []).push(promise)
}

fn parse(line: [u8]) -> (Str, Promise) {
  (title, volumes, copies) = fields.split(line, "title, volumes and minimum")
  name = fields.name(title, "title")
  (first, last) = volume_range(volumes)
  (name, Promise { first, last, minimum: fields.number(copies, "minimum") })
}

// Reads "7", "3-17" or "*".
fn volume_range(field: [u8]) -> (VolumeNumber, VolumeNumber) {
  if field == "*".bytes { return (0, u32.max_value()) }
  (start, end) = field.cut('-')
  first = fields.number(start.trim(), "volume")
  last = fields.number((end else start).trim(), "volume")
  if first > last {
    fail BadLine { reason: "the volumes {first}-{last} are backward" }
  }

  (first, last)
}

// Returns the minimum for each volume of the title at this position.
pub fn Promises.minimums(self, titles: [Title], index: Size) -> List<u32> {
  claim result.size == titles[index].volumes.size
  claim every i, volume in titles[index].volumes { @is_minimum(index, volume.number, result[i]) }

  volumes = titles[index].volumes
  promised = @by_title.get(index) else return List.filled(volumes.size, @everywhere)
  highest_minimums(volumes, @everywhere, promised)
}

fn highest_minimums(volumes: [Volume], everywhere: u32, promises: [Promise]) -> List<u32> {
  require volumes.is_sorted_by(volume => volume.number)
  claim result.size == volumes.size

  // No promise is weakened by another.
  claim every i in 0..volumes.size { result[i] >= everywhere }
  claim every i in 0..volumes.size, promise in promises {
    if covers(promise, volumes[i].number) { result[i] >= promise.minimum }
  }

  // No volume is held to more than was promised for it.
  claim every i in 0..volumes.size {
    result[i] == everywhere or any promise in promises {
      covers(promise, volumes[i].number) and result[i] == promise.minimum
    }
  }

  var minimums = List.filled(volumes.size, everywhere)
  for promise in promises {
    start = volumes.partition_point(volume => volume.number < promise.first)
    end = volumes.partition_point(volume => volume.number <= promise.last)
    for i in start..end { minimums[i] = max(minimums[i], promise.minimum) }
  }

  minimums
}
