// Reads retention promises, whose lines are TITLE, VOLUMES and MINIMUM, and works out how many
// copies of each volume have to be kept.

import ./fields { BadLine, VolumeNumber }
import ./holdings { Title, Volume }

// A promise to keep this many copies of each of a title's volumes from `first` to `last`.
pub data Promise { first: VolumeNumber, last: VolumeNumber, minimum: u32 }

pub type Promises {
  everywhere: u32,                    // The minimum for every volume.
  by_title: Map<Int, List<Promise>>,  // The keys are positions in the holdings' titles.
}

pub fn Promises.new(everywhere: u32) -> Promises { Promises { everywhere, by_title: Map() } }

pub fn Promises.add_line(edit self, line: [u8], titles: [Title]) {
  (title, volumes, copies) = fields.split(line, "title, volumes and minimum")
  name = fields.name(title, "title")
  (first, last) = volume_range(volumes)
  minimum = fields.number(copies, "minimum")

  // Skipping a misspelled title would leave the real one without its promise.
  index = titles.partition_point(each => each.name < title)
  if index == titles.size or titles[index].name != title {
    fail BadLine { reason: "the holdings have no title \"{name}\"" }
  }

  @by_title.get_or_insert(index, []).push(Promise { first, last, minimum })
}

// Reads "7", "3-17" or "*".
fn volume_range(field: [u8]) -> (VolumeNumber, VolumeNumber) {
  if field == "*".bytes { return (0, u32.max_value()) }
  (start, end) = field.cut('-')
  first = fields.number(start.trim(), "volume")
  last = fields.number((end else start).trim(), "volume")
  if first > last {
    fail BadLine { reason: "the volumes {first}-{last} are backward" }
  }

  (first, last)
}

// Returns the minimum for each volume of the title at this position.
pub fn Promises.minimums(self, titles: [Title], index: Size) -> List<u32> {
  volumes = titles[index].volumes
  promised = @by_title.get(index) else return List.filled(volumes.size, @everywhere)
  highest_minimums(volumes, @everywhere, promised)
}

spec fn covers(promise: Promise, volume: Volume) -> Bool {
  promise.first <= volume.number <= promise.last
}

fn highest_minimums(volumes: [Volume], everywhere: u32, promises: [Promise]) -> List<u32> {
  require volumes.is_sorted_by(volume => volume.number)
  claim result.size == volumes.size

  // No promise is weakened by another.
  claim every i in 0..volumes.size { result[i] >= everywhere }
  claim every i in 0..volumes.size, promise in promises {
    if covers(promise, volumes[i]) { result[i] >= promise.minimum }
  }

  // No volume is held to more than was promised for it.
  claim every i in 0..volumes.size {
    result[i] == everywhere
      or any promise in promises { covers(promise, volumes[i]) and result[i] == promise.minimum }
  }

  var minimums = List.filled(volumes.size, everywhere)
  for promise in promises {
    start = volumes.partition_point(volume => volume.number < promise.first)
    end = volumes.partition_point(volume => volume.number <= promise.last)
    for i in start..end { minimums[i] = max(minimums[i], promise.minimum) }
  }

  minimums
}
