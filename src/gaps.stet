// Finds the volumes that are missing from a run.

import ./columns { Damaged }
import ./fields { VolumeNumber }
import ./owners { Library }
import ./register { Register }

// The volumes from `first` to `last` are all missing.
pub data Gap { first: VolumeNumber, last: VolumeNumber }

// Finds the gaps in one library's runs, or in the whole consortium's if there's no library.
pub type Finder {
  library: Library?,
  is_held: List<Bool?>,  // The answer for each set that has been rebuilt so far.
}

pub fn Finder.new(stored: Register, library: Library?) -> Finder {
  Finder { library, is_held: List<Bool?>.filled(stored.sets.size(), none) }
}

// The consortium's run goes from the title's first listed volume to its last, even if nobody has
// those. A library's run goes from the first volume that it holds to the last.
pub fn Finder.gaps(edit self, stored: Register, title: Size) -> List<Gap> {
  entries = stored.volumes.run(title)
  var held = List<VolumeNumber>()
  for entry in entries {
    if @holds(stored, entry.set) { held.push(entry.number) }
  }

  if @library is none {
    if entries.is_empty() {
      []
    } else {
      missing(entries[0].number, entries[entries.size - 1].number, held)
    }
  } else {
    if held.is_empty() { [] } else { missing(held[0], held[held.size - 1], held) }
  }
}

fn Finder.holds(edit self, stored: Register, set: Size) -> Bool {
  if set >= @is_held.size { fail Damaged {} }
  if @is_held[set] is some(known) { return known }

  libraries = stored.sets.owners(set)
  answer = if @library is some(library) { libraries.has(library) } else { not libraries.is_empty() }
  @is_held[set] = answer
  answer
}

// Returns the volumes from `first` to `last` that aren't in `held`, which is in rising order.
fn missing(first: VolumeNumber, last: VolumeNumber, held: [VolumeNumber]) -> List<Gap> {
  var found = List<Gap>(), expected = Int(first)
  for number in held {
    if number > expected { found.push(Gap { first: u32(expected), last: number - 1 }) }
    expected = Int(number) + 1
  }

  if expected <= last { found.push(Gap { first: u32(expected), last }) }
  found
}
