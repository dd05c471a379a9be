// Finds the volumes that are missing from a run.

import ./columns { Damaged }
import ./fields { VolumeNumber }
import ./owners { Library, is_rising }
import ./register { Register }
import ./volume_table { Entry }

// The volumes from `first` to `last` are all missing.
pub data Gap { first: VolumeNumber, last: VolumeNumber }

// Finds the gaps in one library's runs, or in the whole consortium's if there's no library.
pub type Finder {
  pub readonly stored: Register,
  pub readonly library: Library?,
  is_held: List<Bool?>,  // The answer for each set that has been rebuilt so far.
}
  claim @is_held.size == @stored.sets.rows().parents.size
  claim every set, known in @is_held { known is none or known == @counts(set) }

// Whether a volume with these owners counts as held.
spec fn Finder.counts(self, set: Int) -> Bool {
  if @library is some(library) {
    @stored.sets.rows().is_owner(set, library)
  } else {
    any library: Library { @stored.sets.rows().is_owner(set, library) }
  }
}

// Whether a volume that isn't held has a part of the run on each side. The consortium's run goes
// from the title's first listed volume to its last, even if nobody has those. A library's run goes
// from the first volume that it holds to the last.
pub spec fn Finder.is_missing(self, entries: [Entry], number: Int) -> Bool {
  any entry in entries { @is_in_run(entry) and entry.number <= number }
    and any entry in entries { @is_in_run(entry) and entry.number >= number }
    and not any entry in entries { entry.number == number and @counts(entry.set) }
}

spec fn Finder.is_in_run(self, entry: Entry) -> Bool { @library is none or @counts(entry.set) }

pub spec fn is_in_gap(gaps: [Gap], number: Int) -> Bool {
  any gap in gaps { gap.first <= number <= gap.last }
}

// Whether the gaps are in order, and none is empty or touches another.
pub spec fn are_apart(gaps: [Gap]) -> Bool {
  every j, gap in gaps {
    gap.first <= gap.last and every i in 0..j { gaps[i].last + 1 < gap.first }
  }
}

pub fn Finder.new(stored: Register, library: Library?) -> Finder {
  claim identical(result.stored, stored), result.library == library

  Finder { stored, library, is_held: List<Bool?>.filled(stored.sets.size(), none) }
}

pub fn Finder.gaps(edit self, title: Size) -> List<Gap> {
  claim identical(@stored, old @stored), @library == old @library

  // Every missing volume is in a gap, and no other is.
  claim if succeeds {
    are_apart(result)
      and @stored.volumes.run(title) returns entries
      and every number: Int { is_in_gap(result, number) == @is_missing(entries, number) }
  }

  // It only fails if the register is damaged.
  claim if @stored.volumes.run(title) returns entries
      and every entry in entries { @stored.sets.owners(entry.set) succeeds } {
    succeeds
  }

  entries = @stored.volumes.run(title)
  var held = List<VolumeNumber>()
  for at, entry in entries {
    invariant every number: VolumeNumber {
      held.has(number) == any each in entries[..at] { each.number == number and @counts(each.set) }
    }

    if @holds(entry.set) { held.push(entry.number) }
  }

  prove every entry in entries {
    if @counts(entry.set) { held.has(entry.number) }
  }

  prove every number in held {
    any entry in entries { entry.number == number and @counts(entry.set) }
  }

  if @library is none {
    if entries.is_empty() {
      []
    } else {
      missing(entries[0].number, entries[entries.size - 1].number, held)
    }
  } else {
    if held.is_empty() { [] } else { missing(held[0], held[held.size - 1], held) }
  }
}

fn Finder.holds(edit self, set: Size) -> Bool {
  claim identical(@stored, old @stored), @library == old @library
  claim if succeeds { result == @counts(set) }
  claim if @stored.sets.owners(set) succeeds { succeeds }

  if set >= @is_held.size { fail Damaged {} }
  if @is_held[set] is some(known) { return known }

  libraries = @stored.sets.owners(set)
  answer = if @library is some(library) { libraries.has(library) } else { not libraries.is_empty() }
  @is_held[set] = answer
  answer
}

// Returns the volumes from `first` to `last` that aren't in `held`.
fn missing(first: VolumeNumber, last: VolumeNumber, held: [VolumeNumber]) -> List<Gap> {
  proved require is_rising(held), every number in held { first <= number <= last }
  claim are_apart(result)
  claim every number: Int {
    is_in_gap(result, number)
      == (first <= number <= last and not any each in held { each == number })
  }

  var found = List<Gap>(), expected = Int(first)
  for at, number in held {
    invariant expected == if at == 0 { Int(first) } else { held[at - 1] + 1 }
    invariant are_apart(found), every gap in found { gap.last + 1 < expected }
    invariant every each: Int {
      is_in_gap(found, each)
        == (first <= each < expected and not any i in 0..at { held[i] == each })
    }

    if number > expected { found.push(Gap { first: u32(expected), last: number - 1 }) }
    expected = Int(number) + 1
  }

  if expected <= last { found.push(Gap { first: u32(expected), last }) }
  found
}
