// Finds the volumes that are missing from a run.

import ./columns { Damaged }
import ./fields { VolumeNumber }
import ./owners { Library, is_rising }
import ./records { Span }
import ./register { Register }
import ./volume_table { Entry }

// The volumes from `first` to `last` are all missing.
pub data Gap { first: VolumeNumber, last: VolumeNumber }

// Finds the gaps in one library's runs, or in the whole consortium's if there's no library.
pub type Finder {
  pub readonly stored: Register,
  pub readonly library: Library?,
  copies: List<u8?>,  // For each set that has been rebuilt so far, how many of its owners count.
}
  claim @copies.size == @stored.sets.rows().parents.size
  claim every set, known in @copies {
    if known is some(copies) {
      known_owners(@stored, set) is some(listed) and copies == count_copies(listed, @library)
    }
  }

// This is only for claims. It gives none if the set is damaged.
fn known_owners(stored: Register, set: Size) -> List<Library>? {
  stored.sets.owners(set) catch _ { none }
}

// Counts no further than 255, which keeps the cache small.
fn count_copies(listed: [Library], library: Library?) -> u8 {
  if library is some(own) { u8(listed.has(own)) } else { u8(min(listed.size, 255)) }
}

// Whether a volume counts as held.
spec fn Finder.counts(self, title_records: Span, entry: Entry) -> Bool {
  if @library is some(library) {
    @stored.is_holder(title_records, entry, library)
  } else {
    any library: Library { @stored.is_holder(title_records, entry, library) }
  }
}

// Whether a volume that isn't held has a part of the run on each side. The consortium's run goes
// from the title's first listed volume to its last, even if nobody has those. A library's run goes
// from the first volume that it holds to the last.
pub spec fn Finder.is_missing(self, title_records: Span, entries: [Entry], number: Int) -> Bool {
  any entry in entries { @is_in_run(title_records, entry) and entry.number <= number }
    and any entry in entries { @is_in_run(title_records, entry) and entry.number >= number }
    and not any entry in entries { entry.number == number and @counts(title_records, entry) }
}

spec fn Finder.is_in_run(self, title_records: Span, entry: Entry) -> Bool {
  @library is none or @counts(title_records, entry)
}

pub spec fn is_in_gap(gaps: [Gap], number: Int) -> Bool {
  any gap in gaps { gap.first <= number <= gap.last }
}

// Whether the gaps are in order, and none is empty or touches another.
pub spec fn are_apart(gaps: [Gap]) -> Bool {
  every j, gap in gaps {
    gap.first <= gap.last and every i in 0..j { gaps[i].last + 1 < gap.first }
  }
}

pub fn Finder.new(stored: Register, library: Library?) -> Finder {
  claim identical(result.stored, stored), result.library == library

  Finder { stored, library, copies: List<u8?>.filled(stored.sets.size(), none) }
}

pub fn Finder.gaps(edit self, title: Size) -> List<Gap> {
  claim identical(@stored, old @stored), @library == old @library

  // Every missing volume is in a gap, and no other is.
  claim if succeeds {
    are_apart(result)
      and @stored.volumes.run(title) returns entries
      and @stored.records_of(title) returns title_records
      and every number: Int {
        is_in_gap(result, number) == @is_missing(title_records, entries, number)
      }
  }

  // It only fails if the register is damaged.
  claim if @stored.volumes.run(title) returns entries
      and @stored.records_of(title) returns title_records
      and every entry in entries { @stored.holders(title_records, entry) succeeds } {
    succeeds
  }

  (entries, title_records) = (@stored.volumes.run(title), @stored.records_of(title))
  var held = List<VolumeNumber>()
  for at, entry in entries {
    invariant every number: VolumeNumber {
      held.has(number)
        == any each in entries[..at] { each.number == number and @counts(title_records, each) }
    }

    if @holds(title_records, entry) { held.push(entry.number) }
  }

  prove every entry in entries {
    if @counts(title_records, entry) { held.has(entry.number) }
  }

  prove every number in held {
    any entry in entries { entry.number == number and @counts(title_records, entry) }
  }

  if @library is none {
    if entries.is_empty() {
      []
    } else {
      missing(entries[0].number, entries[entries.size - 1].number, held)
    }
  } else {
    if held.is_empty() { [] } else { missing(held[0], held[held.size - 1], held) }
  }
}

fn Finder.holds(edit self, title_records: Span, entry: Entry) -> Bool {
  claim identical(@stored, old @stored), @library == old @library
  claim if succeeds { result == @counts(title_records, entry) }
  claim if @stored.holders(title_records, entry) succeeds { succeeds }

  if entry.set >= @copies.size { fail Damaged {} }
  copies = @copies[entry.set] else count_copies(@stored.sets.owners(entry.set), @library)
  @copies[entry.set] = copies
  if copies == 0 { return false }

  // The records only have to be read if there are enough of them to have taken every copy.
  volume_records = @stored.records.of_volume(title_records, entry.number)
  if copies > volume_records.size() {
    proof one_is_left(@stored, @library, title_records, entry)
    return true
  }

  if @library is some(library) { return not @stored.withdrawers(volume_records).has(library) }

  not @stored.holders(title_records, entry).is_empty()
}

proof fn one_is_left(stored: Register, library: Library?, title_records: Span, entry: Entry) {
  require known_owners(stored, entry.set) is some(listed)
    and stored.records.of_volume(title_records, entry.number) returns volume
    and count_copies(listed, library) > max(volume.size(), 0)
  claim if library is some(own) {
    stored.is_holder(title_records, entry, own)
  } else {
    any owner: Library { stored.is_holder(title_records, entry, owner) }
  }

  if known_owners(stored, entry.set) is some(listed) and library is none {
    gone = stored.withdrawn_by(title_records, entry.number)
    if every owner in listed { gone.has(some(owner)) } {
      pigeonhole(listed, owner => some(owner), gone)
    }
  }
}

// Returns the volumes from `first` to `last` that aren't in `held`.
fn missing(first: VolumeNumber, last: VolumeNumber, held: [VolumeNumber]) -> List<Gap> {
  proved require is_rising(held), every number in held { first <= number <= last }
  claim are_apart(result)
  claim every number: Int {
    is_in_gap(result, number)
      == (first <= number <= last and not any each in held { each == number })
  }

  var found = List<Gap>(), expected = Int(first)
  for at, number in held {
    invariant expected == if at == 0 { Int(first) } else { held[at - 1] + 1 }
    invariant are_apart(found), every gap in found { gap.last + 1 < expected }
    invariant every each: Int {
      is_in_gap(found, each)
        == (first <= each < expected and not any i in 0..at { held[i] == each })
    }

    if number > expected { found.push(Gap { first: u32(expected), last: number - 1 }) }
    expected = Int(number) + 1
  }

  if expected <= last { found.push(Gap { first: u32(expected), last }) }
  found
}
