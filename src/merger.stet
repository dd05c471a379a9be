// Merges the lines for each volume, and gives their libraries and sets their final numbers.

import ./holdings { Volume }
import ./owners { Library, is_rising }
import ./pool { Pool, SetNumber }

pub type Merger {
  pub readonly provisional: Pool,          // The sets that the lines refer to.
  pub readonly renumbered: List<Library>,  // The final number for each library in those.
  pub readonly sets: Pool,

  // The final number for each provisional set that has been a volume's only line.
  final_sets: List<SetNumber?>,
  scratch: List<Library>,
}
  claim every library in @renumbered { library < @renumbered.size }
  claim every list in @sets.lists() { is_owner_list(list, @renumbered.size) }
  claim @final_sets.size == @provisional.lists().size
  claim every set, final in @final_sets {
    if final is some(number) {
      number < @sets.lists().size and every library: Library {
        @sets.lists()[number].has(library) == gives(@provisional.lists(), @renumbered, set, library)
      }
    }
  }

pub spec fn is_owner_list(list: [Library], library_count: Int) -> Bool {
  is_rising(list) and every library in list { library < library_count }
}

// Whether a provisional set has the library with this final number.
pub spec fn gives(
  provisional: [[Library]],
  renumbered: [Library],
  set: Int,
  library: Library,
) -> Bool {
  provisional.get(set) is some(list) and any each in list { renumbered.get(each) == library }
}

// Whether there's one volume for each number in the lines, in order, with just those lines' owners.
pub spec fn is_merged(
  volumes: [Volume],
  sets: [[Library]],
  lines: [Volume],
  provisional: [[Library]],
  renumbered: [Library],
) -> Bool {
  every j in 0..volumes.size, i in 0..j { volumes[i].number < volumes[j].number }
    and every line in lines {
      any volume in volumes { volume.number == line.number }
    }
    and every volume in volumes { is_sum(volume, sets, lines, provisional, renumbered) }
}

pub spec fn is_sum(
  volume: Volume,
  sets: [[Library]],
  lines: [Volume],
  provisional: [[Library]],
  renumbered: [Library],
) -> Bool {
  volume.set < sets.size
    and any line in lines { line.number == volume.number }
    and every library: Library {
      sets[volume.set].has(library) == any line in lines {
        line.number == volume.number and gives(provisional, renumbered, line.set, library)
      }
    }
}

pub fn Merger.new(take provisional: Pool, take renumbered: List<Library>) -> Merger {
  proved require every library in renumbered { library < renumbered.size }
  claim result.provisional.lists() == provisional.lists(), result.renumbered == renumbered

  final_sets = List<SetNumber?>.filled(provisional.size(), none)
  Merger { provisional, renumbered, sets: Pool.new(), final_sets, scratch: [] }
}

// Merges one title's lines.
pub fn Merger.volumes(edit self, take lines: List<Volume>) -> List<Volume> {
  claim @extends(old self)
  claim is_merged(result, @sets.lists(), lines, @provisional.lists(), @renumbered)

  var sorted = take lines, volumes = List<Volume>(), start = 0
  sorted.sort_by(line => line.number)
  while start < sorted.size {
    invariant every volume in volumes, i in start..sorted.size { volume.number < sorted[i].number }
    invariant every j in 0..volumes.size, i in 0..j { volumes[i].number < volumes[j].number }
    invariant every i in 0..start {
      any volume in volumes { volume.number == sorted[i].number }
    }

    invariant every volume in volumes {
      is_sum(volume, @sets.lists(), sorted, @provisional.lists(), @renumbered)
    }

    number = sorted[start].number
    var end = start + 1
    while end < sorted.size and sorted[end].number == number { end += 1 }

    set = @set_for(sorted[start..end])
    prove is_sum(Volume { number, set }, @sets.lists(), sorted, @provisional.lists(), @renumbered)
    volumes.push(Volume { number, set })
    start = end
  }

  volumes
}

fn Merger.set_for(edit self, lines: [Volume]) -> SetNumber {
  claim @extends(old self)
  claim result < @sets.lists().size
  claim every library: Library {
    @sets.lists()[result].has(library)
      == any line in lines { gives(@provisional.lists(), @renumbered, line.set, library) }
  }

  // Most volumes have one line, and the set on that line has usually been seen before.
  if lines.size == 1 and @final_sets[lines[0].set] is some(set) { return set }

  collect(lines, @provisional, @renumbered, edit @scratch)
  set = @sets.add(@scratch)
  if lines.size == 1 { @final_sets[lines[0].set] = set }
  set
}

// Replaces `merged` with all of the lines' owners.
fn collect(lines: [Volume], provisional: Pool, renumbered: [Library], edit merged: List<Library>) {
  claim is_rising(merged)
  claim every library: Library {
    merged.has(library)
      == any line in lines { gives(provisional.lists(), renumbered, line.set, library) }
  }

  merged.clear()
  for at, line in lines {
    invariant every library: Library {
      merged.has(library)
        == any each in lines[..at] { gives(provisional.lists(), renumbered, each.set, library) }
    }

    spec before = merged
    list = provisional.owners(line.set)
    for i, library in list {
      invariant every each: Library {
        merged.has(each)
          == (before.has(each) or any earlier in list[..i] { renumbered.get(earlier) == each })
      }

      merged.push(renumbered[library])
    }
  }

  merged.sort()
  merged.dedup()
}

// Whether all that has changed is that sets have been added.
pub spec fn Merger.extends(self, before: Merger) -> Bool {
  @provisional.lists() == before.provisional.lists()
    and @renumbered == before.renumbered
    and before.sets.lists().is_prefix_of(@sets.lists())
}

pub fn Merger.finish(take self) -> Pool {
  claim result.lists() == @sets.lists()

  take @sets
}
