// Finds the volumes whose minimum is lower in a new register than in the one that it replaces.

import parallel
import ./fields { VolumeNumber }
import ./register { Register }

// Whether both registers list a volume, and looking it up now gives a lower minimum than it did.
// `title` is a position in the new register.
spec fn is_lowered(before: Register, after: Register, title: Size, number: VolumeNumber) -> Bool {
  after.titles.at(title) returns name
    and before.titles.find(name) returns some(old_title)
    and before.volumes.find(old_title, number) returns some(was)
    and after.volumes.find(title, number) returns some(now)
    and now.minimum < was.minimum
}

// This is true of every register that a build makes.
spec fn has_sound_volumes(stored: Register) -> Bool {
  stored.volumes.rows().are_sound()
    and stored.volumes.rows().title_ends.size == stored.titles.size()
}

// Returns a line that counts them and names the first, if there are any.
pub fn warning(before: Register, after: Register) -> Text? {
  claim if succeeds and has_sound_volumes(after) {
    (result is none) == every title in 0..after.titles.size(), number: VolumeNumber {
      not is_lowered(before, after, title, number)
    }
  }

  by_title = parallel.filled_by(after.titles.size(), title => volumes_of(before, after, title))
  prove every title in 0..after.titles.size(), number: VolumeNumber {
    if has_sound_volumes(after) {
      by_title[title].has(number) == is_lowered(before, after, title, number)
    }
  }

  first = try by_title.find_where(numbers => not numbers.is_empty())
  prove if has_sound_volumes(after) { is_lowered(before, after, first, by_title[first][0]) }
  (count, name) = (by_title.sum(numbers => numbers.size), after.titles.at(first).utf8_lossy())
  "minimums lowered: {count}, first \"{name}\" {by_title[first][0]}"
}

fn volumes_of(before: Register, after: Register, title: Size) -> List<VolumeNumber> {
  claim if succeeds and has_sound_volumes(after) and title < after.titles.size() {
    every number: VolumeNumber {
      result.has(number) == is_lowered(before, after, title, number)
    }
  }

  var numbers = List<VolumeNumber>()
  old_title = before.titles.find(after.titles.at(title)) else return numbers
  entries = after.volumes.run(title)
  for at, entry in entries {
    invariant if has_sound_volumes(after) and title < after.titles.size() {
      every number: VolumeNumber {
        numbers.has(number)
          == (is_lowered(before, after, title, number)
            and any done in entries[..at] { done.number == number })
      }
    }

    if before.volumes.find(old_title, entry.number) is some(was) and entry.minimum < was.minimum {
      numbers.push(entry.number)
    }
  }

  numbers
}
