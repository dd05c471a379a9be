// Finds the volumes whose minimum is lower in a new register than in the one that it replaces.

import parallel
import ./fields { VolumeNumber }
import ./register { Register }

// Returns a line that counts them and names the first, if there are any.
pub fn warning(before: Register, after: Register) -> Text? {
  by_title = parallel.filled_by(after.titles.size(), title => volumes_of(before, after, title))
  first = try by_title.find_where(numbers => not numbers.is_empty())
  (count, name) = (by_title.sum(numbers => numbers.size), after.titles.at(first).utf8_lossy())
  "minimums lowered: {count}, first \"{name}\" {by_title[first][0]}"
}

// Takes a title's position in the new register.
fn volumes_of(before: Register, after: Register, title: Size) -> List<VolumeNumber> {
  var numbers = List<VolumeNumber>()
  old_title = before.titles.find(after.titles.at(title)) else return numbers
  for entry in after.volumes.run(title) {
    if before.volumes.find(old_title, entry.number) is some(was) and entry.minimum < was.minimum {
      numbers.push(entry.number)
    }
  }

  numbers
}
