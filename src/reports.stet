// What the commands print about a register.

import io
import ./register { Register }

// Prints every volume as a line of holdings, so that a register can be built from the output.
pub fn dump(stored: Register, print: fn([u8]) fails io.Error) {
  var line = List<u8>(), owner_field = List<u8>(), last_set: Size? = none
  for title in 0..stored.titles.size() {
    name = stored.titles.at(title)
    for entry in stored.run(title) {
      if last_set != entry.set {
        last_set = entry.set
        owner_field.clear()
        for i, library in stored.sets.owners(entry.set) {
          if i > 0 { owner_field.push(',') }
          owner_field.extend(stored.libraries.at(library))
        }
      }

      line.clear()
      line.extend(name)
      line.push('\t')
      line.extend_number(entry.number, 10)
      line.push('\t')
      line.extend(owner_field)
      line.push('\n')
      print(line)
    }
  }
}
