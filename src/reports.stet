// What the commands print about a register.

import io
import ./columns { Damaged }
import ./gaps
import ./owners { Library }
import ./register { Register }
import ./volume_table { Entry }

// Says how many copies of a volume there are, and then has a line for each owner.
pub fn holders(stored: Register, title: Size, entry: Entry) -> List<u8> {
  libraries = stored.holders(stored.records_of(title), entry)
  warning = if libraries.size < entry.minimum { " (below the minimum)" } else { "" }
  var text =
    concat(["{libraries.size.with_noun("copy", "copies")}, minimum {entry.minimum}{warning}\n"])
  for library in libraries {
    text.extend(stored.libraries.at(library))
    text.push('\n')
  }

  text
}

// For each of these titles that has a gap, prints its name and its missing volumes, as in 4-5,9.
pub fn list_gaps(
  stored: Register,
  first_title: Size,
  end_title: Size,
  library: Library?,
  print: fn([u8]) fails io.Error,
) {
  var finder = gaps.Finder.new(stored, library)
  for title in first_title..end_title {
    ranges = finder.gaps(title)
      .map(gap => if gap.first == gap.last { "{gap.first}" } else { "{gap.first}-{gap.last}" })
    if not ranges.is_empty() {
      print(concat([stored.titles.at(title), "\t{ranges.join(",")}\n"]))
    }
  }
}

pub fn stats(stored: Register) -> Text {
  """
    libraries\t{stored.libraries.size()}
    titles\t{stored.titles.size()}
    volumes\t{stored.volumes.size()}
    owner sets\t{stored.sets.size()}
    stored changes\t{stored.sets.change_count()}
    depth\t{stored.sets.depth()}
    depth limit\t{stored.sets.depth_limit}

    """
}

// Prints every volume as a line of holdings, so that a register can be built from the output.
pub fn dump(stored: Register, print: fn([u8]) fails io.Error) {
  library_names = stored.libraries.list()
  var line = List<u8>(), owner_field = List<u8>(), last_set: Size? = none
  var listed = List<Library>()
  for title in 0..stored.titles.size() {
    name = stored.titles.at(title)
    var rest = stored.records_of(title)  // The records of the volumes that are still to come.
    for entry in stored.volumes.run(title) {
      if last_set != entry.set {
        last_set = entry.set
        listed = stored.sets.owners(entry.set)
        owner_field.clear()
        put_owners(edit owner_field, listed, [], library_names)
      }

      line.clear()
      line.extend(name)
      line.push('\t')
      line.extend_number(entry.number, 10)
      line.push('\t')
      volume_records = stored.records.of_volume(rest, entry.number)
      rest.start = volume_records.end
      if volume_records.size() == 0 {
        line.extend(owner_field)
      } else {
        put_owners(edit line, listed, stored.withdrawers(volume_records), library_names)
      }

      line.push('\n')
      print(line)
    }
  }
}

// Appends the names of the listed libraries that aren't gone, with commas between them.
fn put_owners(edit out: List<u8>, listed: [Library], gone: [Library], names: [[u8]]) {
  start = out.size
  for library in listed {
    if gone.any(each => each == library) { continue }
    if out.size > start { out.push(',') }
    out.extend(names.get(library) else fail Damaged {})
  }
}
