// Reads holdings, whose lines are TITLE, VOLUME and OWNERS, with commas between the owners.
//
// Lines may come in any order, and those for the same volume add up. So a line can have all of a
// volume's owners, or each library can send a file of its own.

import unicode
import ./fields { BadLine, VolumeNumber }
import ./owners { Library }
import ./pool { Pool, SetNumber }

pub data Volume { number: VolumeNumber, set: SetNumber }
pub data Title { name: List<u8>, volumes: List<Volume> }

// Libraries and titles are in order of their names' bytes, and volumes in order of their numbers.
// Sets are numbered as they first appear in that order, so the order of the lines doesn't matter.
pub data Holdings { libraries: List<List<u8>>, titles: List<Title>, sets: Pool }

// The lines so far. Libraries and sets have provisional numbers, in the order that they were read.
pub type Reader {
  libraries: Set<List<u8>> = Set(),
  spellings: Map<Text, Text> = Map(),  // Each library's name, by a key that ignores case.
  titles: Map<List<u8>, List<Volume>> = Map(),
  sets: Pool = Pool.new(),

  // A line usually has the same owners as the one before, and then they needn't be looked up.
  last_field: List<u8> = [],
  last_set: SetNumber? = none,
  scratch: List<Library> = [],
}

pub fn Reader.new() -> Reader { Reader {} }

pub fn Reader.add_line(edit self, line: [u8]) {
  (title, volume, owner_names) = fields.split(line, "title, volume and owners")
  number = fields.number(volume, "volume")
  set = @set_for(owner_names)
  edit volumes = @titles.get_or_insert_by(title, () => {
    _ = fields.name(title, "title")
    List<Volume>()
  })

  volumes.push(Volume { number, set })
}

fn Reader.set_for(edit self, field: [u8]) -> SetNumber {
  if @last_set is some(set) and field == @last_field { return set }

  @scratch.clear()
  if not field.is_empty() {
    for name in field.split(',') {
      library = @library_for(name.trim())
      @scratch.push(library)
    }
  }

  set = @sets.add(@scratch)
  @last_set = set
  @last_field.clear()
  @last_field.extend(field)
  set
}

fn Reader.library_for(edit self, name: [u8]) -> Library {
  if @libraries.position(name) is some(known) { return Library(known) }

  // One library under two spellings would count as two copies, and so could lose the last ones.
  text = fields.name(name, "library's name")
  if @spellings.put(unicode.name_key(text), text) is some(other) {
    fail BadLine { reason: "\"{text}\" and \"{other}\" look like one library, so spell them alike" }
  }

  @libraries.add(name)
  Library(@libraries.size - 1)
}

pub fn Reader.finish(take self) -> Holdings {
  Reader { libraries, titles, sets, .. } = take self
  names = libraries.keys().sorted()
  renumbered = libraries.map(name => Library(names.partition_point(other => other < name)))

  var holdings = Holdings { libraries: names, titles: [], sets: Pool.new() }
  var final_sets = List<SetNumber?>.filled(sets.size(), none), merged = List<Library>()
  var by_name = titles.into_list()
  by_name.sort_by(entry => entry.0[..])
  for entry in take by_name {
    var lines = take entry.1, volumes = List<Volume>()
    lines.sort_by(line => line.number)
    for group in lines.chunks_by(line => line.number) {
      // Most volumes have one line, and the set on that line has usually been seen before.
      Volume { number, set: first_set } = group[0]
      if group.size == 1 and final_sets[first_set] is some(set) {
        volumes.push(Volume { number, set })
        continue
      }

      merged.clear()
      for line in group {
        for library in sets.owners(line.set) { merged.push(renumbered[library]) }
      }

      merged.sort()
      merged.dedup()
      set = holdings.sets.add(merged)
      if group.size == 1 { final_sets[first_set] = set }
      volumes.push(Volume { number, set })
    }

    holdings.titles.push(Title { name: take entry.0, volumes })
  }

  holdings
}
