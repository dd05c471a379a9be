// Reads holdings, whose lines are TITLE, VOLUME and OWNERS, with commas between the owners.
//
// Lines may come in any order, and those for the same volume add up. So a line can have all of a
// volume's owners, or each library can send a file of its own.

part proofs/holdings

import ./fields { BadLine, VolumeNumber }
import ./merger { Merger, gives, is_merged, is_owner_list, is_sum }
import ./names { are_in_order }
import ./owners { Library }
import ./pool { Pool, SetNumber }
import ./vetting { Vetting }

pub data Volume { number: VolumeNumber, set: SetNumber }
pub data Title { name: List<u8>, volumes: List<Volume> }

// Libraries and titles are in order of their names' bytes, and volumes in order of their numbers.
// Sets are numbered as they first appear in that order, so the order of the lines doesn't matter.
pub type Holdings {
  pub readonly libraries: List<List<u8>>,
  pub readonly titles: List<Title>,
  pub readonly sets: Pool,
}
  claim are_in_order(@libraries), are_in_order(@titles.map(title => title.name))
  claim @libraries.size <= Library.max_value()
  claim every title in @titles { is_run(title.volumes, @sets.lists().size) }
  claim every list in @sets.lists() { is_owner_list(list, @libraries.size) }

pub spec fn is_run(volumes: [Volume], set_count: Int) -> Bool {
  every j in 0..volumes.size, i in 0..j { volumes[i].number < volumes[j].number }
    and every volume in volumes { volume.set < set_count }
}

pub spec fn Holdings.has_volume(self, title: [u8], number: Int) -> Bool {
  any each in @titles {
    each.name == title and any volume in each.volumes { volume.number == number }
  }
}

pub spec fn Holdings.has_copy(self, title: [u8], number: Int, library: [u8]) -> Bool {
  any each in @titles {
    each.name == title and any volume in each.volumes {
      volume.number == number and is_named(library, @sets.lists()[volume.set], @libraries)
    }
  }
}

// Whether the library with this name is in an owner list.
pub spec fn is_named(name: [u8], list: [Library], names: [[u8]]) -> Bool {
  opaque

  any owner in list { names.get(owner) is some(found) and found == name }
}

// The lines so far. Libraries and sets have provisional numbers, in the order that they were read.
pub type Reader {
  libraries: Set<List<u8>> = Set(),
  titles: Map<List<u8>, List<Volume>> = Map(),
  sets: Pool = Pool.new(),
  pub readonly vetting: Vetting,

  // A line usually has the same owners as the one before, and then they needn't be looked up.
  last_field: List<u8> = [],
  last_set: SetNumber? = none,
  scratch: List<Library> = [],
}
  claim every list in @sets.lists() {
    every library in list { library < @libraries.size }
  }
  claim every _, lines in @titles {
    every line in lines { line.set < @sets.lists().size }
  }
  claim if @last_set is some(set) { is_set_for(@last_field, set, @sets.lists(), @libraries) }
  claim @vetting.has_wrong_names or every name in @libraries { not @vetting.is_outsider(name) }

// Whether a line has been read for this volume.
pub spec fn Reader.has_volume(self, title: [u8], number: Int) -> Bool {
  @titles.get(title) is some(lines) and any line in lines { line.number == number }
}

// Whether a line has been read that gives this volume this owner.
pub spec fn Reader.has_copy(self, title: [u8], number: Int, library: [u8]) -> Bool {
  @titles.get(title) is some(lines) and any line in lines {
    line.number == number and is_in_set(library, line.set, @sets.lists(), @libraries)
  }
}

spec fn is_in_set(name: [u8], set: Int, lists: [[Library]], libraries: Set<List<u8>>) -> Bool {
  lists.get(set) is some(list) and any library in list { libraries.position(name) == Int(library) }
}

// Whether a line's third field names this library.
pub spec fn is_in_field(name: [u8], field: [u8]) -> Bool {
  not field.is_empty() and any part in field.parts(',') { part.trim() == name }
}

spec fn is_set_for(field: [u8], set: Int, lists: [[Library]], libraries: Set<List<u8>>) -> Bool {
  set < lists.size and every name: List<u8> {
    is_in_set(name, set, lists, libraries) == is_in_field(name, field)
  }
}

pub fn Reader.new(take vetting: Vetting = Vetting.without_list()) -> Reader {
  claim every title: List<u8>, number: Int { not result.has_volume(title, number) }

  Reader { vetting }
}

// A wrong name is passed to `complain` and still added, so it's only complained of once.
pub fn Reader.add_line(edit self, line: [u8], complain: fn(Str)) {
  claim identical(@vetting.members, old @vetting.members)

  // A line adds its own volume and the owners that it names, and changes nothing else.
  claim if succeeds {
    parse(line) returns (own_title, own_number, owner_names)
      and every title: List<u8>, number: Int {
        is_own = title == own_title and number == own_number
        @has_volume(title, number) == (is_own or (old self).has_volume(title, number))
          and every library: List<u8> {
            @has_copy(title, number, library)
              == ((old self).has_copy(title, number, library)
                or is_own and is_in_field(library, owner_names))
          }
      }
  }

  (title, number, owner_names) = parse(line)
  if not @titles.has(title) { @vetting.add_title(title, complain) }
  set = @set_for(owner_names, complain)
  @titles.get_or_insert(title, []).push(Volume { number, set })
}

fn parse(line: [u8]) -> ([u8], VolumeNumber, [u8]) {
  (title, volume, owner_names) = fields.split(line, "title, volume and owners")
  (title, fields.number(volume, "volume"), owner_names)
}

fn Reader.set_for(edit self, field: [u8], complain: fn(Str)) -> SetNumber {
  claim identical(@titles, old @titles)
  claim if succeeds { is_set_for(field, result, @sets.lists(), @libraries) }
  claim every set in 0..(old @sets).lists().size, name: List<u8> {
    is_in_set(name, set, @sets.lists(), @libraries)
      == is_in_set(name, set, (old @sets).lists(), old @libraries)
  }

  if @last_set is some(set) and field == @last_field { return set }

  @scratch.clear()
  if not field.is_empty() {
    for name in field.split(',') {
      spec done = field.parts(',').size - _rest.remaining().size

      invariant keeps_numbers(old @libraries, @libraries)
      invariant 0 <= done, _rest.remaining() == field.parts(',')[done..], @scratch.size == done
      invariant every i in 0..done {
        @libraries.position(field.parts(',')[i].trim()) == Int(@scratch[i])
      }

      library = library_for(name.trim(), edit @libraries, edit @vetting, complain)
      @scratch.push(library)
    }
  }

  set = @sets.add(@scratch)
  @last_set = set
  @last_field.clear()
  @last_field.extend(field)
  set
}

// Whether each library still has its number, and no other has been given it.
spec fn keeps_numbers(before: Set<List<u8>>, after: Set<List<u8>>) -> Bool {
  before.size <= after.size and every name: List<u8> {
    if before.position(name) is some(known) {
      after.position(name) == known
    } else {
      (after.position(name) else before.size) >= before.size
    }
  }
}

fn library_for(
  name: [u8],
  edit libraries: Set<List<u8>>,
  edit vetting: Vetting,
  complain: fn(Str),
) -> Library {
  claim keeps_numbers(old libraries, libraries)
  claim if succeeds { libraries.position(name) == Int(result) }

  if libraries.position(name) is some(known) { return Library(known) }

  vetting.add_owner(name, complain)
  libraries.add(name)
  Library(libraries.size - 1)
}

pub fn Reader.finish(take self) -> Holdings {
  // No volume or owner is lost or added.
  claim every title: List<u8>, number: Int {
    result.has_volume(title, number) == @has_volume(title, number)
  }

  claim every title: List<u8>, number: Int, library: List<u8> {
    result.has_copy(title, number, library) == @has_copy(title, number, library)
  }

  // Unless a name was wrong, the list has every library.
  claim @vetting.has_wrong_names
    or every name in result.libraries { not @vetting.is_outsider(name) }

  spec reader = self
  Reader { libraries, titles, sets, .. } = take self
  (sorted_names, renumbered) = in_order(libraries)
  spec (provisional, numbers) = (sets.lists(), renumbered)
  var merger = Merger.new(sets, renumbered), merged = List<Title>()
  sorted_titles = by_name(titles)
  spec entries = sorted_titles
  for at, entry in take sorted_titles {
    invariant merged.size == at
    invariant every i in 0..at {
      merged[i].name == entries[i].0
        and is_merged(merged[i].volumes, merger.sets.lists(), entries[i].1, provisional, numbers)
    }

    volumes = merger.volumes(take entry.1)
    merged.push(Title { name: take entry.0, volumes })
  }

  spec lists = merger.sets.lists()
  prove every i in 0..merged.size, volume in merged[i].volumes, name: List<u8> {
    is_named(name, lists[volume.set], sorted_names)
      == reader.has_copy(merged[i].name, volume.number, name)
  } by {
    same_owners(
      name,
      volume,
      lists,
      entries[i].1,
      provisional,
      reader.libraries,
      sorted_names,
      numbers,
    )
  }

  Holdings { libraries: sorted_names, titles: merged, sets: merger.finish() }
}

// Returns the names in order, and where each provisional number is in that list.
fn in_order(libraries: Set<List<u8>>) -> (List<List<u8>>, List<Library>) {
  claim are_in_order(result.0), result.0.size == libraries.size, result.1.size == libraries.size
  claim every i, number in result.1 {
    result.0.get(number) is some(name) and libraries.position(name) == i
  }

  sorted = libraries.keys().sorted()
  (sorted, libraries.map(name => Library(sorted.partition_point(other => other < name))))
}

fn by_name(take titles: Map<List<u8>, List<Volume>>) -> List<(List<u8>, List<Volume>)> {
  claim every j in 0..result.size, i in 0..j { result[i].0 < result[j].0 }
  claim every entry in result { titles.get(entry.0) == entry.1 }
  claim every name, _ in titles {
    any entry in result { entry.0 == name }
  }

  var entries = titles.into_list()
  entries.sort_by(entry => entry.0[..])
  entries
}
