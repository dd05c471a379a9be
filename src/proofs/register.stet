part of register

// Looking a volume up by name finds it just if the holdings have it. It then has exactly the owners
// that the holdings give it, and the minimum that was promised.
pub proof fn every_volume_reads_back(
  stored: Register,
  holdings: Holdings,
  promises: Promises,
  title: List<u8>,
  number: VolumeNumber,
) {
  require stored.holds(holdings, promises)
  claim holdings.has_volume(title, number)
    == (stored.titles.find(title) is some(index) and stored.listed(index, number) is not none)
  claim if stored.titles.find(title) is some(index)
      and stored.listed(index, number) is some(stock) {
    holdings.titles[index].name == title
      and promises.is_minimum(index, number, stock.minimum)
      and every owner in stock.owners { owner < holdings.libraries.size }
      and every name: List<u8> {
        holdings.has_copy(title, number, name) == is_named(name, stock.owners, holdings.libraries)
      }
  }

  if stored.titles.find(title) is some(index) {
    prove holdings.titles[index].name == title
    prove every each in holdings.titles {
      each.name != title or each.volumes == holdings.titles[index].volumes
    }

    prove has_run(stored.volumes.rows(), stored.sets.rows(), holdings, promises, index)
    if stored.volumes.find(index, number) is some(entry) {
      prove stored.volumes.rows().has(index, entry)
      prove any volume in holdings.titles[index].volumes {
        is_entry_for(entry, volume, index, stored.sets.rows(), holdings, promises)
      }

      if holdings.titles[index].volumes.first_where(volume => volume.number == number)
          is some(volume) {
        set_table.owners_read_back(stored.sets, entry.set, holdings.sets.lists()[volume.set])
      }
    }
  }
}

// A copy is counted just if the holdings list it and it has no record.
pub proof fn recorded_copies_are_left_out(
  stored: Register,
  holdings: Holdings,
  promises: Promises,
  all: [Record],
  title: List<u8>,
  number: VolumeNumber,
) {
  require stored.holds(holdings, promises), stored.records.stores(all)
  claim if stored.titles.find(title) is some(index) {
    held = stored.stock(index, stored.records_of(index), number)
    (held is not none) == holdings.has_volume(title, number)
      and if held is some(stock) {
        promises.is_minimum(index, number, stock.minimum) and every name: List<u8> {
          is_named(name, stock.owners, holdings.libraries)
            == (holdings.has_copy(title, number, name) and not is_in(all, title, number, name))
        }
      } else {
        true
      }
  }

  every_volume_reads_back(stored, holdings, promises, title, number)
  if stored.titles.find(title) is some(index) {
    stock_is_what_is_left(stored, holdings.libraries, all, index, title, number)
  }
}

// A volume's stock is the listed one, less the libraries that have a record for it.
pub proof fn stock_is_what_is_left(
  stored: Register,
  known: [[u8]],
  all: [Record],
  index: Size,
  title: List<u8>,
  number: VolumeNumber,
) {
  require stored.libraries.contents() is some(found) and found == known, are_libraries(known)
  require stored.records.stores(all), stored.titles.at(index) returns name and name == title
  claim stored.stock(index, stored.records_of(index), number) succeeds
    == stored.listed(index, number) succeeds
  claim if stored.listed(index, number) returns before {
    after = stored.stock(index, stored.records_of(index), number)
    (after is none) == (before is none)
      and if before is some(listed) and after is some(left) {
        left.minimum == listed.minimum and every library: Library {
          left.owners.has(library)
            == (listed.owners.has(library)
              and not (library < known.size and is_in(all, title, number, known[library])))
        }
      } else {
        true
      }
  }

  prove stored.records_of(index).is_title(all, title)
}

// Listing a title gives its volumes in order, each with exactly its owners.
pub proof fn every_run_reads_back(
  stored: Register,
  holdings: Holdings,
  promises: Promises,
  title: Size,
) {
  require stored.holds(holdings, promises), title < holdings.titles.size

  spec volumes = holdings.titles[title].volumes
  claim stored.titles.at(title) == holdings.titles[title].name
  claim stored.volumes.run(title) succeeds
  claim if stored.volumes.run(title) returns entries {
    entries.size == volumes.size and every i, entry in entries {
      entry.number == volumes[i].number
        and stored.sets.owners(entry.set) == holdings.sets.lists()[volumes[i].set]
    }
  }

  if stored.volumes.run(title) returns entries {
    entries_line_up(entries, stored.volumes.rows(), stored.sets.rows(), holdings, promises, title)
    prove every i, entry in entries {
      stored.sets.owners(entry.set) == holdings.sets.lists()[volumes[i].set]
    } by {
      set_table.owners_read_back(stored.sets, entry.set, holdings.sets.lists()[volumes[i].set])
    }
  }
}

proof fn entries_line_up(
  entries: [Entry],
  volumes: volume_table.Rows,
  sets: set_table.Rows,
  holdings: Holdings,
  promises: Promises,
  title: Size,
) {
  require title < holdings.titles.size, has_run(volumes, sets, holdings, promises, title)
  require volume_table.are_in_order(entries)
  require every entry: Entry { entries.has(entry) == volumes.has(title, entry) }

  spec run = holdings.titles[title].volumes
  claim entries.size == run.size
  claim every i, entry in entries { is_entry_for(entry, run[i], title, sets, holdings, promises) }

  same_members_sorted(
    entries.map(entry => entry.number),
    run.map(volume => volume.number),
    (a, b) => a < b,
  )
}

// A library is found just if the holdings have it, and its number has its name.
pub proof fn every_library_reads_back(
  stored: Register,
  holdings: Holdings,
  promises: Promises,
  name: List<u8>,
) {
  require stored.holds(holdings, promises)
  claim (stored.find_library(name) is not none) == holdings.libraries.has(name)
  claim if stored.find_library(name) is some(library) { holdings.libraries[library] == name }
  claim every library in 0..holdings.libraries.size {
    stored.libraries.at(library) == holdings.libraries[library]
  }
}
