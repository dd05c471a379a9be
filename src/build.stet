// Turns holdings and promises into a register, and reads all of it back before anyone can save it.

import parallel
import ./holdings { Holdings }
import ./promises { Promises }
import ./register { Register }
import ./similar
import ./tree

pub fn build(holdings: Holdings, promises: Promises, depth_limit: u32) -> List<u8> {
  // This is proved of `encode`, and doesn't rest on the check below.
  claim register.open(result).holds(holdings, promises)
  claim register.open(result).sets.depth_limit == depth_limit

  claim register.open(result).is_sound(), register.open(result).records.stores([])

  claim reads_back(result, holdings, promises, depth_limit)

  nodes = tree.span(holdings.sets, similar.pairs(holdings), depth_limit)
  file = register.encode(holdings, promises, nodes, depth_limit)
  if not reads_back(file, holdings, promises, depth_limit) {
    panic("the new register doesn't read back as it was written")
  }

  file
}

fn reads_back(file: [u8], holdings: Holdings, promises: Promises, depth_limit: u32) -> Bool {
  {
    stored = register.open(file)
    stored.sets.depth_limit == depth_limit
      and has_names(stored, holdings)
      and has_volumes(stored, holdings, promises)
  } catch _ {
    false
  }
}

fn has_names(stored: Register, holdings: Holdings) -> Bool {
  stored.libraries.list() == holdings.libraries.map(name => name[..])
    and stored.titles.list() == holdings.titles.map(title => title.name[..])
}

fn has_volumes(stored: Register, holdings: Holdings, promises: Promises) -> Bool {
  // Each set has to have one number in the file, and then it only needs to be rebuilt once.
  var stored_sets = List<Size?>.filled(holdings.sets.size(), none)
  for index, title in holdings.titles {
    (entries, minimums) = (stored.volumes.run(index), promises.minimums(holdings.titles, index))
    if entries.size != title.volumes.size { return false }
    for i, volume in title.volumes {
      entry = entries[i]
      if entry.number != volume.number or entry.minimum != minimums[i] { return false }
      if stored_sets[volume.set] is some(set) and set != entry.set { return false }
      stored_sets[volume.set] = entry.set
    }
  }

  matches = parallel.filled_by(stored_sets.size, set => {
    stored_sets[set] is some(number) and stored.sets.owners(number) == holdings.sets.owners(set)
  })

  matches.all(is_match => is_match)
}
