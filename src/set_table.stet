// Writes the owner sets as changes along their tree, and rebuilds any one of them from those bytes.
//
// The table is the depth limit as a varint, and then three columns:
//
//   parents  for each set, its parent's number plus 1, or 0 if it's stored whole
//   ends     for each set, where its changes end in the next column
//   changes  for each set, the libraries that only it or only its parent has, in rising order
//
// Sets are numbered a level of the tree at a time, in the order of their parents. So `parents`
// rises slowly and packs well, and a parent's number is always lower than its child's.

import cursor
import leb128
import ./columns { Column, Damaged }
import ./owners { Library, difference, is_rising }
import ./pool { Pool, SetNumber }
import ./tree { Node }

pub type SetTable { pub readonly depth_limit: u32, parents: Column, ends: Column, changes: Column }

// Appends the table, and returns the number that each of the pool's sets has in it.
pub fn put(edit out: List<u8>, sets: Pool, nodes: [Node], depth_limit: u32) -> List<SetNumber> {
  var by_depth = copy nodes
  by_depth.sort_by_int(node => node.depth)

  var numbers = List.filled(sets.size(), SetNumber(0))
  var parents = List<u32>(), ends = List<Size>(), changes = List<Library>()
  for level in by_depth.chunks_by(node => node.depth) {
    var entries = level.map(
      node => (if node.parent is some(parent) { numbers[nodes[parent].set] + 1 } else { 0 }, node)
    )
    entries.sort_by_int(entry => entry.0)
    for (stored_parent, node) in entries {
      numbers[node.set] = SetNumber(parents.size)
      parents.push(stored_parent)
      if node.parent is some(parent) {
        changes.append(difference(sets.owners(nodes[parent].set), sets.owners(node.set)))
      } else {
        changes.extend(sets.owners(node.set))
      }

      ends.push(changes.size)
    }
  }

  leb128.put(edit out, u64(depth_limit))
  columns.put(edit out, parents.size, set => parents[set])
  columns.put(edit out, ends.size, set => ends[set])
  columns.put(edit out, changes.size, index => changes[index])
  numbers
}

pub fn next(edit input: cursor.Cursor) -> SetTable {
  depth_limit = u32.of(input.varint() catch _ { fail Damaged {} }) else fail Damaged {}
  parents = columns.next(edit input)
  ends = columns.next(edit input)
  SetTable { depth_limit, parents, ends, changes: columns.next(edit input) }
}

pub fn SetTable.size(self) -> Size { @parents.size }

pub fn SetTable.change_count(self) -> Size { @changes.size }

// Rebuilds a set's owners. Changes can be applied in any order, so it applies them on its way up
// the tree, and meets the one long list last.
pub fn SetTable.owners(self, set: Size) -> List<Library> {
  claim never panics
  claim if succeeds { is_rising(result) }

  // It reads the set's own changes, and those of one more set for each link that it follows.
  claim SetTable.changes_of.calls.size <= @depth_limit + 1

  var list = @changes_of(set), at = set, links = 0
  while @parent_of(at) is some(parent) {
    if links >= @depth_limit { fail Damaged {} }
    list = difference(list, @changes_of(parent))
    at = parent
    links += 1
  }

  list
}

// Returns the most links that any set needs, which is how many the last set needs.
pub fn SetTable.depth(self) -> Size {
  var at = @size() - 1, links: Size = 0
  while at > 0 and @parent_of(at) is some(parent) {
    at = parent
    links += 1
  }

  links
}

fn SetTable.parent_of(self, set: Size) -> Size? {
  stored = @parents.at(set)
  if stored > set { fail Damaged {} }
  if stored == 0 { none } else { stored - 1 }
}

fn SetTable.changes_of(self, set: Size) -> List<Library> {
  claim if succeeds { is_rising(result) }

  (start, end) = @ends.span(set)
  if end > @changes.size { fail Damaged {} }
  var list = List<Library>()
  list.reserve(end - start)
  for index in start..end {
    library = Library.of(@changes.at(index)) else fail Damaged {}
    if list.last() is some(previous) and previous >= library { fail Damaged {} }
    list.push(library)
  }

  list
}
