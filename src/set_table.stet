// Writes the owner sets as changes along their tree, and rebuilds any one of them from those bytes.
//
// The table is the depth limit as a varint, and then three columns:
//
//   parents  for each set, its parent's number plus 1, or 0 if it's stored whole
//   ends     for each set, where its changes end in the next column
//   changes  for each set, the libraries that only it or only its parent has, in rising order
//
// Sets are numbered a level of the tree at a time, in the order of their parents. So `parents`
// rises slowly and packs well, and a parent's number is always lower than its child's.

part proofs/set_table

import cursor
import leb128
import ./columns { Column, Damaged, start_of }
import ./owners { Library, difference, is_rising }
import ./pool { Pool, SetNumber }
import ./tree { Node, spans }

pub type SetTable { pub readonly depth_limit: u32, parents: Column, ends: Column, changes: Column }

// ## What the bytes mean

pub spec data Rows { depth_limit: Int, parents: List<Int>, ends: List<Int>, changes: List<Int> }

pub spec fn SetTable.rows(self) -> Rows {
  Rows {
    depth_limit: @depth_limit,
    parents: @parents.numbers(),
    ends: @ends.numbers(),
    changes: @changes.numbers(),
  }
}

// Whether a set's own row is all there, and its parent comes before it.
spec fn Rows.has_row(self, set: Int) -> Bool {
  0 <= set < @parents.size and 0 <= @parents[set] <= set and @has_changes(set)
}

spec fn Rows.has_changes(self, set: Int) -> Bool {
  0 <= set < @ends.size
    and 0 <= start_of(@ends, set) <= @ends[set] <= @changes.size
    and every j in start_of(@ends, set)..@ends[set] {
      0 <= @changes[j] <= u32.max_value()
        and every i in start_of(@ends, set)..j { @changes[i] < @changes[j] }
    }
}

spec fn Rows.is_changed(self, set: Int, library: Library) -> Bool {
  @has_changes(set) and any i in start_of(@ends, set)..@ends[set] { @changes[i] == library }
}

// Whether at most this many links lead from a set to one that's stored whole.
spec fn Rows.reaches_root(self, set: Int, links: Int) -> Bool {
  decreases max(set, 0)

  links >= 0
    and @has_row(set)
    and (@parents[set] == 0 or @reaches_root(@parents[set] - 1, links - 1))
}

// A library is an owner if it's among the set's changes or its parent's owners, but not both.
pub spec fn Rows.is_owner(self, set: Int, library: Library) -> Bool {
  decreases max(set, 0)

  @has_row(set)
    and @is_changed(set, library) != (@parents[set] > 0 and @is_owner(@parents[set] - 1, library))
}

// Whether a set has just these owners, and takes at most this many links to rebuild.
pub spec fn Rows.stores(self, set: Int, list: [Library], links: Int) -> Bool {
  @reaches_root(set, links)
    and is_rising(list)
    and every library: Library { list.has(library) == @is_owner(set, library) }
}

// The table that starts the input, and the bytes after it.
pub spec fn parse(input: [u8]) -> (Rows, [u8])? {
  opaque

  start = leb128.end(input, 0)
  if start <= 0 or leb128.first(input) > u32.max_value() { return none }
  (parents, after_parents) = try columns.parse(input[start..])
  (ends, after_ends) = try columns.parse(after_parents)
  (changes, rest) = try columns.parse(after_ends)
  (Rows { depth_limit: Int(leb128.first(input)), parents, ends, changes }, rest)
}

// Whether `file[start..end]` is a table with just these rows.
pub spec fn is_between(file: [u8], start: Int, end: Int, rows: Rows) -> Bool {
  0 <= start <= end <= file.size
    and parse(file[start..]) is some((found, rest))
    and found == rows
    and rest == file[end..]
}

// ## Writing

// The table's columns before they're packed.
pub type Layout {
  depth_limit: u32,
  parents: List<u32> = [],
  ends: List<Size> = [],
  changes: List<Library> = [],
  pub readonly numbers: List<SetNumber>,  // The number that each of the pool's sets has here.
}
  claim @parents.size == @ends.size, start_of(@ends, @ends.size) == @changes.size

pub spec fn Layout.rows(self) -> Rows {
  Rows { depth_limit: @depth_limit, parents: @parents, ends: @ends, changes: @changes }
}

// Whether a node's set has been stored, at the node's depth.
spec fn Layout.has(self, node: Node, sets: Pool) -> Bool {
  node.set < min(@numbers.size, sets.lists().size)
    and @rows().stores(@numbers[node.set], sets.lists()[node.set], node.depth)
}

pub fn lay_out(sets: Pool, nodes: [Node], depth_limit: u32) -> Layout {
  proved require spans(nodes, sets.lists().size, depth_limit)
  proved require every list in sets.lists() { is_rising(list) }

  // Every set is stored with exactly its owners, within the limit.
  claim result.rows().depth_limit == depth_limit, result.numbers.size == sets.lists().size
  claim every set, list in sets.lists() {
    result.rows().stores(result.numbers[set], list, depth_limit)
  }

  var by_depth = copy nodes
  by_depth.sort_by_int(node => node.depth)

  var layout = Layout { depth_limit, numbers: List.filled(sets.size(), SetNumber(0)) }, start = 0
  while start < by_depth.size {
    invariant every i in 0..start { layout.has(by_depth[i], sets) }

    depth = by_depth[start].depth
    end = by_depth.partition_point(node => node.depth <= depth)

    // Every parent is on an earlier level, so it already has its number.
    prove every node in nodes {
      if node.depth < depth { layout.has(node, sets) }
    }

    layout.add_level(by_depth[start..end], nodes, sets)
    start = end
  }

  prove every node in nodes {
    layout.rows().stores(layout.numbers[node.set], sets.lists()[node.set], depth_limit)
  } by {
    more_links_will_do(layout.rows(), layout.numbers[node.set], node.depth, depth_limit)
  }

  layout
}

fn Layout.add_level(edit self, level: [Node], nodes: [Node], sets: Pool) {
  proved require spans(nodes, sets.lists().size, @depth_limit), @numbers.size == sets.lists().size
  proved require every list in sets.lists() { is_rising(list) }
  proved require every node in level {
    nodes.has(node) and if node.parent is some(parent) { @has(nodes[parent], sets) } else { true }
  }

  claim @depth_limit == old @depth_limit, @numbers.size == old @numbers.size
  claim every node in level { @has(node, sets) }
  claim every node in nodes {
    if (old self).has(node, sets) { @has(node, sets) }
  }

  var by_parent = level.map(node => (@stored_parent(node, nodes), node))
  by_parent.sort_by_int(entry => entry.0)
  for at, (_, node) in by_parent {
    invariant every i in 0..at { @has(by_parent[i].1, sets) }
    invariant every each in nodes {
      if (old self).has(each, sets) { @has(each, sets) }
    }

    @add(node, nodes, sets)
  }
}

fn Layout.stored_parent(self, node: Node, nodes: [Node]) -> u32 {
  if node.parent is some(parent) { @numbers[nodes[parent].set] + 1 } else { 0 }
}

fn Layout.add(edit self, node: Node, nodes: [Node], sets: Pool) {
  proved require spans(nodes, sets.lists().size, @depth_limit), @numbers.size == sets.lists().size
  proved require every list in sets.lists() { is_rising(list) }
  proved require nodes.has(node), if node.parent is some(parent) { @has(nodes[parent], sets) }
  claim @depth_limit == old @depth_limit, @numbers.size == old @numbers.size
  claim @has(node, sets)
  claim every each in nodes {
    if (old self).has(each, sets) { @has(each, sets) }
  }

  spec before = @rows()
  list = sets.owners(node.set)
  stored_parent = @stored_parent(node, nodes)
  parent_list: [Library] = if node.parent is some(parent) {
    sets.owners(nodes[parent].set)
  } else {
    []
  }

  changes = difference(parent_list, list)
  @numbers[node.set] = SetNumber(@parents.size)
  @parents.push(stored_parent)
  @changes.extend(changes)
  @ends.push(@changes.size)

  proof new_row_is_stored(before, @rows(), stored_parent, parent_list, changes, list, node.depth)
  prove every each in nodes {
    if (old self).has(each, sets) { @has(each, sets) }
  } by {
    if each.set != node.set {
      stays_stored(before, @rows(), @numbers[each.set], sets.lists()[each.set], each.depth)
    }
  }
}

pub fn put(edit out: List<u8>, layout: Layout) {
  claim out.starts_with(old out)
  claim every file: List<u8> {
    if file.starts_with(out) { is_between(file, old out.size, out.size, layout.rows()) }
  }

  leb128.put(edit out, u64(layout.depth_limit))
  columns.put(edit out, layout.parents.size, set => layout.parents[set])
  columns.put(edit out, layout.ends.size, set => layout.ends[set])
  columns.put(edit out, layout.changes.size, index => layout.changes[index])
  prove every file: List<u8> {
    if file.starts_with(out) { is_between(file, old out.size, out.size, layout.rows()) }
  } by {
    unfold parse(file[old out.size..])
  }
}

// ## Reading

pub fn next(edit input: cursor.Cursor) -> SetTable {
  claim if parse(old input.rest) is some((rows, rest)) {
    succeeds and result.rows() == rows and input.rest == rest
  }

  depth_limit = u32.of(input.varint() catch _ { fail Damaged {} }) else fail Damaged {}
  parents = columns.next(edit input)
  ends = columns.next(edit input)
  SetTable { depth_limit, parents, ends, changes: columns.next(edit input) }
}

pub fn SetTable.size(self) -> Size { @parents.size }

pub fn SetTable.change_count(self) -> Size { @changes.size }

// Rebuilds a set's owners. Changes can be applied in any order, so it applies them on its way up
// the tree, and meets the one long list last.
pub fn SetTable.owners(self, set: Size) -> List<Library> {
  claim never panics
  claim terminates
  claim if succeeds { is_rising(result) }
  claim succeeds == @rows().reaches_root(set, @depth_limit)
  claim if succeeds { @rows().stores(set, result, @depth_limit) }

  // It reads the set's own changes, and those of one more set for each link that it follows.
  claim SetTable.changes_of.calls.size <= @depth_limit + 1

  var list = @changes_of(set), at = set, links = 0
  while @parent_of(at) is some(parent) {
    invariant is_rising(list), 0 <= links <= @depth_limit, @rows().has_changes(at)
    invariant @rows().reaches_root(set, @depth_limit)
      == @rows().reaches_root(at, @depth_limit - links)
    invariant if @rows().reaches_root(set, @depth_limit) {
      every library: Library {
        (list.has(library) != @rows().is_owner(set, library))
          == (@rows().is_changed(at, library) != @rows().is_owner(at, library))
      }
    }

    if links >= @depth_limit { fail Damaged {} }
    list = difference(list, @changes_of(parent))
    at = parent
    links += 1
  }

  list
}

// Whatever list a table stores for a set is the one that's rebuilt.
pub proof fn owners_read_back(table: SetTable, set: Size, list: [Library]) {
  require table.rows().stores(set, list, table.depth_limit)
  claim table.owners(set) == list

  same_members_sorted(table.owners(set), list, (a, b) => a < b)
}

// Returns the most links that any set needs, which is how many the last set needs.
pub fn SetTable.depth(self) -> Size {
  var at = @size() - 1, links: Size = 0
  while at > 0 and @parent_of(at) is some(parent) {
    at = parent
    links += 1
  }

  links
}

fn SetTable.parent_of(self, set: Size) -> Size? {
  stored = @parents.at(set)
  if stored > set { fail Damaged {} }
  if stored == 0 { none } else { stored - 1 }
}

fn SetTable.changes_of(self, set: Size) -> List<Library> {
  claim if succeeds { is_rising(result) }
  claim succeeds == @rows().has_changes(set)
  claim if succeeds {
    every library: Library { result.has(library) == @rows().is_changed(set, library) }
  }

  (start, end) = @ends.span(set)
  if end > @changes.size { fail Damaged {} }
  var list = List<Library>()
  list.reserve(end - start)
  for index in start..end {
    invariant every i in start..index { list[i - start] == @changes.numbers()[i] }

    library = Library.of(@changes.at(index)) else fail Damaged {}
    if list.last() is some(previous) and previous >= library { fail Damaged {} }
    list.push(library)
  }

  list
}
