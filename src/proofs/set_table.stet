part of set_table

spec fn Rows.is_start_of(self, later: Rows) -> Bool {
  @parents.is_prefix_of(later.parents)
    and @ends.is_prefix_of(later.ends)
    and @changes.is_prefix_of(later.changes)
}

// Adding rows changes no set that's already there.
proof fn stays_stored(rows: Rows, later: Rows, set: Int, list: [Library], links: Int) {
  require rows.is_start_of(later), rows.stores(set, list, links)
  claim later.stores(set, list, links)

  keeps_owners(rows, later, set, links)
}

proof fn keeps_owners(rows: Rows, later: Rows, set: Int, links: Int) {
  require rows.is_start_of(later), rows.reaches_root(set, links)
  decreases max(set, 0)
  claim later.reaches_root(set, links)
  claim every library: Library { later.is_owner(set, library) == rows.is_owner(set, library) }

  if rows.parents[set] > 0 { keeps_owners(rows, later, rows.parents[set] - 1, links - 1) }
}

proof fn new_row_is_stored(
  rows: Rows,
  later: Rows,
  stored_parent: Int,
  parent_list: [Library],
  changes: [Library],
  list: [Library],
  links: Int,
) {
  spec set = rows.parents.size

  require rows.ends.size == set, start_of(rows.ends, set) == rows.changes.size
  require later.parents == rows.parents + [stored_parent], later.changes == rows.changes + changes
  require later.ends == rows.ends + [later.changes.size]
  require links >= 0, is_rising(list), is_rising(changes)
  require if stored_parent == 0 {
    parent_list.is_empty()
  } else {
    rows.stores(stored_parent - 1, parent_list, links - 1)
  }

  require every library: Library {
    changes.has(library) == (parent_list.has(library) != list.has(library))
  }

  claim later.stores(set, list, links)

  if stored_parent != 0 {
    stays_stored(rows, later, stored_parent - 1, parent_list, links - 1)
  }
}

proof fn more_links_will_do(rows: Rows, set: Int, links: Int, more: Int) {
  require rows.reaches_root(set, links), links <= more
  decreases max(set, 0)
  claim rows.reaches_root(set, more)

  if rows.parents[set] > 0 {
    more_links_will_do(rows, rows.parents[set] - 1, links - 1, more - 1)
  }
}
