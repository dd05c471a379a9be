// Lists of the libraries that own a volume, and the differences between such lists.

must not panic

// A library's number.
pub type Library = u32

// An owner list is kept in rising order, so it has no library twice, and its size is the number of
// copies.
pub spec fn is_rising(list: [Library]) -> Bool {
  every i in 0..list.size, j in 0..list.size {
    if i < j { list[i] < list[j] }
  }
}

// Returns the libraries that are in just one of the two lists. For two owner lists, those are the
// changes from one to the other. For an owner list and some changes, they're the changed list.
pub fn difference(first: [Library], second: [Library]) -> List<Library> {
  claim if is_rising(first) and is_rising(second) { is_rising(result) }
  claim if is_rising(first) and is_rising(second) {
    every library: Library {
      result.has(library) == (first.has(library) != second.has(library))
    }
  }

  var changes = List<Library>(), i = 0, j = 0
  changes.reserve(first.size + second.size)
  while i < first.size and j < second.size {
    if first[i] < second[j] {
      changes.push(first[i])
      i += 1
    } else if second[j] < first[i] {
      changes.push(second[j])
      j += 1
    } else {
      i += 1
      j += 1
    }
  }

  changes.extend(first[i..])
  changes.extend(second[j..])
  changes
}

// Returns the size of `difference(first, second)` without building it.
pub fn distance(first: [Library], second: [Library]) -> Size {
  var i = 0, j = 0, in_both = 0
  while i < first.size and j < second.size {
    (left, right) = (first[i], second[j])
    in_both += Int(left == right)
    i += Int(left <= right)
    j += Int(right <= left)
  }

  first.size + second.size - 2 * in_both
}
