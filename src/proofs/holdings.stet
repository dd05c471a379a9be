part of holdings

// A merged volume has the same owners by name as its lines had, though their numbers have changed.
proof fn same_owners(
  name: List<u8>,
  volume: Volume,
  lists: [[Library]],
  lines: [Volume],
  provisional: [[Library]],
  libraries: Set<List<u8>>,
  names: [List<u8>],
  renumbered: [Library],
) {
  require is_sum(volume, lists, lines, provisional, renumbered), renumbered.size == libraries.size
  require every i, number in renumbered {
    names.get(number) is some(found) and libraries.position(found) == i
  }

  claim is_named(name, lists[volume.set], names) == any line in lines {
    line.number == volume.number and is_in_set(name, line.set, provisional, libraries)
  }

  if libraries.position(name) is some(position) {
    prove every line in lines {
      is_in_set(name, line.set, provisional, libraries)
        == gives(provisional, renumbered, line.set, renumbered[position])
    }
  }
}
