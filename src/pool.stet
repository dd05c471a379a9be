// Keeps each distinct set of owners once while a register is built, and numbers the sets from 0.

import splitmix
import ./owners { Library }

pub type SetNumber = u32

pub type Pool {
  members: List<Library> = [],  // Each set's owners, one set after another.
  starts: List<Size> = [0],     // Where each set starts in `members`, and where the last one ends.

  // A hash table with linear probing, which is at most half full. A slot is 0 if it's free, and
  // otherwise has a set's tag in its top half, and the set's number plus 1 in its bottom half.
  slots: List<u64> = [0, 0],
}
  claim @starts.size > 0 and @starts[@starts.size - 1] == @members.size
  claim every set in 0..@starts.size - 1 { @starts[set] <= @starts[set + 1] <= @members.size }

// Each set's owners, by its number.
pub spec fn Pool.lists(self) -> List<List<Library>> {
  opaque

  claim result.size == @starts.size - 1

  range_list(0, @starts.size - 1).map(set => @members[@starts[set]..@starts[set + 1]])
}

pub fn Pool.new() -> Pool {
  claim result.lists().is_empty()

  Pool {}
}

pub fn Pool.size(self) -> Size { @starts.size - 1 }

pub inline fn Pool.owners(self, set: Size) -> [Library] {
  claim set < @lists().size and result == @lists()[set]

  @members[@starts[set]..@starts[set + 1]]
}

// Returns the number of the set with these owners, after adding it if it's new.
pub fn Pool.add(edit self, list: [Library]) -> SetNumber {
  // The number is that list's and no other's, whatever the tags are, and no earlier set changes.
  claim result < @lists().size and @lists()[result] == list
  claim @lists() == (old self).lists() or @lists() == (old self).lists() + [list]

  tag = tag_of(list)
  if @find(tag, set => @owners(set) == list) is some(known) { return known }

  set = SetNumber(@size())
  @members.extend(list)
  @starts.push(@members.size)
  if 2 * @size() > @slots.size {
    var larger = List.filled(2 * @slots.size, u64(0))
    for slot in @slots {
      if slot != 0 { place(edit larger, slot) }
    }

    @slots = larger
  }

  place(edit @slots, (u64(tag) << 32) | u64(set + 1))
  set
}

// Calls `visit` with each set that seems to be this one less a single owner. It goes by tags alone,
// so a few of them are unrelated, and it only finds sets whose owners are in order.
pub inline fn Pool.each_with_one_less(self, set: Size, visit: fn(SetNumber)) {
  tag = tag_of(@owners(set))
  for library in @owners(set) {
    if @find(tag -% hash(library), _ => true) is some(smaller) { visit(smaller) }
  }
}

inline fn Pool.find(self, tag: u32, is_wanted: fn(SetNumber) -> Bool) -> SetNumber? {
  mask = @slots.size - 1
  var at = Int(tag) & mask
  while @slots[at] != 0 {
    set = u32.wrap(@slots[at]) - 1
    if @slots[at] >> 32 == u64(tag) and is_wanted(set) { return set }
    at = (at + 1) & mask
  }

  none
}

fn place(edit slots: [u64], slot: u64) {
  mask = slots.size - 1
  var at = Int(slot >> 32) & mask
  while slots[at] != 0 { at = (at + 1) & mask }
  slots[at] = slot
}

// If the owners are in order, the tag is the sum of their hashes, so taking one out is a
// subtraction. A line may have them in any order, and those lists mustn't all share a tag. So
// wherever the order breaks, the sum so far is hashed too. Sorting every line would slow down the
// tidy ones.
fn tag_of(list: [Library]) -> u32 {
  var tag = u32(0), previous: Library = 0
  for library in list {
    if library < previous { tag = hash(tag) }
    tag = tag +% hash(library)
    previous = library
  }

  tag
}

fn hash(number: u32) -> u32 { u32.wrap(splitmix.mix(u64(number) + 1)) }
