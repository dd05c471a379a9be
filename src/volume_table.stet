// Writes each title's volumes, with their minimums and set numbers, and finds them in those bytes.
//
// The table is five columns:
//
//   title_ends   for each title, where its stretches end
//   firsts       for each stretch, its first volume's number
//   minimums     for each stretch, its minimum
//   ends         for each stretch, where its volumes end
//   set_numbers  for each volume, its set number
//
// A stretch is some of a title's volumes that have consecutive numbers and the same minimum. Most
// titles need only one, which leaves a set number as all that a volume costs.

import cursor
import ./columns { Column, Damaged, are_ends, start_of }
import ./fields { VolumeNumber }

pub type VolumeTable {
  title_ends: Column,
  firsts: Column,
  minimums: Column,
  ends: Column,
  set_numbers: Column,
}

// What the register has for one volume.
pub data Entry { number: VolumeNumber, minimum: Size, set: Size }

// ## What the bytes mean

pub spec data Rows {
  title_ends: List<Int>,
  firsts: List<Int>,
  minimums: List<Int>,
  ends: List<Int>,
  set_numbers: List<Int>,
}

pub spec fn VolumeTable.rows(self) -> Rows {
  Rows {
    title_ends: @title_ends.numbers(),
    firsts: @firsts.numbers(),
    minimums: @minimums.numbers(),
    ends: @ends.numbers(),
    set_numbers: @set_numbers.numbers(),
  }
}

// Whether the columns fit together, and each title's volumes are in rising order.
pub spec fn Rows.are_sound(self) -> Bool {
  @minimums.size == @firsts.size
    and @ends.size == @firsts.size
    and are_ends(@title_ends, @firsts.size)
    and are_ends(@ends, @set_numbers.size)
    and every set in @set_numbers { 0 <= set <= Size.largest() }
    and every minimum in @minimums { 0 <= minimum <= Size.largest() }
    and every stretch in 0..@firsts.size {
      0 <= @firsts[stretch] <= @last(stretch) <= u32.max_value()
    }
    and every title in 0..@title_ends.size {
      @are_rising(start_of(@title_ends, title), @title_ends[title])
    }
}

// The number of a stretch's last volume.
spec fn Rows.last(self, stretch: Int) -> Int {
  if not 0 <= stretch < min(@firsts.size, @ends.size) { return -1 }
  @firsts[stretch] + @ends[stretch] - start_of(@ends, stretch) - 1
}

spec fn Rows.are_rising(self, first_stretch: Int, end_stretch: Int) -> Bool {
  0 <= first_stretch
    and end_stretch <= @firsts.size
    and every j in first_stretch..end_stretch, i in first_stretch..j { @last(i) < @firsts[j] }
}

spec fn Rows.is_in_stretch(self, stretch: Int, entry: Entry) -> Bool {
  0 <= stretch < min(@firsts.size, @minimums.size)
    and @firsts[stretch] <= entry.number <= @last(stretch)
    and @minimums[stretch] == entry.minimum
    and @set_numbers.get(start_of(@ends, stretch) + entry.number - @firsts[stretch]) == entry.set
}

pub spec fn Rows.has(self, title: Int, entry: Entry) -> Bool {
  0 <= title < @title_ends.size
    and any stretch in start_of(@title_ends, title)..@title_ends[title] {
      @is_in_stretch(stretch, entry)
    }
}

// The table that starts the input, and the bytes after it.
pub spec fn parse(input: [u8]) -> (Rows, [u8])? {
  opaque

  (title_ends, after_titles) = try columns.parse(input)
  (firsts, after_firsts) = try columns.parse(after_titles)
  (minimums, after_minimums) = try columns.parse(after_firsts)
  (ends, after_ends) = try columns.parse(after_minimums)
  (set_numbers, rest) = try columns.parse(after_ends)
  (Rows { title_ends, firsts, minimums, ends, set_numbers }, rest)
}

// Whether `file[start..end]` is a table with just these rows.
pub spec fn is_between(file: [u8], start: Int, end: Int, rows: Rows) -> Bool {
  0 <= start <= end <= file.size
    and parse(file[start..]) is some((found, rest))
    and found == rows
    and rest == file[end..]
}

// ## Writing

// The table's columns before they're packed.
pub type Layout {
  title_ends: List<Size> = [],
  firsts: List<VolumeNumber> = [],
  minimums: List<Size> = [],
  ends: List<Size> = [],
  set_numbers: List<u32> = [],
}

pub spec fn Layout.rows(self) -> Rows {
  Rows {
    title_ends: @title_ends,
    firsts: @firsts,
    minimums: @minimums,
    ends: @ends,
    set_numbers: @set_numbers,
  }
}

// Whether every stretch and volume belongs to a title.
pub spec fn Rows.are_complete(self) -> Bool {
  @are_sound()
    and start_of(@title_ends, @title_ends.size) == @firsts.size
    and start_of(@ends, @ends.size) == @set_numbers.size
}

pub fn Layout.new() -> Layout {
  claim result.rows().are_complete(), result.rows().title_ends.is_empty()

  Layout {}
}

pub fn Layout.add_title(edit self, entries: [Entry]) {
  spec before = (old self).rows()
  spec title = old @title_ends.size
  proved require before.are_complete(), are_in_order(entries)
  claim @rows().are_complete(), @rows().title_ends.size == title + 1
  claim every entry: Entry { @rows().has(title, entry) == entries.has(entry) }
  claim every earlier in 0..title, entry: Entry {
    @rows().has(earlier, entry) == before.has(earlier, entry)
  }

  var start = 0
  while start < entries.size {
    invariant 0 <= start <= entries.size, @title_ends == before.title_ends
    invariant @rows().are_sound(), start_of(@ends, @ends.size) == @set_numbers.size
    invariant @rows().extends(before), @rows().are_rising(before.firsts.size, @firsts.size)
    invariant every stretch in before.firsts.size..@firsts.size {
      start == entries.size or @rows().last(stretch) < entries[start].number
    }

    invariant every entry: Entry {
      entries[..start].has(entry)
        == any stretch in before.firsts.size..@firsts.size { @rows().is_in_stretch(stretch, entry) }
    }

    first = entries[start]
    var end = start + 1
    while end < entries.size
        and entries[end].number == Int(first.number) + (end - start)
        and entries[end].minimum == first.minimum {
      end += 1
    }

    @add_stretch(entries[start..end])
    start = end
  }

  @title_ends.push(@firsts.size)
}

pub spec fn are_in_order(entries: [Entry]) -> Bool {
  every j in 0..entries.size, i in 0..j { entries[i].number < entries[j].number }
}

spec fn is_stretch(entries: [Entry]) -> Bool {
  entries.size > 0 and every i, entry in entries {
    entry.number == entries[0].number + i and entry.minimum == entries[0].minimum
  }
}

// Whether the stretches that were there before are unchanged.
spec fn Rows.extends(self, before: Rows) -> Bool {
  before.firsts.is_prefix_of(@firsts) and every stretch in 0..before.firsts.size {
    @last(stretch) == before.last(stretch) and every entry: Entry {
      @is_in_stretch(stretch, entry) == before.is_in_stretch(stretch, entry)
    }
  }
}

fn Layout.add_stretch(edit self, entries: [Entry]) {
  spec before = (old self).rows()
  spec stretch = old @firsts.size
  proved require is_stretch(entries), before.are_sound()
  proved require start_of(@ends, @ends.size) == @set_numbers.size
  claim @rows().are_sound(), start_of(@ends, @ends.size) == @set_numbers.size
  claim @rows().extends(before), @title_ends == old @title_ends
  claim @firsts == old @firsts + [entries[0].number],
    @rows().last(stretch) == entries[entries.size - 1].number
  claim every entry: Entry { @rows().is_in_stretch(stretch, entry) == entries.has(entry) }

  @firsts.push(entries[0].number)
  @minimums.push(entries[0].minimum)
  for entry in entries { @set_numbers.push(u32(entry.set)) }

  @ends.push(@set_numbers.size)
}

pub fn put(edit out: List<u8>, layout: Layout) {
  claim out.starts_with(old out)
  claim every file: List<u8> {
    if file.starts_with(out) { is_between(file, old out.size, out.size, layout.rows()) }
  }

  columns.put(edit out, layout.title_ends.size, i => layout.title_ends[i])
  spec firsts_at = out.size
  columns.put(edit out, layout.firsts.size, i => layout.firsts[i])
  spec minimums_at = out.size
  columns.put(edit out, layout.minimums.size, i => layout.minimums[i])
  spec ends_at = out.size
  columns.put(edit out, layout.ends.size, i => layout.ends[i])
  spec sets_at = out.size
  columns.put(edit out, layout.set_numbers.size, i => layout.set_numbers[i])
  prove every file: List<u8> {
    if file.starts_with(out) { is_between(file, old out.size, out.size, layout.rows()) }
  } by {
    prove columns.is_between(file, old out.size, firsts_at, layout.title_ends)
    prove columns.is_between(file, firsts_at, minimums_at, layout.firsts)
    prove columns.is_between(file, minimums_at, ends_at, layout.minimums)
    prove columns.is_between(file, ends_at, sets_at, layout.ends)
  }
}

// ## Reading

pub fn next(edit input: cursor.Cursor) -> VolumeTable {
  claim if parse(old input.rest) is some((rows, rest)) {
    succeeds and result.rows() == rows and input.rest == rest
  }

  VolumeTable {
    title_ends: columns.next(edit input),
    firsts: columns.next(edit input),
    minimums: columns.next(edit input),
    ends: columns.next(edit input),
    set_numbers: columns.next(edit input),
  }
}

pub fn VolumeTable.size(self) -> Size { @set_numbers.size }

pub fn VolumeTable.find(self, title: Size, number: VolumeNumber) -> Entry? {
  claim never panics
  claim if @rows().are_sound() and title < @rows().title_ends.size {
    succeeds and every entry: Entry {
      (result == entry) == (entry.number == number and @rows().has(title, entry))
    }
  }

  (first_stretch, end_stretch) = @title_ends.span(title)
  after = columns.search(first_stretch, end_stretch, each => @firsts.at(each) <= number)
  prove every entry: Entry {
    if @rows().are_sound() and entry.number == number {
      @rows().has(title, entry)
        == (after > first_stretch and @rows().is_in_stretch(after - 1, entry))
    }
  } by {
    only_one_stretch(@rows(), title, after, entry)
  }

  if after == first_stretch { return none }

  stretch = after - 1
  (start, end) = @ends.span(stretch)
  position = start + (Int(number) - @firsts.at(stretch))
  if position >= end { return none }
  Entry { number, minimum: @minimums.at(stretch), set: @set_numbers.at(position) }
}

// A volume can only be in the last stretch that starts at or before it.
proof fn only_one_stretch(rows: Rows, title: Int, after: Int, entry: Entry) {
  require rows.are_sound(), 0 <= title < rows.title_ends.size

  spec first = start_of(rows.title_ends, title)

  require first <= after <= rows.title_ends[title]
  require after == first or rows.firsts[after - 1] <= entry.number
  require after == rows.title_ends[title] or rows.firsts[after] > entry.number

  claim rows.has(title, entry) == (after > first and rows.is_in_stretch(after - 1, entry))
}

// Returns a title's volumes in order.
pub fn VolumeTable.run(self, title: Size) -> List<Entry> {
  spec is_readable = @rows().are_sound() and title < @rows().title_ends.size
  claim never panics
  claim terminates
  claim if succeeds { are_in_order(result) }
  claim if is_readable {
    succeeds and every entry: Entry { result.has(entry) == @rows().has(title, entry) }
  }

  var entries = List<Entry>()
  (first_stretch, end_stretch) = @title_ends.span(title)
  for stretch in first_stretch..end_stretch {
    invariant if is_readable {
      every entry: Entry {
        entries.has(entry)
          == any earlier in first_stretch..stretch { @rows().is_in_stretch(earlier, entry) }
      }
    }

    (first, minimum) = (@firsts.at(stretch), @minimums.at(stretch))
    if entries.last() is some(previous) and previous.number >= first { fail Damaged {} }
    (start, end) = @ends.span(stretch)
    spec before = entries
    for position in start..end {
      invariant are_in_order(entries),
        every entry in entries { entry.number < first + position - start }
      invariant if is_readable {
        every entry: Entry {
          entries.has(entry)
            == (before.has(entry)
              or @rows().is_in_stretch(stretch, entry) and entry.number < first + position - start)
        }
      }

      number = VolumeNumber.of(first + (position - start)) else fail Damaged {}
      entries.push(Entry { number, minimum, set: @set_numbers.at(position) })
    }
  }

  entries
}
