// A list of names in a register: a column of where each name ends, then a varint for the size of
// them all, and then their bytes. A list has to be sorted if it's to be searched.

must not panic

import cursor
import ./columns { Column, Damaged, are_ends, start_of }

pub type Names { ends: Column, text: [u8] }

// ## What the bytes mean

spec fn parts(ends: [Int], text: [u8]) -> List<List<u8>>? {
  if not are_ends(ends, text.size) { return none }
  range_list(0, ends.size).map(i => text[start_of(ends, i)..ends[i]])
}

// The names, unless they're damaged.
pub spec fn Names.contents(self) -> List<List<u8>>? {
  opaque

  claim if result is some(names) { names.size == @ends.size }

  parts(@ends.numbers(), @text)
}

// The names that start the input, and the bytes after them.
pub spec fn parse(input: [u8]) -> (List<List<u8>>, [u8])? {
  opaque

  (ends, after) = try columns.parse(input)
  (text, rest) = try columns.length_prefixed(after)
  (try parts(ends, text), rest)
}

// Whether `file[start..end]` has just these names.
pub spec fn is_between(file: [u8], start: Int, end: Int, names: [[u8]]) -> Bool {
  0 <= start <= end <= file.size
    and parse(file[start..]) is some((found, rest))
    and found == names
    and rest == file[end..]
}

pub spec fn are_in_order(names: [[u8]]) -> Bool {
  every j in 0..names.size, i in 0..j { names[i] < names[j] }
}

// ## Writing and reading

pub fn put(edit out: List<u8>, list: [[u8]]) {
  claim out.starts_with(old out)
  claim every file: List<u8> {
    if file.starts_with(out) { is_between(file, old out.size, out.size, list) }
  }

  var text = List<u8>(), ends = List<Size>()
  for at, name in list {
    invariant ends.size == at, start_of(ends, at) == text.size, are_ends(ends, text.size)
    invariant every i in 0..at { text[start_of(ends, i)..ends[i]] == list[i] }

    text.extend(name)
    ends.push(text.size)
  }

  columns.put(edit out, ends.size, index => ends[index])
  cursor.put_length_prefixed(edit out, text)
}

pub fn empty() -> Names {
  claim result.contents() is some(names) and names.is_empty()

  Names { ends: columns.empty(), text: [] }
}

pub fn next(edit input: cursor.Cursor) -> Names {
  claim if parse(old input.rest) is some((names, rest)) {
    succeeds and result.contents() == names and input.rest == rest
  }

  ends = columns.next(edit input)
  Names { ends, text: input.length_prefixed() catch _ { fail Damaged {} } }
}

pub fn Names.size(self) -> Size { @ends.size }

pub fn Names.at(self, index: Size) -> [u8] {
  claim if @contents() is some(names) and index < names.size { succeeds and result == names[index] }

  (start, end) = @ends.span(index)
  @text.slice(start, end) else fail Damaged {}
}

// Returns all the names, for a caller that will need most of them.
pub fn Names.list(self) -> List<[u8]> {
  claim if @contents() is some(names) { succeeds and result == names }

  List.filled_by(@size(), index => @at(index))
}

pub fn Names.find(self, name: [u8]) -> Size? {
  claim terminates

  // Two names never get the same number, even in a forged file.
  claim if succeeds and result is some(index) { @at(index) == name }

  // A name that's there is found.
  claim if @contents() is some(names) and are_in_order(names) {
    succeeds and if result is some(index) { names.get(index) == name } else { not names.has(name) }
  }

  index = columns.search(0, @size(), each => @at(each) < name)
  if index < @size() and @at(index) == name { index } else { none }
}
