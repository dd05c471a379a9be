// A sorted list of names in a register: a column of where each name ends, then a varint for the
// size of them all, and then their bytes.

must not panic

import cursor
import ./columns { Column, Damaged }

pub type Names { ends: Column, text: [u8] }

pub fn put(edit out: List<u8>, sorted_names: [[u8]]) {
  var text = List<u8>(), ends = List<Size>()
  for name in sorted_names {
    text.extend(name)
    ends.push(text.size)
  }

  columns.put(edit out, ends.size, index => ends[index])
  cursor.put_length_prefixed(edit out, text)
}

pub fn next(edit input: cursor.Cursor) -> Names {
  ends = columns.next(edit input)
  Names { ends, text: input.length_prefixed() catch _ { fail Damaged {} } }
}

pub fn Names.size(self) -> Size { @ends.size }

pub fn Names.at(self, index: Size) -> [u8] {
  (start, end) = @ends.span(index)
  @text.slice(start, end) else fail Damaged {}
}

// Returns all the names, for a caller that will need most of them.
pub fn Names.list(self) -> List<[u8]> { List.filled_by(@size(), index => @at(index)) }

pub fn Names.find(self, name: [u8]) -> Size? {
  index = columns.search(0, @size(), each => @at(each) < name)
  if index < @size() and @at(index) == name { index } else { none }
}
