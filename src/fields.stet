// Reads the names and numbers in the input files. A line of holdings, promises, exceptions or
// requests has three fields between tabs, and a line of the list of members is one name.

must not panic

pub type VolumeNumber = u32

// Why a line can't be accepted.
pub data BadLine { reason: Text }

// Splits a line into its fields, without the spaces around them. `expected` names the fields.
pub fn split(line: [u8], expected: Str) -> ([u8], [u8], [u8]) {
  from line

  if line.cut('\t') is (first, some(rest))
      and rest.cut('\t') is (second, some(third))
      and not third.has('\t') {
    return (first.trim(), second.trim(), third.trim())
  }

  fail BadLine { reason: "expected three fields with tabs between them: {expected}" }
}

// Names are printed as they are, so they mustn't have anything that a terminal would act on.
pub fn name(field: [u8], what: Str) -> Str {
  from field

  text = field.utf8() else fail BadLine { reason: "the {what} isn't UTF-8" }
  if text.is_empty() { fail BadLine { reason: "the {what} is empty" } }
  for char in text.chars {
    if char.is_unsafe_to_print() {
      fail BadLine { reason: "the {what} has a control character" }
    }

    if char == '\u{feff}' {
      fail BadLine { reason: "the {what} has a byte-order mark in it" }
    }
  }

  text
}

pub fn number(field: [u8], what: Str) -> u32 {
  if field.parse_digits(10) is some(parsed) and u32.of(parsed) is some(fitting) { return fitting }
  fail BadLine { reason: "the {what} has to be a whole number from 0 to {u32.max_value()}" }
}
