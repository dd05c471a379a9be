// Helpers for tests that need holdings or a whole register.

import ./build
import ./holdings { Holdings }
import ./promises { Promises }
import ./records { Record }
import ./register

pub fn holdings_of(lines: [Str]) -> Holdings {
  var reader = holdings.Reader.new()
  for line in lines {
    reader.add_line(line, reason => panic("a test's names: {reason}")) catch e {
      panic("a test's holdings: {e.reason}")
    }
  }

  reader.finish()
}

// The minimum is 1 wherever no promise raises it.
pub fn register_of(lines: [Str], promise_lines: [Str] = []) -> List<u8> {
  held = holdings_of(lines)
  var promised = Promises.new(1)
  for line in promise_lines {
    _ = promised.add_promise(line, held.titles) catch e { panic("a test's promises: {e.reason}") }
  }

  build.build(held, promised, 8)
}

// Returns a register with these records, each a title, a volume and a library, in order.
pub fn with_records(file: [u8], named: [(Str, u32, Str)]) -> List<u8> {
  sorted = named.map(((title, number, library)) => Record {
    title: title.bytes,
    number,
    library: library.bytes,
  })

  register.open(file).with_records(sorted) catch _ { panic("a test's register is damaged") }
}
