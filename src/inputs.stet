// Reads the commands' text files a line at a time, and says where a line is wrong.

import cli
import io
import system
import ./fields { BadLine }
import ./messages { Problem }
import ./requests { Ask }
import ./vetting { Vetting }

// Where a line is in a build's inputs.
pub data Place { name: Str, line_number: Int }

// Reports a mistake that doesn't stop the reading.
pub fn Place.complain(self, reason: Str) { messages.say("{@name}:{@line_number}: {reason}") }

fn Place.covers_nothing(self) -> Text {
  // In a warning, only a request may follow a tab.
  name = "{system.unquoted_line(@name)}".replace("\t", `\u{9}`)
  "{name}:{@line_number}: covers no listed volume"
}

pub fn name_of(file: cli.File?) -> Text { file?.text() else "standard input" }

// Reads a file of requests, or standard input if there's no file. Nothing is decided unless every
// line can be read, since a skipped one would lose its priority.
pub fn read_requests(file: cli.File?) -> List<Ask> {
  var asks = List<Ask>()
  each_line_of(
    io.reader_or_stdin(file?.path()),
    name_of(file),
    (line, _) => requests.add_line(edit asks, line),
  )

  asks
}

pub fn read_members(members: cli.File?) -> Vetting {
  claim if succeeds { (result.members is none) == (members is none) }

  file = members else return Vetting.without_list()
  var vetting = Vetting.with_list()
  each_build_line(
    io.reader(file.path()),
    file.text(),
    (line, place) => vetting.add_member(line, reason => place.complain(reason)),
  )

  vetting
}

// Reads a file of promises or of exceptions. `add` keeps a line, and returns whether it covers a
// listed volume. The result has a warning for each line that doesn't.
pub fn read_minimums(file: cli.File, add: fn([u8]) -> Bool fails BadLine) -> List<Text> {
  var warnings = List<Text>()
  each_build_line(io.reader(file.path()), file.text(), (line, place) => if not add(line) {
    warnings.push(place.covers_nothing())
  })

  warnings
}

// Reads one of a build's inputs. It has to have a line, since a failed export leaves none.
pub fn each_build_line(take input: io.Reader, name: Str, handle: fn([u8], Place) fails BadLine) {
  var is_empty = true
  each_line_of(input, name, (line, line_number) => {
    is_empty = false
    handle(line, Place { name, line_number })
  })

  if is_empty { fail Problem { message: "{name}: this input is empty" } }
}

// Passes each line that isn't blank to `handle`, with its number.
fn each_line_of(take input: io.Reader, name: Str, handle: fn([u8], Int) fails BadLine) {
  var line_number = 0
  input.each_line(line => {
    line_number += 1

    // Files that were joined by `cat` have a byte-order mark where each one began.
    unmarked = line.strip_prefix("\u{feff}") else line
    if not unmarked.trim().is_empty() { handle(unmarked, line_number) }
  }) catch BadLine(bad) {
    fail Problem { message: "{name}:{line_number}: {bad.reason}" }
  }
}
