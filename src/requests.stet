// A file of requests, whose lines are TITLE, VOLUME and LIBRARY, and the answers that are printed.

import io
import ./fields { VolumeNumber }

// What one line asks for.
pub data Ask { title: Text, number: VolumeNumber, library: Text }

pub type Outcome =
  | approved
  | recorded
  | not_held
  | approved_earlier
  | needed(minimum: Size)
  | unknown_volume
  | unknown_library
  | cancelled
  | not_recorded

pub fn add_line(edit asks: List<Ask>, line: [u8]) {
  claim if succeeds { asks == old asks + [parse(line)] }

  asks.push(parse(line))
}

pub fn parse(line: [u8]) -> Ask {
  (title_field, volume_field, library_field) = fields.split(line, "title, volume and library")
  title = fields.name(title_field, "title")
  number = fields.number(volume_field, "volume")
  library = fields.name(library_field, "library's name")
  if library.has(',') {
    fail fields.BadLine { reason: "a request is for one library" }
  }

  Ask { title, number, library }
}

// Prints each request with its outcome, and returns whether none was refused.
pub fn report(asks: [Ask], outcomes: [Outcome]) -> Bool {
  require asks.size == outcomes.size
  claim if succeeds {
    io.printed()
      == range_list(0, asks.size).flat_map(at => label_of(asks[at]) + ending(outcomes[at]))
  }

  claim if succeeds {
    result == every outcome in outcomes { outcome is :approved | :cancelled }
  }

  io.with_stdout(print => for at in 0..asks.size { print(answer(asks[at], outcomes[at])) })
  outcomes.all(outcome => outcome is :approved | :cancelled)
}

spec fn label_of(ask: Ask) -> [u8] { "{ask.title}\t{ask.number}\t{ask.library}".bytes }

spec fn ending(outcome: Outcome) -> [u8] {
  match outcome {
    :approved => "\tapproved\n".bytes
    :cancelled => "\tcancelled\n".bytes
    else => "\trefused\t".bytes + reason(outcome).bytes + "\n".bytes
  }
}

fn answer(ask: Ask, outcome: Outcome) -> Text {
  claim result.bytes == label_of(ask) + ending(outcome)

  label = "{ask.title}\t{ask.number}\t{ask.library}"
  match outcome {
    :approved => "{label}\tapproved\n"
    :cancelled => "{label}\tcancelled\n"
    else => "{label}\trefused\t{reason(outcome)}\n"
  }
}

fn reason(outcome: Outcome) -> Text {
  match outcome {
    :approved | :cancelled => ""
    :recorded => "it's already withdrawn"
    :not_held => "the library doesn't hold it"
    :approved_earlier => "it was approved on an earlier line"
    :needed(minimum) => "it's needed for the minimum of {minimum}"
    :unknown_volume => "the register has no such volume"
    :unknown_library => "the register has no such library"
    :not_recorded => "it isn't recorded"
  }
}
