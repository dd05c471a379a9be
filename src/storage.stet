// Opens and saves register files. Nothing else changes a file, as the claims in main.stet say.

import cli
import io
import ./changes { Change, LostNames }
import ./columns { Damaged }
import ./lowered
import ./messages { Problem, WrongNames }
import ./register { NotARegister, Register }
import ./requests { Ask, Outcome }
import ./shortfalls

// Why a file can't be opened as a register.
table Flaw       | reason: Str {
  not_a_register | "this isn't a register"
  damaged        | "the register is damaged"
}

// Opens the bytes that were read from a file, and names that file if they aren't a sound register.
pub fn with_opened<T>(
  file: cli.File,
  bytes: [u8],
  use: fn(Register) -> T fails Damaged | Problem | io.Error,
) -> T {
  use(register.open(bytes)) catch e {
    match e {
      NotARegister(_) => fail Problem { message: "{file.text()}: {Flaw.not_a_register.reason}" }
      Damaged(_) => fail Problem { message: "{file.text()}: {Flaw.damaged.reason}" }
      Problem(problem) => fail problem
      io.Error(error) => fail error
    }
  }
}

// ## How a save ends

// The disk can fail once the new file is in place. So a save only fails if the register is known to
// be as it was, and is otherwise in doubt. Putting the old one back isn't safe, since the new one
// may be another run's, with approvals that it has printed.
pub type Ending = saved | in_doubt(cause: io.Error)

// How a file looked just before a save began to write. `stat` is none if there was no file.
data Snapshot { stat: io.Stat? }

fn Snapshot.of(file: cli.File) -> Snapshot { Snapshot { stat: io.stat(file.path()) } }

// Looks at a file again after its save has failed. With no snapshot, the writing never began.
fn may_have_changed(file: cli.File, before: Snapshot?) -> Bool {
  snapshot = before else return false
  now = Snapshot.of(file) catch _ { return true }
  now != snapshot
}

// ## Saving a build

// Fails if the output is a file that has anything but a register in it, or that can't be read.
pub fn refuse_to_destroy(out: cli.File) {
  stat = io.stat(out.path()) else return
  if stat.kind is not :file { return }

  var start = List.filled(register.signature_size, u8(0))
  size = io.open(out.path()).read_at(0, edit start)
  if size > 0 and not register.has_signature(start[..size]) {
    fail wont_replace(out, Flaw.not_a_register.reason)
  }
}

fn wont_replace(out: cli.File, reason: Str) -> Problem {
  Problem { message: "{out.text()}: {reason}, so a build won't replace it" }
}

// Returns how the save ended, and the warnings about the new register. Other runs only wait from
// here, and whatever they've recorded by now is kept.
pub fn save_build(out: cli.File, built: [u8], members: Set<List<u8>>?) -> (Ending, List<Text>) {
  claim if succeeds {
    (result.0 is :saved) == (io.update returned _ or io.save returned _)
  }

  // The warnings that come back are those of the file that the update saved.
  claim if succeeds {
    io.update never returned _ or (last warnings_for returned lines and result.1 == lines)
  }

  var warnings = List<Text>(), before: Snapshot? = none
  io.update(out.path(), contents => {
    claim if succeeds {
      last changes.rebuild(replaced, fresh, _) returned rebuilt
        and replaced == (contents else [])
        and fresh == built
        and result == rebuilt
    }

    // The warnings are about the very file that's replaced, and the one that takes its place.
    claim if succeeds {
      last warnings_for(replaced, saved) returned lines
        and replaced == (contents else [])
        and saved == result
        and warnings == lines
    }

    file = changes.rebuild(contents else [], built, members)
    warnings = warnings_for(contents else [], file)
    before = Snapshot.of(out)
    file
  }) catch e {
    match e {
      NotARegister(_) => fail wont_replace(out, Flaw.not_a_register.reason)
      Damaged(_) => fail wont_replace(out, Flaw.damaged.reason)
      LostNames(lost) => {
        for name in lost.titles { report_lost("title", name) }
        for name in lost.libraries { report_lost("library", name) }
        fail WrongNames {}
      }
      io.Error(error) => {
        if may_have_changed(out, before) { return (:in_doubt(error), warnings) }
        if needs_direct_write(error) { return (write_directly(out, built), warnings) }
        fail error
      }
    }
  }

  (:saved, warnings)
}

// What a build has to say if it saves `file` in place of `replaced`, which may be empty.
fn warnings_for(replaced: [u8], file: [u8]) -> List<Text> {
  claim if succeeds and not replaced.is_empty() {
    if lowered.warning(register.open(replaced), register.open(file)) is some(line) {
      result.first() == line
    }
  }

  saved = register.open(file)
  var lines = List<Text>()
  if not replaced.is_empty() and lowered.warning(register.open(replaced), saved) is some(line) {
    lines.push(line)
  }

  lines.append(shortfalls.warnings(saved))
  lines
}

fn report_lost(what: Str, name: Str) {
  messages.say(
    "the holdings have no {what} \"{name}\", so correct the name or cancel its pending withdrawals"
  )
}

// An update replaces a file by renaming, and this is how it refuses a path where it can't, such as
// /dev/stdout.
fn needs_direct_write(update_error: io.Error) -> Bool { update_error.reason is :invalid }

// A file that such a path leads to is written in place, without a turn.
fn write_directly(out: cli.File, built: [u8]) -> Ending {
  refuse_to_destroy(out)
  before = Snapshot.of(out)
  if before.stat is some(stat) and stat.kind is :file and stat.size > 0 {
    fail wont_replace(out, "this register isn't given by its own name")
  }

  io.save(out.path(), built) catch error {
    is_stream = before.stat is some(stat) and stat.kind is not :file
    if not is_stream and may_have_changed(out, before) { return :in_doubt(error) }
    fail error
  }

  :saved
}

// ## Saving records

pub type Action = withdraw | cancel

fn apply(action: Action, file: cli.File, bytes: [u8], asks: [Ask]) -> Change {
  claim if succeeds {
    stored = register.open(bytes)
    result
      == if action is :withdraw {
        changes.withdraw(stored, asks)
      } else {
        changes.cancel(stored, asks)
      }
  }

  with_opened(file, bytes, stored => match action {
    :withdraw => changes.withdraw(stored, asks)
    :cancel => changes.cancel(stored, asks)
  })
}

// Returns how the save ended, and each line's outcome. Other runs wait from before the register is
// read until it's saved.
pub fn save_records(file: cli.File, action: Action, asks: [Ask]) -> (Ending, List<Outcome>) {
  var outcomes = List<Outcome>(), before: Snapshot? = none
  io.update(file.path(), contents => {
    claim if succeeds {
      last apply(_, _, read, _) returned change and contents == read and result == change.file
    }

    bytes = contents else fail io.error(file.path(), :missing)
    changed = apply(action, file, bytes, asks)
    outcomes = take changed.outcomes
    before = Snapshot.of(file)
    take changed.file
  }) catch io.Error(error) {
    if may_have_changed(file, before) { return (:in_doubt(error), outcomes) }
    fail error
  }

  (:saved, outcomes)
}
