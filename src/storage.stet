// Opens and saves register files. Nothing else changes a file, as the claims in main.stet say.

import cli
import io
import ./changes { Change, LostNames }
import ./columns { Damaged }
import ./lowered
import ./messages { Problem, WrongNames }
import ./register { NotARegister, Register }
import ./requests { Ask, Outcome }
import ./shortfalls

// A save failed, and the register isn't known to be as it was. Putting the old one back isn't safe,
// since the new one may be another run's, with approvals that it has printed.
pub data MayHaveChanged { cause: io.Error }

// Opens the bytes that were read from a file, and names that file if they aren't a sound register.
pub fn with_opened<T>(
  file: cli.File,
  bytes: [u8],
  use: fn(Register) -> T fails Damaged | Problem | io.Error,
) -> T {
  use(register.open(bytes)) catch e {
    match e {
      NotARegister(_) => fail Problem { message: "{file.text()}: this isn't a register" }
      Damaged(_) => fail Problem { message: "{file.text()}: the register is damaged" }
      Problem(problem) => fail problem
      io.Error(error) => fail error
    }
  }
}

// ## Saving a build

// Fails if the output is a file that has anything but a register in it, or that can't be read.
pub fn refuse_to_destroy(out: cli.File) {
  stat = io.stat(out.path()) else return
  if stat.kind is not :file { return }

  var start = List.filled(register.signature.size, u8(0))
  size = io.open(out.path()).read_at(0, edit start)
  if size > 0 and not register.has_signature(start[..size]) {
    fail wont_replace(out, "this isn't a register")
  }
}

fn wont_replace(out: cli.File, reason: Str) -> Problem {
  Problem { message: "{out.text()}: {reason}, so a build won't replace it" }
}

// Other runs only wait from here, and whatever they've recorded by now is kept.
pub fn save_build(out: cli.File, built: [u8], members: Set<List<u8>>?, edit warnings: List<Text>) {
  var is_ready = false, seen: io.Stat? = none
  io.update(out.path(), contents => {
    claim if succeeds {
      last changes.rebuild(replaced, fresh, _) returned rebuilt
        and replaced == (contents else [])
        and fresh == built
        and result == rebuilt
    }

    // The warnings are about the very file that's replaced, and the one that takes its place.
    claim if succeeds {
      last warnings_for(replaced, saved) returned lines
        and replaced == (contents else [])
        and saved == result
        and warnings == lines
    }

    file = changes.rebuild(contents else [], built, members)
    warnings = warnings_for(contents else [], file)
    seen = io.stat(out.path())
    is_ready = true
    file
  }) catch e {
    match e {
      NotARegister(_) => fail wont_replace(out, "this isn't a register")
      Damaged(_) => fail wont_replace(out, "the register is damaged")
      LostNames(lost) => {
        for name in lost.titles { report_lost("title", name) }
        for name in lost.libraries { report_lost("library", name) }
        fail WrongNames {}
      }
      io.Error(error) => {
        if is_ready { confirm_unchanged(out, seen, error) }
        if error.reason is not :invalid { fail error }
        write_directly(out, built)
      }
    }
  }
}

// The disk can fail once the new file is in place. So after a save has failed, this fails too
// unless it can see that the file is still the one that was `seen` just before.
fn confirm_unchanged(file: cli.File, seen: io.Stat?, cause: io.Error) {
  now = io.stat(file.path()) catch _ { fail MayHaveChanged { cause } }
  if now != seen { fail MayHaveChanged { cause } }
}

// What a build has to say if it saves `file` in place of `replaced`, which may be empty.
fn warnings_for(replaced: [u8], file: [u8]) -> List<Text> {
  claim if succeeds and not replaced.is_empty() {
    if lowered.warning(register.open(replaced), register.open(file)) is some(line) {
      result.first() == line
    }
  }

  saved = register.open(file)
  var lines = List<Text>()
  if not replaced.is_empty() and lowered.warning(register.open(replaced), saved) is some(line) {
    lines.push(line)
  }

  lines.append(shortfalls.warnings(saved))
  lines
}

fn report_lost(what: Str, name: Str) {
  messages.say(
    "the holdings have no {what} \"{name}\", so correct the name or cancel its pending withdrawals"
  )
}

// A path in /dev can't be updated. A file that it leads to is written in place, without a turn.
fn write_directly(out: cli.File, built: [u8]) {
  refuse_to_destroy(out)
  seen = io.stat(out.path())
  if seen is some(stat) and stat.kind is :file and stat.size > 0 {
    fail wont_replace(out, "this register isn't given by its own name")
  }

  io.save(out.path(), built) catch error {
    is_stream = seen is some(stat) and stat.kind is not :file
    if not is_stream { confirm_unchanged(out, seen, error) }
    fail error
  }
}

// ## Saving records

pub type Action = withdraw | cancel

fn apply(action: Action, file: cli.File, bytes: [u8], asks: [Ask]) -> Change {
  claim if succeeds {
    stored = register.open(bytes)
    result
      == if action is :withdraw {
        changes.withdraw(stored, asks)
      } else {
        changes.cancel(stored, asks)
      }
  }

  with_opened(file, bytes, stored => match action {
    :withdraw => changes.withdraw(stored, asks)
    :cancel => changes.cancel(stored, asks)
  })
}

// Other runs wait from before the register is read until it's saved.
pub fn save_records(file: cli.File, action: Action, asks: [Ask]) -> List<Outcome> {
  var outcomes = List<Outcome>(), seen: io.Stat? = none
  io.update(file.path(), contents => {
    claim if succeeds {
      last apply(_, _, read, _) returned change and contents == read and result == change.file
    }

    bytes = contents else fail io.error(file.path(), :missing)
    changed = apply(action, file, bytes, asks)
    outcomes = take changed.outcomes
    seen = io.stat(file.path())
    take changed.file
  }) catch io.Error(error) {
    if seen is not none { confirm_unchanged(file, seen, error) }
    fail error
  }

  outcomes
}
