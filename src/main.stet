// The lastcopies command: its arguments, what each subcommand does, and the exit codes.

import cli
import io
import ./batch
import ./build
import ./columns { Damaged }
import ./holdings
import ./inputs { read_members, read_requests }
import ./messages { Problem, WrongNames, report, warn }
import ./owners { Library }
import ./promises { Promises }
import ./register { Register }
import ./reports
import ./requests { Ask, Outcome }
import ./roles { Roles }
import ./storage { Action, save_build }

// A file only changes by one of the two updates, each of which says what it saves, or by a direct
// write. So a command that fails earlier leaves the register alone.
claim never uses files except [files.read, io.save, io.update]
claim never uses io.update except [save_build, storage.save_records]
claim never uses io.save except [save_build]

// What a build saves is all that a finished build returned.
claim before save_build(_, bytes, _) { last build.build returned file and bytes == file }
claim before io.save(_, bytes) { last build.build returned file and bytes == file }

// A direct write never goes to a file that had anything in it when the build last looked.
claim before io.save(path, _) {
  last io.stat(seen) returned found
    and seen == path
    and if found is some(stat) and stat.kind is :file { stat.size <= 0 }
}

// Keeps a compact register of which libraries hold which journal volumes.
data Options { command: Command }

type Command =
  | build(holdings: Inputs, BuildOptions)  // make a register from lines of TITLE, VOLUME and OWNERS
  | who(register: cli.File, title: Text, volume: u32)  // list the libraries that hold a volume
  | gaps(register: cli.File, GapOptions)  // list the volumes that are missing from each run
  // decide lines of TITLE, VOLUME and LIBRARY
  | check(register: cli.File, requests: cli.FileOrDash)
  // decide those lines, and record the approved ones
  | withdraw(register: cli.File, requests: cli.FileOrDash)
  | withdrawals(register: cli.File, RecordOptions)  // list the recorded withdrawals
  // remove the records that those lines name
  | cancel(register: cli.File, requests: cli.FileOrDash)
  | dump(register: cli.File)   // print all the holdings
  | stats(register: cli.File)  // count what a register has

data BuildOptions {
  out: cli.File,          // where to save the register
  minimum: u32,           // the copies to keep of every volume that has no exception
  promises: cli.File?,    // higher minimums, as lines of TITLE, VOLUMES and MINIMUM
  exceptions: cli.File?,  // minimums to use in place of --minimum, in the same form as promises
  members: cli.File?,     // the only libraries that may be owners, one on each line
  depth: u32 = 8,         // the most links to follow to rebuild an owner list
}

data GapOptions {
  title: Text?,    // look at just this title
  library: Text?,  // look at this library's runs, and not the consortium's
}

data RecordOptions {
  pending: Bool,   // list just those whose copy is still in the holdings
  library: Text?,  // list just this library's
}

type Inputs = List<cli.FileOrDash> where it.size > 0

Options is cli.Cli { command as "COMMAND" }
BuildOptions is cli.Cli { out as "-o --out" }
GapOptions is cli.Cli
RecordOptions is cli.Cli

fn build_register(held_files: [cli.FileOrDash], options: BuildOptions) -> u8 {
  claim if succeeds {
    last save_and_warn returned exit_code and result == exit_code
  }

  claim before build.build(_, promises, depth_limit) {
    promises.general_minimum == options.minimum and depth_limit == options.depth
  }

  // Only a file of exceptions gives a volume one.
  claim before build.build(_, promises, _) {
    options.exceptions is not none or every title: Int { promises.exceptions_for(title).is_empty() }
  }

  // With a list of members, nobody else is counted as a copy.
  claim before build.build(held, _, _) {
    options.members is none
      or last read_members(file) returned vetting
        and file == options.members
        and vetting.members is some(listed)
        and every library in held.libraries { listed.has(library) }
  }

  files = Roles.new(options.out, options.promises, options.exceptions)
  var reader = holdings.Reader.new(read_members(options.members))
  for input in held_files {
    inputs.each_build_line(
      files.open_holdings(input.file()),
      inputs.name_of(input.file()),
      (line, place) => reader.add_line(line, reason => place.complain(reason)),
    )
  }

  // If the output is really a file of holdings, say so before a promise misses one of its titles.
  storage.refuse_to_destroy(options.out)
  (members, has_wrong_names) = (reader.vetting.members, reader.vetting.has_wrong_names)
  held = reader.finish()

  var promised = Promises.new(options.minimum), warnings = List<Text>()
  if options.promises is some(file) {
    warnings.append(inputs.read_minimums(file, line => promised.add_promise(line, held.titles)))
  }

  if options.exceptions is some(file) {
    warnings.append(inputs.read_minimums(file, line => promised.add_exception(line, held.titles)))
  }

  if has_wrong_names { fail WrongNames {} }
  save_and_warn(options.out, build.build(held, promised, options.depth), members, warnings)
}

fn save_and_warn(
  out: cli.File,
  built: [u8],
  members: Set<List<u8>>?,
  input_warnings: [Text],
) -> u8 {
  claim io.save.calls.size <= 1, io.update.calls.size <= 1

  // The warnings are printed just if the register was saved, or may have been.
  claim (warn called) == succeeds
  claim after save_build returned saving { warn(input_warnings, saving.1) called }
  claim before warn(_, _) { save_build returned _ }

  // A save that's in doubt says so.
  claim if succeeds {
    last save_build returned saving
      and if saving.0 is :saved { result == 0 } else { result == 2 and report_doubt called }
  }

  (ending, warnings) = save_build(out, built, members)
  warn(input_warnings, warnings)
  match ending {
    :saved => 0
    :in_doubt(cause) => report_doubt(cause)
  }
}

fn report_doubt(cause: io.Error) -> u8 {
  report(2, "{cause.unquoted()}, and the register may have changed")
}

// Opens a register, and returns the exit code that `ask` gives for it.
fn consult(file: cli.File, ask: fn(Register) -> u8 fails Damaged | Problem | io.Error) -> u8 {
  storage.with_opened(file, io.read(file.path()), ask)
}

fn who(stored: Register, title: Str, volume: u32) -> u8 {
  index = stored.titles.find(title.trim()) else return report_unknown("title", title)
  entry =
    stored.volumes.find(index, volume) else return report(1, "\"{title}\" has no volume {volume}")
  io.with_stdout(print => print(reports.holders(stored, index, entry)))
  0
}

fn list_gaps(stored: Register, options: GapOptions) -> u8 {
  var first_title: Size = 0, end_title = stored.titles.size(), library: Library? = none
  if options.title is some(title) {
    first_title = stored.titles.find(title.trim()) else return report_unknown("title", title)
    end_title = first_title + 1
  }

  if options.library is some(name) {
    library = stored.find_library(name.trim()) else return report_unknown("library", name)
  }

  io.with_stdout(print => reports.list_gaps(stored, first_title, end_title, library, print))
  0
}

fn list_records(stored: Register, options: RecordOptions) -> u8 {
  var recorded = stored.records.list()
  if options.library is some(name) {
    recorded.retain(record => record.library == name.trim().bytes)
    if recorded.is_empty() and stored.find_library(name.trim()) is none {
      return report_unknown("library", name)
    }
  }

  io.with_stdout(
    print => for record in recorded {
      if not options.pending or stored.is_pending(record) {
        print(concat([record.request(), "\n"]))
      }
    }
  )

  0
}

fn check(stored: Register, file: cli.File?) -> u8 {
  claim answer.calls.size <= 1
  claim before answer(asks, outcomes) {
    last read_requests(_) returned lines
      and asks == lines
      and batch.are_fair(stored, asks, outcomes)
      and batch.are_safe(stored, asks, outcomes)
  }

  claim if succeeds { last answer returned exit_code and result == exit_code }

  asks = read_requests(file)
  answer(asks, batch.decide(stored, asks))
}

// Other runs wait for the save. So the requests are read first, in case they're slow to come, and
// nothing is printed until afterward.
fn change_records(file: cli.File, asked: cli.File?, action: Action) -> u8 {
  // Nothing is printed unless the save has succeeded, and then it's the outcomes that were saved.
  claim never uses Stdout except [answer]
  claim answer.calls.size <= 1
  claim before answer(asks, outcomes) {
    io.update returned _
      and last storage.apply(done, _, _, lines) returned change
      and done == action
      and lines == asks
      and outcomes == change.outcomes
  }

  claim before answer(asks, _) { last read_requests(_) returned lines and asks == lines }

  // The exit code is the answers', unless the save is in doubt.
  claim if succeeds {
    (last answer returned exit_code and result == exit_code)
      or (io.update never returned _ and report_doubt called and result == 2)
  }

  asks = read_requests(asked)
  (ending, outcomes) = storage.save_records(file, action, asks)
  if ending is :in_doubt(cause) { return report_doubt(cause) }

  answer(asks, outcomes) catch e {
    fail Problem { message: "the register was saved, but the answers were lost: {e.unquoted()}" }
  }
}

// Prints each request with its outcome, and returns the exit code.
fn answer(asks: [Ask], outcomes: [Outcome]) -> u8 {
  claim if succeeds {
    last requests.report returned is_none_refused and (result == 0) == is_none_refused
  }

  if requests.report(asks, outcomes) { 0 } else { 1 }
}

fn run(command: Command) -> u8 {
  claim io.save.calls.size <= if command is :build(_, _) { 1 } else { 0 }
  claim io.update.calls.size
    <= if command is :build(_, _) | :withdraw(_, _) | :cancel(_, _) { 1 } else { 0 }

  match command {
    :build(held_files, options) => build_register(held_files, options)
    :who(file, title, volume) => consult(file, stored => who(stored, title, volume))
    :gaps(file, options) => consult(file, stored => list_gaps(stored, options))
    :check(file, asked) => consult(file, stored => check(stored, asked.file()))
    :withdraw(file, asked) => change_records(file, asked.file(), :withdraw)
    :withdrawals(file, options) => consult(file, stored => list_records(stored, options))
    :cancel(file, asked) => change_records(file, asked.file(), :cancel)
    :stats(file) => consult(file, stored => {
      io.with_stdout(print => print(reports.stats(stored)))
      0
    })
    :dump(file) => consult(file, stored => {
      io.with_stdout(print => reports.dump(stored, print))
      0
    })
  }
}

fn report_unknown(what: Str, name: Str) -> u8 { report(1, "the register has no {what} \"{name}\"") }

fn main() -> u8 {
  options = cli.read<Options>("lastcopies", reject_repeats: true) catch e { return cli.report(e) }
  run(options.command) catch e {
    match e {
      Problem(problem) => report(2, problem.message)
      WrongNames(_) => 2
      io.Error(error) => report(2, error.unquoted())
    }
  }
}
