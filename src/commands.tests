// Helpers for tests that run the real main on a simulated machine. The plain models don't use them.
import server/scenarios { CommandResult, read_file_bytes, run_command }
import ./main

// The files that a machine starts with, and the command that builds a register from them.
pub data Setup { files: List<(Text, Text)>, build: Text }

pub const sample_holdings = """
  Cell\t1\tBrown,Duke,Yale
  Cell\t2\tBrown,Duke,Rice,Yale
  Cell\t3\tDuke
  Cell\t6\tDuke,Yale
  Cell\t7\t
  Nature Physics\t1\tBrown,Duke,Yale

  """

// `reg` is a register of the sample holdings.
pub const sample = Setup {
  files: [("held", sample_holdings), ("promised", "Cell\t2\t3\n")],
  build: "build held --minimum 2 --promises promised -o reg",
}

// Runs a test's commands once the setup's register has been built.
pub fn with_register(setup: Setup, scene: fn()) {
  files = setup.files.map(((name, text)) => (name[..], text.bytes))
  scenarios.run(main.main, autostart: false, files: files, () => {
    expect run_command(setup.build) == CommandResult {}
    scene()
  })
}

// The result of a command that prints these messages, and nothing else.
pub fn said(messages: [Text], exit_code: Int = 0) -> CommandResult {
  CommandResult { exit_code, stderr: messages.map(message => "lastcopies: {message}\n").join("") }
}

pub fn refused(message: Str) -> CommandResult { said([message], exit_code: 2) }

pub fn not_replaced(name: Str) -> CommandResult {
  refused("{name}: this isn't a register, so a build won't replace it")
}

// Expects a command to exit with 2 and these messages, and to leave the register `r` as it was.
pub fn expect_refusal(command: Str, messages: [Text], input: Str = "") {
  before = read_file_bytes("r")
  expect run_command(command, input: input) == said(messages, exit_code: 2)
  expect read_file_bytes("r") == before
}

// The warning that this many minimums were lowered, starting with this volume of Cell.
pub fn lowered(count: Int, first: Int) -> Text {
  "minimums lowered: {count}, first \"Cell\" {first}"
}

// The warning that names a pending record of a volume that's below its minimum.
pub fn shortfall(minimum: Int, request: Str) -> Text {
  "below its minimum of {minimum}, with this withdrawal pending:\t{request}"
}
