// What the commands say on standard error.

import io
import system

// Why a command couldn't be carried out.
pub data Problem { message: Text }

// A build found names that have to be corrected, and has reported each of them.
pub data WrongNames {}

pub fn say(message: Str) { Log.line("lastcopies: {system.unquoted_line(message)}") }

// Says why a command ends, and returns its exit code.
pub fn report(exit_code: u8, message: Str) -> u8 {
  say(message)
  exit_code
}

// A build can have millions of warnings. A write for each would be slow, and one write for them all
// would need another copy of them in memory.
const warnings_per_write = 1000

pub fn warn(of_inputs: [Text], of_register: [Text]) {
  batches =
    of_inputs.chunks(warnings_per_write).list() + of_register.chunks(warnings_per_write).list()

  // Some of these have tabs, which `say` would escape.
  for lines in batches {
    io.print_error(lines.map(line => "lastcopies: {line}").join("\n"))
  }
}
