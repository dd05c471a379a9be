// Runs builds that have something to warn of.
import server/scenarios { CommandResult, run_command, write_file }
import ./main

const held = """
  Cell\t10\tYale,Duke,Brown
  Cell\t1\tBrown,Duke,Yale
  Cell\t2\tDuke,Yale,Brown
  Cell\t11\t
  Nature\t1\tYale,Brown

  """

const build = "build held --minimum 2 -o r"

// Runs a test's commands on a machine where `r` has a minimum of 3 for Cell 2, 10 and 11.
fn with_register(scene: fn()) {
  files = [("held", held.bytes), ("p", "Cell\t2-20\t3\n".bytes)]
  scenarios.run(main.main, autostart: false, files: files, () => {
    expect run_command("{build} --promises p") == CommandResult {}
    scene()
  })
}

fn said(messages: [Str], exit_code: Int = 0) -> CommandResult {
  CommandResult { exit_code, stderr: messages.map(message => "lastcopies: {message}\n").join("") }
}

test "a build that forgets the promises says how many minimums it has lowered" with scenarios {
  with_register(() => {
    expect run_command(build) == said(["minimums lowered: 3, first \"Cell\" 2"])
    expect run_command("who r Cell 2").stdout == "3 copies, minimum 2\nBrown\nDuke\nYale\n"
    expect run_command(build) == CommandResult {}
  })
}
