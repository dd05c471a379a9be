// Runs builds with --exceptions, and the commands that use the minimums that they give.
import server/scenarios { CommandResult, read_file, run_command, write_file }
import ./commands { Setup, expect_refusal, lowered, said, shortfall, with_register }

const held = """
  Cell\t1\tBrown,Duke,Yale
  Cell\t2\tBrown,Duke,Yale
  Cell\t3\tBrown,Duke,Yale
  Cell\t4\tBrown,Duke,Yale
  Cell\t5\tBrown,Duke,MIT,Yale
  Nature\t1\tBrown,Duke,MIT,Yale
  Newsletter\t7\tBrown,Duke

  """

const excepted = "Cell\t3\t2\nCell\t1-3\t1\nCell\t5-9\t4\nNewsletter\t*\t0\n"
const build = "build held --minimum 3 --promises p -o r"

// `r` is built with the exceptions in `e`.
const setup = Setup {
  files: [("held", held), ("p", "Nature\t*\t4\n"), ("e", excepted)],
  build: "{build} --exceptions e",
}

// Expects `check` and then `withdraw` to print these lines for the requests that they begin with.
fn expect_verdicts(verdicts: [Str]) {
  asked = verdicts.map(line => "{line.split('\t').list()[..3].join("\t")}\n").join("")
  stdout = verdicts.map(line => "{line}\n").join("")
  for command in ["check", "withdraw"] {
    expect run_command("{command} r -", input: asked)
      == CommandResult { exit_code: Int(stdout.contains("\trefused\t")), stdout }
  }
}

test "the commands use the exceptions, until a build isn't given them" with scenarios {
  with_register(setup, () => {
    expect run_command("who r Cell 2")
      == CommandResult { stdout: "3 copies, minimum 1\nBrown\nDuke\nYale\n" }
    expect_verdicts([
      "Cell\t1\tYale\tapproved",
      "Cell\t1\tDuke\tapproved",
      "Cell\t1\tBrown\trefused\tit's needed for the minimum of 1",
      "Cell\t3\tYale\tapproved",
      "Cell\t3\tDuke\trefused\tit's needed for the minimum of 2",
      "Cell\t4\tYale\trefused\tit's needed for the minimum of 3",
      "Cell\t5\tMIT\trefused\tit's needed for the minimum of 4",
      "Nature\t1\tMIT\trefused\tit's needed for the minimum of 4",
      "Newsletter\t7\tBrown\tapproved",
      "Newsletter\t7\tDuke\tapproved",
    ])

    write_file("misspelled", "Cell\t1\t1\nNewsleter\t*\t0\n")
    write_file("blank", "\n")
    expect_refusal("{build} --exceptions misspelled", [
      "misspelled:2: the holdings have no title \"Newsleter\"",
    ])
    expect_refusal("{build} --exceptions blank", ["blank: this input is empty"])
    expect run_command("{build} --exceptions e") == CommandResult {}
    expect run_command("who r Cell 1") == CommandResult { stdout: "1 copy, minimum 1\nBrown\n" }
    expect run_command("who r Newsletter 7") == CommandResult { stdout: "0 copies, minimum 0\n" }

    pending = [
      "Cell\t1\tDuke", "Cell\t1\tYale", "Cell\t3\tYale", "Newsletter\t7\tBrown",
      "Newsletter\t7\tDuke",
    ]

    expect run_command(build)
      == said([lowered(1, 5)] + pending.map(request => shortfall(3, request)))
    expect run_command("who r Cell 1")
      == CommandResult { stdout: "1 copy, minimum 3 (below the minimum)\nBrown\n" }
  })
}

test "a build's warnings give the exception's minimum" with scenarios {
  with_register(setup, () => {
    expect_verdicts(["Cell\t1\tYale\tapproved", "Cell\t2\tYale\tapproved"])
    write_file("e", "Cell\t1\t2\nCell\t2\t4\n")
    expect run_command("{build} --exceptions e")
      == said([lowered(1, 5), shortfall(4, "Cell\t2\tYale")])
  })
}

test "no exception lets a promised copy be withdrawn" with scenarios {
  with_register(setup, () => {
    write_file("p", "Nature\t*\t4\nCell\t1\t2\n")
    write_file("e", "Nature\t1\t0\nCell\t*\t1\n")
    expect run_command("{build} --exceptions e") == said([lowered(3, 3)])
    expect_verdicts([
      "Nature\t1\tMIT\trefused\tit's needed for the minimum of 4",
      "Cell\t1\tYale\tapproved",
      "Cell\t1\tDuke\trefused\tit's needed for the minimum of 2",
    ])
  })
}

test "a bad exception is reported with its line, unless a promise is bad too" with scenarios {
  with_register(setup, () => {
    write_file("e", "Cell\t1\t1\n\nCell\t3-1\t1\n")
    expect_refusal("{build} --exceptions e", ["e:3: the volumes 3-1 are backward"])
    expect_refusal("{build} --exceptions gone", ["gone: no such file or folder"])

    write_file("p", "Mind\t1\t4\n")
    expect_refusal("build held --minimum 3 --exceptions e --promises p -o r", [
      "p:1: the holdings have no title \"Mind\"",
    ])
  })
}

test "the exceptions can't be another of the build's files" with scenarios {
  with_register(setup, () => {
    for (arguments, message) in [
      ("e -o r", "e: the exceptions can't be holdings too"),
      ("--promises ./e -o r", "e: the exceptions can't be promises too"),
      ("-o ./e", "e: the register would overwrite this input"),
      ("--members e -o r", "e:1: the library's name has a control character"),
    ] {
      expect_refusal("build held {arguments} --minimum 3 --exceptions e", [message])
      expect read_file("e") == excepted
    }
  })
}
