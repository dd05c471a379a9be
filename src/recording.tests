// Runs the commands that record withdrawals, and those that have to heed them.
import file_details
import server/scenarios {
  CommandResult, check_all_or_nothing, check_concurrent, power_loss, read_file_bytes, run_command,
  set_disk_fault, start_command, wait, write_file,
}
import ./commands { Setup, expect_refusal, lowered, refused, said, shortfall, with_register }
import ./main

const held = "Cell\t1\tBrown,Duke,Yale\nCell\t2\tBrown,Duke,MIT,Yale\nCell\t10\tBrown,Duke,Yale\n"
const options = "--minimum 2 --promises p -o r"

// `r` is a register with no records.
const setup = Setup {
  files: [("held", held), ("p", "Cell\t2\t3\n")],
  build: "build held {options}",
}

// Runs a test's commands once Yale has withdrawn volume 1, MIT volume 2 and Duke volume 10.
fn with_records(scene: fn()) {
  verdicts = """
    Cell\t10\tDuke\tapproved
    Cell\t2\tMIT\tapproved
    Cell\t2\tYale\trefused\tit's needed for the minimum of 3
    Cell\t1\tYale\tapproved
    Cell\t1\tYale\trefused\tit was approved on an earlier line

    """

  with_register(setup, () => {
    asked = "Cell\t10\tDuke\nCell\t2\tMIT\nCell\t2\tYale\nCell\t1\tYale\nCell\t1\tYale\n"
    expect run_command("withdraw r -", input: asked)
      == CommandResult { exit_code: 1, stdout: verdicts }
    scene()
  })
}

test "a later run can't have a spare copy that was given away" with scenarios {
  asked = "Cell\t1\tDuke\nCell\t2\tMIT\nCell\t1\tMIT\nCell\t2\tBrown\n"
  verdicts = """
    Cell\t1\tDuke\trefused\tit's needed for the minimum of 2
    Cell\t2\tMIT\trefused\tit's already withdrawn
    Cell\t1\tMIT\trefused\tthe library doesn't hold it
    Cell\t2\tBrown\trefused\tit's needed for the minimum of 3

    """

  with_records(() => {
    before = read_file_bytes("r")
    for command in ["check", "withdraw"] {
      expect run_command("{command} r -", input: asked)
        == CommandResult { exit_code: 1, stdout: verdicts }
      expect run_command("{command} r -") == CommandResult {}
    }

    expect read_file_bytes("r") == before
  })
}

test "a recorded copy isn't held, and its library stays known" with scenarios {
  with_records(() => {
    expect run_command("who r Cell 2").stdout == "3 copies, minimum 3\nBrown\nDuke\nYale\n"
    expect run_command("dump r").stdout
      == "Cell\t1\tBrown,Duke\nCell\t2\tBrown,Duke,Yale\nCell\t10\tBrown,Yale\n"
    expect run_command("gaps r --library Duke") == CommandResult {}
    expect run_command("gaps r --library MIT") == CommandResult {}
    expect run_command("stats r").stdout.ends_with("depth limit\t8\n")
  })
}

const all_records = "Cell\t1\tYale\nCell\t2\tMIT\nCell\t10\tDuke\n"

test "withdrawals lists the records in order, or one library's" with scenarios {
  with_records(() => {
    expect run_command("withdrawals r") == CommandResult { stdout: all_records }
    expect run_command("withdrawals r --pending") == CommandResult { stdout: all_records }
    expect run_command("withdrawals r --pending --library ' MIT '")
      == CommandResult { stdout: "Cell\t2\tMIT\n" }
    expect run_command("withdrawals r --library Brown") == CommandResult {}
    expect run_command("withdrawals r --library Rice")
      == said(["the register has no library \"Rice\""], exit_code: 1)
  })
}

test "a record is done while its copy isn't listed, and pending again if it is" with scenarios {
  with_records(() => {
    write_file("later", "Cell\t2\tBrown,Duke,MIT,Yale\nCell\t10\tBrown,Yale\n")
    expect run_command("build later {options}") == CommandResult {}
    expect run_command("withdrawals r").stdout == all_records
    expect run_command("withdrawals r --pending").stdout == "Cell\t2\tMIT\n"
    expect run_command("check r -", input: "Cell\t1\tYale\n").stdout
      == "Cell\t1\tYale\trefused\tit's already withdrawn\n"

    expect run_command("build held {options}") == CommandResult {}
    expect run_command("withdrawals r --pending").stdout == all_records
    expect run_command("who r Cell 1").stdout == "2 copies, minimum 2\nBrown\nDuke\n"
  })
}

test "a build won't replace a damaged register, and one to an empty file has no records"
    with scenarios {
  with_records(() => {
    file = read_file_bytes("r") else panic("no register")
    var flipped = copy file
    flipped[file.size / 2] ^= 1
    other = "LASTCOP\u{2}and then something else".bytes
    for damaged in [flipped[..], file[..file.size - 1], file[..8], other] {
      write_file("r", damaged)
      expect_refusal("build held {options}", [
        "r: the register is damaged, so a build won't replace it",
      ])
    }

    write_file("r", "")
    expect run_command("build held {options}") == CommandResult {}
    expect run_command("withdrawals r") == CommandResult {}
  })
}

test "whatever fails during a build, the records are kept" with scenarios {
  with_records(() => {
    write_file("more", "Mind\t1\tRice\n")
    check_all_or_nothing("build held more {options}", reads: ["dump r", "withdrawals r"])
  })
}

test "nothing is approved if a line can't be read, or the register can't be changed"
    with scenarios {
  line = "Cell\t1\tYale\n"
  with_register(setup, () => {
    expect_refusal(
      "withdraw r -",
      ["standard input:2: a request is for one library"],
      "{line}Cell\t2\tDuke,Yale\n",
    )
    expect_refusal("withdraw gone -", ["gone: no such file or folder"], line)
    expect read_file_bytes("gone") is none
    expect_refusal("withdraw held -", ["held: this isn't a register"], line)
    file_details.chmod("r", 0o400)
    expect_refusal("withdraw r -", ["r: access is denied"], line)
    file_details.chmod("r", 0o600)
    write_file("r", "LASTCOP\u{2}and then something else")
    expect_refusal("withdraw r -", ["r: the register is damaged"], line)
  })
}

test "a run that's waiting for its requests holds nobody up" with scenarios {
  with_register(setup, () => {
    slow = start_command("withdraw r -")
    slow.type_text("Cell\t1\tYale\n")
    wait(1s)
    expect run_command("withdraw r -", input: "Cell\t1\tDuke\n").exit_code == 0
    slow.close_input()
    expect slow.wait_for_exit(1m) == 1
    expect run_command("who r Cell 1").stdout == "2 copies, minimum 2\nBrown\nYale\n"
  })
}

test "whatever fails, all of a run's approvals are recorded or none is" with scenarios {
  with_register(setup, () => {
    check_all_or_nothing("withdraw r -", input: "Cell\t1\tYale\nCell\t2\tMIT\n", reads: ["dump r"])
  })
}

test "two runs at once can't both have the one spare copy" with scenarios {
  with_register(setup, () => {
    file_details.make_symlink("r", "link")
    write_file("one", "Cell\t1\tYale\nCell\t2\tMIT\n")
    write_file("two", "Cell\t1\tDuke\nCell\t10\tDuke\n")
    check_concurrent("withdraw r one", "withdraw {each("r", "link")} two")
  })
}

test "a cancelled copy counts again, and cancelling them all leaves what was built" with scenarios {
  with_records(() => {
    expect run_command("cancel r -", input: "Cell\t1\tYale\n")
      == CommandResult { stdout: "Cell\t1\tYale\tcancelled\n" }
    expect run_command("withdrawals r").stdout == "Cell\t2\tMIT\nCell\t10\tDuke\n"
    expect run_command("check r -", input: "Cell\t1\tDuke\n").exit_code == 0
    expect run_command("cancel r -", input: all_records) == CommandResult {
      exit_code: 1,
      stdout: "Cell\t1\tYale\trefused\tit isn't recorded\nCell\t2\tMIT\tcancelled\nCell\t10\tDuke\tcancelled\n",
    }

    expect run_command("build held --minimum 2 --promises p -o new") == CommandResult {}
    expect read_file_bytes("r") == read_file_bytes("new")
  })
}

test "nothing is cancelled if a line can't be read, or the register can't be changed"
    with scenarios {
  with_records(() => {
    expect_refusal(
      "cancel r -",
      ["standard input:4: the title is empty"],
      "{all_records}\t1\tYale\n",
    )
    file_details.chmod("r", 0o400)
    expect_refusal("cancel r -", ["r: access is denied"], all_records)
  })
}

test "whatever fails, all of a run's records are cancelled or none is" with scenarios {
  with_records(() => check_all_or_nothing("cancel r -", input: all_records, reads: [
    "withdrawals r",
  ]))
}

fn lost(what: Str, name: Str) -> Text {
  "the holdings have no {what} \"{name}\", so correct the name or cancel its pending withdrawals"
}

test "a build is refused if it respells a name in a pending record" with scenarios {
  with_records(() => {
    write_file("respelled", held.replace("MIT", "M.I.T."))
    expect_refusal("build respelled {options}", [lost("library", "MIT")])

    write_file("other", "The Cell\t1\tBrown,Yale\n")
    expect_refusal("build other --minimum 2 -o r", [
      lost("title", "Cell"),
      lost("library", "Duke"),
      lost("library", "MIT"),
    ])

    expect run_command("cancel r -", input: "Cell\t2\tMIT\n").exit_code == 0
    expect run_command("build respelled {options}") == CommandResult {}
  })
}

test "a member may lose its last copy, and a done record needs neither of its names"
    with scenarios {
  with_records(() => {
    write_file("later", run_command("dump r").stdout)
    write_file("members", "Brown\nDuke\nYale\n")
    expect_refusal("build later --members members {options}", [lost("library", "MIT")])
    write_file("members", "Brown\nDuke\nMIT\nYale\n")
    expect run_command("build later --members members {options}") == CommandResult {}

    write_file("other", "Mind\t1\tRice\n")
    expect run_command("build other --minimum 1 -o r") == CommandResult {}
    expect run_command("withdrawals r").stdout == all_records
    expect run_command("withdrawals r --library MIT") == CommandResult { stdout: "Cell\t2\tMIT\n" }
    expect run_command("withdrawals r --library MIT --pending") == CommandResult {}
    expect run_command("dump r").stdout == "Mind\t1\tRice\n"
  })
}

test "a build names a pending record whose volume has lost another copy" with scenarios {
  with_records(() => {
    write_file("later", "Cell\t1\tBrown,Duke\nCell\t2\tBrown,Duke,MIT,Yale\nCell\t10\tDuke,Yale\n")
    expect run_command("build later {options}") == said([shortfall(2, "Cell\t10\tDuke")])
    expect run_command("withdrawals r --pending").stdout == "Cell\t2\tMIT\nCell\t10\tDuke\n"

    asked = "Cell\t10\tDuke\nCell\t1\tYale\nCell\t1\tYale\nCell\t2\tBrown\n"
    answers = """
      Cell\t10\tDuke\tcancelled
      Cell\t1\tYale\tcancelled
      Cell\t1\tYale\trefused\tit isn't recorded
      Cell\t2\tBrown\trefused\tit isn't recorded

      """

    expect run_command("cancel r -", input: asked)
      == CommandResult { exit_code: 1, stdout: answers }
    expect run_command("dump r").stdout
      == "Cell\t1\tBrown,Duke\nCell\t2\tBrown,Duke,Yale\nCell\t10\tDuke,Yale\n"
  })
}

test "a raised minimum names each pending record of its volumes, and no done one" with scenarios {
  with_records(() => {
    expect run_command("build held --minimum 1 -o r") == said([lowered(3, 1)])
    expect run_command("withdraw r -", input: "Cell\t2\tYale\nCell\t2\tBrown\n").exit_code == 0
    write_file("later", held.replace("MIT,Yale", "MIT"))
    expect run_command("build later {options}")
      == said([shortfall(3, "Cell\t2\tBrown"), shortfall(3, "Cell\t2\tMIT")])
  })
}

table Concurrent | arguments: Str {
  withdraw       | "withdraw r asked"
  cancel         | "cancel r asked"
  build          | "build later --minimum 2 -o r"
  respell        | "build respelled --minimum 2 -o r"
  dump           | "dump r"
}

test "a build, a withdrawal and a cancellation at once act as if they took turns" with scenarios {
  set_time_limit(120s)
  (first, second) = (each(Concurrent.all), each(Concurrent.all))
  with_records(() => {
    write_file("asked", "Cell\t1\tYale\nCell\t1\tDuke\nCell\t2\tMIT\nCell\t2\tBrown\n")
    write_file("later", "{held}Cell\t1\tRice\n")
    write_file("respelled", held.replace("MIT", "M.I.T."))
    check_concurrent(first.arguments, second.arguments)
  })
}

test "a full disk leaves the register as it was, with no verdict printed" with scenarios {
  with_records(() => {
    set_disk_fault(:full)
    expect run_command("check r -", input: "Cell\t1\tYale\n").exit_code == 1
    expect_refusal("cancel r -", ["r: the disk is full"], all_records)
    set_disk_fault(:ok)
    expect run_command("cancel r -", input: all_records).exit_code == 0
    set_disk_fault(:full)
    expect_refusal("withdraw r -", ["r: the disk is full"], all_records)
  })
}

test "through crashes and races, each printed approval is saved and each minimum kept"
    with scenarios {
  with_register(setup, () => {
    libraries = ["Brown", "Duke", "Yale"]
    for name in libraries { write_file(name, "Cell\t1\t{name}\nCell\t2\t{name}\n") }

    var printed = ""
    simulate(() => {
      runs = libraries.map(name => start_command("withdraw r {name}"))
      rebuild = start_command("build held {options}")
      for process in runs + [rebuild] { _ = process.wait_for_exit(10m) }
      printed = runs.map(process => process.stdout()).join("")
    })

    power_loss()
    recorded = run_command("withdrawals r")
    expect recorded.exit_code == 0
    for line in printed.lines() {
      if line.strip_suffix("\tapproved") is some(request) {
        expect recorded.stdout.lines().has(request)
      }
    }

    // Each volume had one copy to spare.
    for volume in 1..=2 { expect recorded.stdout.count("Cell\t{volume}\t") <= 1 }
  })
}

test "a run says so if the disk fails once its records are in place" with scenarios {
  (good_syncs, ending) = each((0, ""), (1, ", and the register may have changed"))
  with_register(setup, () => {
    set_disk_fault(:error_after(good_syncs))
    expect run_command("withdraw r -", input: all_records)
      == refused("r: the system reported an error{ending}")

    set_disk_fault(:ok)
    expect run_command("withdrawals r").stdout == if good_syncs == 0 { "" } else { all_records }
  })
}

test "a register of whole sets, with a huge gap, gives one library's gaps and records"
    with scenarios {
  verdicts = """
    Cell\t3\tYale\tapproved
    Cell\t2\tYale\tapproved
    Cell\t1\tBrown\tapproved
    Cell\t4\tYale\trefused\tthe register has no such volume
    Cell\t7\tYale\trefused\tthe library doesn't hold it

    """

  scenarios.run(main.main, autostart: false, () => {
    write_file(
      "held",
      """
        Cell\t1\tBrown,Duke,Yale
        Cell\t2\tYale,Duke
        Cell\t3\tBrown,Duke,Yale
        Cell\t6\tYale
        Cell\t7\t
        Mind\t4294967295\tDuke
        Mind\t0\tDuke,Brown

        """,
    )
    expect run_command("build held --minimum 1 --depth 0 -o r") == CommandResult {}
    expect_refusal(
      "withdraw r -",
      ["standard input:2: a request is for one library"],
      "Cell\t1\tBrown\nCell\t2\tDuke,Yale\n",
    )

    asked = "Cell\t3\tYale\nCell\t2\tYale\nCell\t1\tBrown\nCell\t4\tYale\nCell\t7\tYale\n"
    expect run_command("withdraw r -", input: asked)
      == CommandResult { exit_code: 1, stdout: verdicts }
    expect run_command("gaps r") == CommandResult { stdout: "Cell\t4-5,7\nMind\t1-4294967294\n" }
    expect run_command("gaps r --title Cell --library Yale")
      == CommandResult { stdout: "Cell\t2-5\n" }
    expect run_command("withdrawals r --library Yale")
      == CommandResult { stdout: "Cell\t2\tYale\nCell\t3\tYale\n" }

    counts = "libraries\t3\ntitles\t2\nvolumes\t7\nowner sets\t6\n"
    expect run_command("stats r")
      == CommandResult { stdout: counts + "stored changes\t9\ndepth\t0\ndepth limit\t0\n" }
  })
}
