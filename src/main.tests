// Runs the commands that answer questions about a register, and tries the command line.
import server/scenarios { CommandResult, run_command, start_command, write_file }
import ./commands { lowered, refused, said, sample, sample_holdings, with_register }

test "the holdings read back" with scenarios {
  with_register(sample, () => {
    expect run_command("dump reg") == CommandResult { stdout: sample_holdings }
  })
}

test "who lists a volume's owners" with scenarios {
  with_register(sample, () => {
    expect run_command("who reg Cell 2")
      == CommandResult { stdout: "4 copies, minimum 3\nBrown\nDuke\nRice\nYale\n" }
    expect run_command("who reg Cell 6").stdout == "2 copies, minimum 2\nDuke\nYale\n"
    expect run_command("who reg Cell 3").stdout == "1 copy, minimum 2 (below the minimum)\nDuke\n"
    expect run_command("who reg Cell 7").stdout == "0 copies, minimum 2 (below the minimum)\n"
    expect run_command("who reg Cell 4") == said(["\"Cell\" has no volume 4"], exit_code: 1)
    expect run_command("who reg Mind 1")
      == said(["the register has no title \"Mind\""], exit_code: 1)
  })
}

test "gaps lists the broken runs" with scenarios {
  with_register(sample, () => {
    expect run_command("gaps reg") == CommandResult { stdout: "Cell\t4-5,7\n" }
    expect run_command("gaps reg --title Cell --library Yale").stdout == "Cell\t3-5\n"
    expect run_command("gaps reg --library Brown") == CommandResult {}
    expect run_command("gaps reg --title 'Nature Physics'") == CommandResult {}
    expect run_command("gaps reg --title Mind")
      == said(["the register has no title \"Mind\""], exit_code: 1)
    expect run_command("gaps reg --library MIT")
      == said(["the register has no library \"MIT\""], exit_code: 1)
  })
}

test "the spaces around a name on the command line are dropped, as in a file" with scenarios {
  with_register(sample, () => {
    expect run_command("who reg ' Cell ' 6").stdout == "2 copies, minimum 2\nDuke\nYale\n"
    expect run_command("gaps reg --title 'Cell ' --library ' Yale'").stdout == "Cell\t3-5\n"
  })
}

test "check decides requests in order, and says why it refuses one" with scenarios {
  requests = """
    Cell\t1\tYale
    Nature Physics\t1\tYale
    Cell\t01\t Yale
    Cell\t1\tDuke
    Cell\t2\tRice
    Cell\t2\tDuke
    Cell\t3\tDuke
    Cell\t6\tRice
    Cell\t6\tMIT
    Cell\t4\tDuke
    Mind\t1\tDuke
    """

  verdicts = """
    Cell\t1\tYale\tapproved
    Nature Physics\t1\tYale\tapproved
    Cell\t1\tYale\trefused\tit was approved on an earlier line
    Cell\t1\tDuke\trefused\tit's needed for the minimum of 2
    Cell\t2\tRice\tapproved
    Cell\t2\tDuke\trefused\tit's needed for the minimum of 3
    Cell\t3\tDuke\trefused\tit's needed for the minimum of 2
    Cell\t6\tRice\trefused\tthe library doesn't hold it
    Cell\t6\tMIT\trefused\tthe register has no such library
    Cell\t4\tDuke\trefused\tthe register has no such volume
    Mind\t1\tDuke\trefused\tthe register has no such volume

    """

  with_register(sample, () => {
    expect run_command("check reg -", input: requests)
      == CommandResult { exit_code: 1, stdout: verdicts }
    write_file("asked", "Cell\t1\tDuke\n")
    expect run_command("check reg asked") == CommandResult { stdout: "Cell\t1\tDuke\tapproved\n" }
    expect run_command("check reg -") == CommandResult {}
  })
}

test "check approves nothing if a line can't be read" with scenarios {
  with_register(sample, () => {
    expect run_command("check reg -", input: "Cell\t1\tDuke\nCell\t2\tDuke,Yale\n")
      == refused("standard input:2: a request is for one library")
  })
}

test "a reader that goes away ends the tool with 141" with scenarios {
  with_register(sample, () => {
    process = start_command("dump reg")
    process.close_output()
    expect process.wait_for_exit(1m) == 141
  })
}

test "stats shows what the tree saves" with scenarios {
  with_register(sample, () => {
    // Four of the five sets are each one library more than another, and the fifth is empty.
    counts = "libraries\t4\ntitles\t2\nvolumes\t6\nowner sets\t5\n"
    expect run_command("stats reg")
      == CommandResult { stdout: counts + "stored changes\t4\ndepth\t3\ndepth limit\t8\n" }
    expect run_command("build held --minimum 2 --depth 0 -o reg") == said([lowered(1, 2)])
    expect run_command("stats reg").stdout
      == counts + "stored changes\t10\ndepth\t0\ndepth limit\t0\n"
  })
}

test "an option that's given twice is refused, since one value would be ignored" with scenarios {
  with_register(sample, () => {
    write_file("later", "Nature Physics\t*\t3\n")
    for (command, option) in [
      ("build held --minimum 2 --promises promised --promises later -o reg", "--promises"),
      ("build held --minimum 2 --exceptions promised --exceptions later -o reg", "--exceptions"),
      ("build held --minimum 2 --members one --members two -o reg", "--members"),
      ("build held --minimum 3 --minimum 1 -o reg", "--minimum"),
      ("gaps reg --title Cell --title 'Nature Physics'", "--title"),
      ("gaps reg --library Yale --library Brown", "--library"),
    ] {
      expect run_command(command) == refused("{option} was given twice (see --help)")
    }

    expect run_command("who reg Cell 2").stdout.starts_with("4 copies, minimum 3\n")
  })
}
