// Runs commands that could harm a file, or answer from a damaged one.
import file_details
import system
import server/scenarios {
  CommandResult, check_all_or_nothing, check_concurrent, read_file, read_file_bytes, run_command,
  start_command, wait, write_file,
}
import ./commands { not_replaced, refused, sample, sample_holdings, with_register }
import ./main

test "the promises aren't read as holdings too, as they are by *.tsv" with scenarios {
  with_register(sample, () => {
    expect run_command("build held promised --minimum 2 --promises promised -o reg")
      == refused("promised: the promises can't be holdings too")
    expect run_command("who reg Cell 2").stdout == "4 copies, minimum 3\nBrown\nDuke\nRice\nYale\n"
  })
}

test "a second file of promises isn't read as holdings, with its minimum as a copy" with scenarios {
  with_register(sample, () => {
    write_file("a.tsv", "Cell\t1\tBrown,Duke,Yale\nCell\t2\tBrown,Duke\n")
    write_file("p1", "Cell\t1\t3\n")
    write_file("p2", "Cell\t2\t3\n")
    expect run_command("build a.tsv --minimum 2 --promises p1 p2 -o r")
      == refused("p2:1: the owner \"3\" is a number, and needs to be on a list of members")
    expect read_file_bytes("r") is none
  })
}

test "holdings aren't replaced by a register, as by -o *.tsv or from a pipe" with scenarios {
  with_register(sample, () => {
    write_file("more", "Cell\t1\tMIT\n")
    expect run_command("build --minimum 2 -o held more") == not_replaced("held")
    expect run_command("build - --minimum 2 -o held", input: sample_holdings)
      == not_replaced("held")

    // The promise is for a title that's only in the file that was taken for the output.
    write_file("promised", "Nature Physics\t1\t3\n")
    expect run_command("build --minimum 2 --promises promised -o held more") == not_replaced("held")
    expect read_file("held") == sample_holdings

    write_file("empty", "")
    expect run_command("build held more --minimum 2 -o empty") == CommandResult {}
    expect run_command("who empty Cell 1").stdout == "4 copies, minimum 2\nBrown\nDuke\nMIT\nYale\n"
  })
}

// What may be in a file already: the start of a register, and then anything.
type Kept = Int where 0 <= it <= 12
data Existing { kept: Kept, rest: List<u8>, is_readable: Bool }

test "a build replaces no file that's neither empty nor a sound register" (
  existing: Existing,
  is_by_link: Bool,
) with scenarios {
  with_register(sample, () => {
    sound = read_file_bytes("reg") else panic("no register")
    contents = concat([sound[..existing.kept], existing.rest])
    write_file("there", contents)
    file_details.make_symlink("there", "link")
    is_register = run_command("who there Cell 1") != refused("there: this isn't a register")

    out = if is_by_link { "link" } else { "there" }
    file_details.chmod("there", if existing.is_readable { 0o600 } else { 0o200 })
    built = run_command("build held --minimum 2 --promises promised -o {out}")
    file_details.chmod("there", 0o600)

    expected = if not existing.is_readable {
      refused("{out}: access is denied")
    } else if contents.is_empty() {
      CommandResult {}
    } else if is_register {
      refused("{out}: the register is damaged, so a build won't replace it")
    } else {
      not_replaced(out)
    }

    expect built == expected
    expect read_file_bytes("there") == if expected.exit_code == 0 { sound } else { contents }
  })
}

test "a file that appears at the output while the input is read isn't replaced" with scenarios {
  with_register(sample, () => {
    process = start_command("build - --minimum 2 -o copy")
    process.type_text(sample_holdings)
    wait(1s)
    write_file("copy", sample_holdings)
    process.close_input()
    expect process.wait_for_exit(1m) == 2
    expect read_file("copy") == sample_holdings
  })
}

type Stored = north | south | east | west
type Route = by_name | from_here | by_link

data Named { file: Stored, route: Route }

fn Named.path(self) -> Text {
  match @route {
    :by_name => @file.name
    :from_here => "./{@file.name}"
    :by_link => "{@file.name}-link"
  }
}

test "a build goes ahead just if no file is in two roles, however it's named" (
  first: Named,
  second: Named,
  promised: Named,
  excepted: Named?,
  out: Named?,
) with scenarios {
  held = [first.file, second.file]
  inputs = [first.file, second.file, promised.file, excepted?.file else promised.file]
  are_apart = not held.has(promised.file)
    and not (excepted is some(named) and (held.has(named.file) or named.file == promised.file))
    and not (out is some(named) and inputs.has(named.file))

  // With 2 as a member, this line makes sense as holdings, as a promise and as an exception.
  line = "Cell\t1\t2\n"

  // A file that isn't an input is empty, so that it can be the output.
  contents = Stored.all.map(file => if inputs.has(file) { line } else { "" })
  scenarios.run(main.main, autostart: false, () => {
    for file in Stored.all {
      write_file("./{file.name}", contents[Int(file)])
      file_details.make_symlink(system.any_path(file.name), "./{file.name}-link")
    }

    write_file("members", "2\n")
    options =
      "--minimum 1 --members members --promises {promised.path()} -o {out?.path() else "reg"}"
    exceptions: Text = if excepted is some(named) { "--exceptions {named.path()}" } else { "" }
    expect run_command("build {first.path()} {second.path()} {options} {exceptions}").exit_code
      == if are_apart { 0 } else { 2 }
    for file in Stored.all {
      expect (are_apart and out?.file == file) or read_file("./{file.name}") == contents[Int(file)]
    }
  })
}

test "if a file has several roles, the first clash that a build comes to is reported"
    with scenarios {
  overwritten = "the register would overwrite this input"
  with_register(sample, () => {
    write_file("e", "Cell\t1\t1\n")
    for (arguments, message) in [
      ("e --promises ./e --exceptions ././e -o e", "./e: {overwritten}"),
      ("e --promises promised --exceptions ./e -o e", "./e: {overwritten}"),
      ("e --promises ./e --exceptions ././e -o reg", "././e: the exceptions can't be promises too"),
      ("held --members gone --promises e -o e", "e: {overwritten}"),

      // Holdings are only compared once the inputs before them have been read.
      ("e --members gone --promises e -o reg", "gone: no such file or folder"),
      ("gone e --promises e -o reg", "gone: no such file or folder"),
      ("e held --exceptions ./e -o held", "e: the exceptions can't be holdings too"),
    ] {
      expect run_command("build {arguments} --minimum 1") == refused(message)
    }
  })
}

test "a damaged register is refused, and so is another kind of file" with scenarios {
  with_register(sample, () => {
    expect run_command("dump held") == refused("held: this isn't a register")
    write_file("reg", "LASTCOP\u{1}and then something else")
    expect run_command("dump reg") == refused("reg: the register is damaged")
  })
}

test "no command answers from a register that has one bit wrong" with scenarios {
  with_register(sample, () => {
    var file = read_file_bytes("reg") else panic("no register")
    file[file.size / 2] ^= 1
    write_file("reg", file)
    for command in [
      "who reg Cell 1", "gaps reg", "check reg -", "withdraw reg -", "withdrawals reg",
      "cancel reg -", "dump reg", "stats reg",
    ] {
      expect run_command(command, input: "Cell\t1\tYale\n")
        == refused("reg: the register is damaged")
    }
  })
}

test "whatever fails during a build, the register is the old one or the new one" with scenarios {
  with_register(sample, () => {
    write_file("more", "Mind\t1\tRice\n")
    check_all_or_nothing("build held more --minimum 1 -o reg", reads: ["dump reg"])
  })
}

table Concurrent | arguments: Str {
  build_one      | "build held one --minimum 1 -o reg"
  build_two      | "build held two --minimum 1 -o reg"
  dump           | "dump reg"
}

test "two commands at once act as if one ran after the other" (
  first: Concurrent,
  second: Concurrent,
) with scenarios {
  with_register(sample, () => {
    write_file("one", "Mind\t1\tRice\n")
    write_file("two", "Mind\t2\tYale\n")
    check_concurrent(first.arguments, second.arguments)
  })
}
