// These tests run the real main on a simulated machine.
import codec
import file_details
import system
import server/scenarios {
  CommandResult, check_all_or_nothing, check_concurrent, read_file, read_file_bytes, run_command,
  start_command, wait, write_file,
}
import ./commands { Setup, lowered, refused, said, with_register }

const sample_holdings = """
  Cell\t1\tBrown,Duke,Yale
  Cell\t2\tBrown,Duke,Rice,Yale
  Cell\t3\tDuke
  Cell\t6\tDuke,Yale
  Cell\t7\t
  Nature Physics\t1\tBrown,Duke,Yale

  """

// `reg` is a register of the sample holdings.
const sample = Setup {
  files: [("held", sample_holdings), ("promised", "Cell\t2\t3\n")],
  build: "build held --minimum 2 --promises promised -o reg",
}

test "the holdings read back" with scenarios {
  with_register(sample, () => {
    expect run_command("dump reg") == CommandResult { stdout: sample_holdings }
  })
}

test "who lists a volume's owners" with scenarios {
  with_register(sample, () => {
    expect run_command("who reg Cell 2")
      == CommandResult { stdout: "4 copies, minimum 3\nBrown\nDuke\nRice\nYale\n" }
    expect run_command("who reg Cell 6").stdout == "2 copies, minimum 2\nDuke\nYale\n"
    expect run_command("who reg Cell 3").stdout == "1 copy, minimum 2 (below the minimum)\nDuke\n"
    expect run_command("who reg Cell 7").stdout == "0 copies, minimum 2 (below the minimum)\n"
    expect run_command("who reg Cell 4") == said(["\"Cell\" has no volume 4"], exit_code: 1)
    expect run_command("who reg Mind 1")
      == said(["the register has no title \"Mind\""], exit_code: 1)
  })
}

test "gaps lists the broken runs" with scenarios {
  with_register(sample, () => {
    expect run_command("gaps reg") == CommandResult { stdout: "Cell\t4-5,7\n" }
    expect run_command("gaps reg --title Cell --library Yale").stdout == "Cell\t3-5\n"
    expect run_command("gaps reg --library Brown") == CommandResult {}
    expect run_command("gaps reg --title 'Nature Physics'") == CommandResult {}
    expect run_command("gaps reg --title Mind")
      == said(["the register has no title \"Mind\""], exit_code: 1)
    expect run_command("gaps reg --library MIT")
      == said(["the register has no library \"MIT\""], exit_code: 1)
  })
}

test "the spaces around a name on the command line are dropped, as in a file" with scenarios {
  with_register(sample, () => {
    expect run_command("who reg ' Cell ' 6").stdout == "2 copies, minimum 2\nDuke\nYale\n"
    expect run_command("gaps reg --title 'Cell ' --library ' Yale'").stdout == "Cell\t3-5\n"
  })
}

test "check decides requests in order, and says why it refuses one" with scenarios {
  requests = """
    Cell\t1\tYale
    Nature Physics\t1\tYale
    Cell\t01\t Yale
    Cell\t1\tDuke
    Cell\t2\tRice
    Cell\t2\tDuke
    Cell\t3\tDuke
    Cell\t6\tRice
    Cell\t6\tMIT
    Cell\t4\tDuke
    Mind\t1\tDuke
    """

  verdicts = """
    Cell\t1\tYale\tapproved
    Nature Physics\t1\tYale\tapproved
    Cell\t1\tYale\trefused\tit was approved on an earlier line
    Cell\t1\tDuke\trefused\tit's needed for the minimum of 2
    Cell\t2\tRice\tapproved
    Cell\t2\tDuke\trefused\tit's needed for the minimum of 3
    Cell\t3\tDuke\trefused\tit's needed for the minimum of 2
    Cell\t6\tRice\trefused\tthe library doesn't hold it
    Cell\t6\tMIT\trefused\tthe register has no such library
    Cell\t4\tDuke\trefused\tthe register has no such volume
    Mind\t1\tDuke\trefused\tthe register has no such volume

    """

  with_register(sample, () => {
    expect run_command("check reg -", input: requests)
      == CommandResult { exit_code: 1, stdout: verdicts }
    write_file("asked", "Cell\t1\tDuke\n")
    expect run_command("check reg asked") == CommandResult { stdout: "Cell\t1\tDuke\tapproved\n" }
    expect run_command("check reg -") == CommandResult {}
  })
}

test "check approves nothing if a line can't be read" with scenarios {
  with_register(sample, () => {
    expect run_command("check reg -", input: "Cell\t1\tDuke\nCell\t2\tDuke,Yale\n")
      == refused("standard input:2: a request is for one library")
  })
}

test "a reader that goes away ends the tool with 141" with scenarios {
  with_register(sample, () => {
    process = start_command("dump reg")
    process.close_output()
    expect process.wait_for_exit(1m) == 141
  })
}

test "stats shows what the tree saves" with scenarios {
  with_register(sample, () => {
    // Four of the five sets are each one library more than another, and the fifth is empty.
    counts = "libraries\t4\ntitles\t2\nvolumes\t6\nowner sets\t5\n"
    expect run_command("stats reg")
      == CommandResult { stdout: counts + "stored changes\t4\ndepth\t3\ndepth limit\t8\n" }
    expect run_command("build held --minimum 2 --depth 0 -o reg") == said([lowered(1, 2)])
    expect run_command("stats reg").stdout
      == counts + "stored changes\t10\ndepth\t0\ndepth limit\t0\n"
  })
}

test "files from several libraries add up, whatever their line endings" with scenarios {
  with_register(sample, () => {
    write_file("yale", "\u{feff}Cell\t1\tYale\r\n\r\nCell\t2\tYale")
    expect run_command("build yale - --minimum 1 -o reg", input: "Cell\t2\tDuke\n")
      == said([lowered(2, 1)])
    expect run_command("dump reg").stdout == "Cell\t1\tYale\nCell\t2\tDuke,Yale\n"
  })
}

test "a byte-order mark where two files were joined isn't part of a title" with scenarios {
  with_register(sample, () => {
    write_file("joined", "\u{feff}Cell\t1\tYale\n\u{feff}\r\n\u{feff}Cell\t1\tDuke,Rice\n")
    write_file("promised", "Cell\t9\t1\n\u{feff}Cell\t*\t2\n")
    expect run_command("build joined --minimum 0 --promises promised -o reg")
      == said(["promised:1: covers no listed volume"])
    expect run_command("dump reg").stdout == "Cell\t1\tDuke,Rice,Yale\n"
    expect run_command("check reg -", input: "\n\u{feff}Cell\t1\tDuke\nCell\t1\tYale\n").stdout
      == "Cell\t1\tDuke\tapproved\nCell\t1\tYale\trefused\tit's needed for the minimum of 2\n"
  })
}

test "a failed export doesn't empty the register" with scenarios {
  with_register(sample, () => {
    expect run_command("build - --minimum 2 -o reg")
      == refused("standard input: this input is empty")
    expect run_command("build - held --minimum 1 -o reg", input: "\n \r\n")
      == refused("standard input: this input is empty")
    expect run_command("who reg Cell 2").stdout == "4 copies, minimum 3\nBrown\nDuke\nRice\nYale\n"
  })
}

table Blank | text: Str {
  feed      | "\n"
  windows   | "\r\n"
  spaces    | "  \n"
  tabs      | "\t\t\n"
  marked    | "\u{feff}\n"
}

// Each input of a build, in the order that they're read, and a line that it could have.
table Input | shown: Str       | line: Str {
  members   | "members"        | "Yale\nDuke"
  first     | "first"          | "Cell\t1\tYale"
  piped     | "standard input" | "Cell\t1\tDuke"
  second    | "second"         | "Cell\t2\t"
  promised  | "promised"       | "Cell\t1\t2"
  excepted  | "excepted"       | "Cell\t2\t0"
}

test "a build goes ahead just if every input has a line that isn't blank" (
  blanks: List<Blank>,
  failed: Set<Input>,
  has_last_space: Bool,
) with scenarios {
  texts = Input.all.map(input => {
    last_line = if failed.has(input) { "" } else { input.line }
    "{blanks.map(blank => blank.text).join("")}{last_line}{if has_last_space { " " } else { "" }}"
  })

  with_register(sample, () => {
    for input in Input.all {
      if input is not :piped { write_file(input.name, texts[Int(input)]) }
    }

    before = read_file_bytes("reg")
    options = "--promises promised --exceptions excepted --members members --minimum 1"
    built = run_command("build first - second {options} -o reg", input: texts[Int(Input.piped)])

    if Input.all.first_where(input => failed.has(input)) is some(empty) {
      expect built == refused("{empty.shown}: this input is empty")
      expect read_file_bytes("reg") == before
    } else {
      expect built == said([lowered(1, 2)])
      expect run_command("dump reg").stdout == "Cell\t1\tDuke,Yale\nCell\t2\t\n"
    }
  })
}

test "a build that's refused says why, and changes nothing" with scenarios {
  with_register(sample, () => {
    expect run_command("build held - --minimum 1 -o reg", input: "\nCell\t1\tyale\n") == refused(
      "standard input:2: \"yale\" and \"Yale\" look like one library, so spell them alike"
    )
    expect run_command("build - --minimum 1 --promises promised -o reg", input: "Mind\t1\tRice\n")
      == refused("promised:1: the holdings have no title \"Cell\"")
    expect run_command("build gone --minimum 1 -o reg") == refused("gone: no such file or folder")
    expect run_command("build held --minimum 1 -o ./held")
      == refused("held: the register would overwrite this input")
    expect run_command("build held --minimum 1 --promises promised -o promised")
      == refused("promised: the register would overwrite this input")
    expect run_command("build held -o reg").exit_code == 2
    expect run_command("build held --minimum 1 --depth -1 -o reg").exit_code == 2
    expect run_command("dump reg").stdout == sample_holdings
    expect read_file("held") == sample_holdings
  })
}

test "an option that's given twice is refused, since one value would be ignored" with scenarios {
  with_register(sample, () => {
    write_file("later", "Nature Physics\t*\t3\n")
    for (command, option) in [
      ("build held --minimum 2 --promises promised --promises later -o reg", "--promises"),
      ("build held --minimum 2 --exceptions promised --exceptions later -o reg", "--exceptions"),
      ("build held --minimum 2 --members one --members two -o reg", "--members"),
      ("build held --minimum 3 --minimum 1 -o reg", "--minimum"),
      ("gaps reg --title Cell --title 'Nature Physics'", "--title"),
      ("gaps reg --library Yale --library Brown", "--library"),
    ] {
      expect run_command(command) == refused("{option} was given twice (see --help)")
    }

    expect run_command("who reg Cell 2").stdout.starts_with("4 copies, minimum 3\n")
  })
}

test "the promises aren't read as holdings too, as they are by *.tsv" with scenarios {
  with_register(sample, () => {
    expect run_command("build held promised --minimum 2 --promises promised -o reg")
      == refused("promised: the promises can't be holdings too")
    expect run_command("who reg Cell 2").stdout == "4 copies, minimum 3\nBrown\nDuke\nRice\nYale\n"
  })
}

test "a second file of promises isn't read as holdings, with its minimum as a copy" with scenarios {
  with_register(sample, () => {
    write_file("a.tsv", "Cell\t1\tBrown,Duke,Yale\nCell\t2\tBrown,Duke\n")
    write_file("p1", "Cell\t1\t3\n")
    write_file("p2", "Cell\t2\t3\n")
    expect run_command("build a.tsv --minimum 2 --promises p1 p2 -o r")
      == refused("p2:1: the owner \"3\" is a number, and needs to be on a list of members")
    expect read_file_bytes("r") is none
  })
}

fn not_replaced(name: Str) -> CommandResult {
  refused("{name}: this isn't a register, so a build won't replace it")
}

test "holdings aren't replaced by a register, as by -o *.tsv or from a pipe" with scenarios {
  with_register(sample, () => {
    write_file("more", "Cell\t1\tMIT\n")
    expect run_command("build --minimum 2 -o held more") == not_replaced("held")
    expect run_command("build - --minimum 2 -o held", input: sample_holdings)
      == not_replaced("held")

    // The promise is for a title that's only in the file that was taken for the output.
    write_file("promised", "Nature Physics\t1\t3\n")
    expect run_command("build --minimum 2 --promises promised -o held more") == not_replaced("held")
    expect read_file("held") == sample_holdings

    write_file("empty", "")
    expect run_command("build held more --minimum 2 -o empty") == CommandResult {}
    expect run_command("who empty Cell 1").stdout == "4 copies, minimum 2\nBrown\nDuke\nMIT\nYale\n"
  })
}

// What may be in a file already: the start of a register, and then anything.
type Kept = Int where 0 <= it <= 12
data Existing { kept: Kept, rest: List<u8>, is_readable: Bool }

test "a build replaces no file that's neither empty nor a sound register" (
  existing: Existing,
  is_by_link: Bool,
) with scenarios {
  with_register(sample, () => {
    sound = read_file_bytes("reg") else panic("no register")
    contents = concat([sound[..existing.kept], existing.rest])
    write_file("there", contents)
    file_details.make_symlink("there", "link")
    is_register = run_command("who there Cell 1") != refused("there: this isn't a register")

    out = if is_by_link { "link" } else { "there" }
    file_details.chmod("there", if existing.is_readable { 0o600 } else { 0o200 })
    built = run_command("build held --minimum 2 --promises promised -o {out}")
    file_details.chmod("there", 0o600)

    expected = if not existing.is_readable {
      refused("{out}: access is denied")
    } else if contents.is_empty() {
      CommandResult {}
    } else if is_register {
      refused("{out}: the register is damaged, so a build won't replace it")
    } else {
      not_replaced(out)
    }

    expect built == expected
    expect read_file_bytes("there") == if expected.exit_code == 0 { sound } else { contents }
  })
}

test "a file that appears at the output while the input is read isn't replaced" with scenarios {
  with_register(sample, () => {
    process = start_command("build - --minimum 2 -o copy")
    process.type_text(sample_holdings)
    wait(1s)
    write_file("copy", sample_holdings)
    process.close_input()
    expect process.wait_for_exit(1m) == 2
    expect read_file("copy") == sample_holdings
  })
}

type Stored = north | south | east | west
type Route = by_name | from_here | by_link

data Named { file: Stored, route: Route }

fn Named.path(self) -> Text {
  match @route {
    :by_name => @file.name
    :from_here => "./{@file.name}"
    :by_link => "{@file.name}-link"
  }
}

test "a build goes ahead just if no file is in two roles, however it's named" (
  first: Named,
  second: Named,
  promised: Named,
  excepted: Named?,
  out: Named?,
) with scenarios {
  held = [first.file, second.file]
  inputs = [first.file, second.file, promised.file, excepted?.file else promised.file]
  are_apart = not held.has(promised.file)
    and not (excepted is some(named) and (held.has(named.file) or named.file == promised.file))
    and not (out is some(named) and inputs.has(named.file))

  // With 2 as a member, this line makes sense as holdings, as a promise and as an exception.
  line = "Cell\t1\t2\n"

  // A file that isn't an input is empty, so that it can be the output.
  contents = Stored.all.map(file => if inputs.has(file) { line } else { "" })
  scenarios.run(main, autostart: false, () => {
    for file in Stored.all {
      write_file("./{file.name}", contents[Int(file)])
      file_details.make_symlink(system.any_path(file.name), "./{file.name}-link")
    }

    write_file("members", "2\n")
    options =
      "--minimum 1 --members members --promises {promised.path()} -o {out?.path() else "reg"}"
    exceptions: Text = if excepted is some(named) { "--exceptions {named.path()}" } else { "" }
    expect run_command("build {first.path()} {second.path()} {options} {exceptions}").exit_code
      == if are_apart { 0 } else { 2 }
    for file in Stored.all {
      expect (are_apart and out?.file == file) or read_file("./{file.name}") == contents[Int(file)]
    }
  })
}

test "if a file has several roles, the first clash that a build comes to is reported"
    with scenarios {
  overwritten = "the register would overwrite this input"
  with_register(sample, () => {
    write_file("e", "Cell\t1\t1\n")
    for (arguments, message) in [
      ("e --promises ./e --exceptions ././e -o e", "./e: {overwritten}"),
      ("e --promises promised --exceptions ./e -o e", "./e: {overwritten}"),
      ("e --promises ./e --exceptions ././e -o reg", "././e: the exceptions can't be promises too"),
      ("held --members gone --promises e -o e", "e: {overwritten}"),

      // Holdings are only compared once the inputs before them have been read.
      ("e --members gone --promises e -o reg", "gone: no such file or folder"),
      ("gone e --promises e -o reg", "gone: no such file or folder"),
      ("e held --exceptions ./e -o held", "e: the exceptions can't be holdings too"),
    ] {
      expect run_command("build {arguments} --minimum 1") == refused(message)
    }
  })
}

test "a volume can't escape its promise under another spelling of its title" with scenarios {
  with_register(sample, () => {
    write_file("promised", "Cell\t*\t3\n")
    for title in ["Cell\u{a0}", "Cell\u{200b}", "CELL"] {
      write_file("more", "{title}\t4\tBrown,Duke,Yale\n")
      expect run_command("build held more --minimum 1 --promises promised -o reg")
        == refused("more:1: \"{title}\" and \"Cell\" look like one title, so spell them alike")
    }
  })
}

test "another kind of quotation mark doesn't make a second title or library" with scenarios {
  alike = "so spell them alike"
  with_register(sample, () => {
    (double, single) = ("Zeitschrift «Merkur»", "Zeitschrift ‹Merkur›")
    write_file("held", "{double}\t1\tBrown,Duke,Yale\n{single}\t2\tBrown,Duke,Yale\n")
    write_file("p", "{double}\t*\t3\n")
    expect run_command("build held --minimum 1 --promises p -o r")
      == refused("held:2: \"{single}\" and \"{double}\" look like one title, {alike}")

    write_file("held", "Cell\t1\tDuke,Gor'kii\nCell\t1\tGor\u{2b9}kii\n")
    expect run_command("build held --minimum 2 -o r")
      == refused("held:2: \"Gor\u{2b9}kii\" and \"Gor'kii\" look like one library, {alike}")

    write_file("held", "Cell\t1\tDuke\n")
    write_file("members", "Duke\nToyo “Bunko”\nToyo 『Bunko』\n")
    expect run_command("build held --minimum 1 --members members -o r") == refused(
      "members:3: \"Toyo 『Bunko』\" and \"Toyo “Bunko”\" look like one library, {alike}"
    )
  })
}

test "one build reports each further spelling once, where it first appears" with scenarios {
  with_register(sample, () => {
    write_file("more", "CELL\t8\tYALE,Duke,duke,YALE\n\nCELL\t9\tyale,YALE\n")
    expect run_command("build held more - --minimum 1 -o reg", input: "cell\t1\tduke\n") == said(
      [
        "more:1: \"CELL\" and \"Cell\" look like one title, so spell them alike",
        "more:1: \"YALE\" and \"Yale\" look like one library, so spell them alike",
        "more:1: \"duke\" and \"Duke\" look like one library, so spell them alike",
        "more:3: \"yale\" and \"Yale\" look like one library, so spell them alike",
        "standard input:1: \"cell\" and \"Cell\" look like one title, so spell them alike",
      ],
      exit_code: 2,
    )
    expect run_command("dump reg").stdout == sample_holdings
  })
}

test "any other mistake stops the reading, and is reported after the names" with scenarios {
  found = "more:1: \"YALE\" and \"Yale\" look like one library, so spell them alike"
  with_register(sample, () => {
    write_file("more", "Cell\t8\tYALE,,DUKE\nCell\t9\tRICE\n")
    expect run_command("build held more --minimum 1 -o reg")
      == said([found, "more:1: the library's name is empty"], exit_code: 2)

    write_file("more", "Cell\t8\tYALE\n")
    write_file("promised", "Mind\t1\t2\n")
    for (arguments, message) in [
      ("gone", "gone: no such file or folder"),
      ("-", "standard input: this input is empty"),
      ("--promises promised", "promised:1: the holdings have no title \"Mind\""),
      ("--exceptions promised", "promised:1: the holdings have no title \"Mind\""),
    ] {
      expect run_command("build held more {arguments} --minimum 1 -o reg")
        == said([found, message], exit_code: 2)
    }
  })
}

test "with a list, every owner that isn't a member is reported" with scenarios {
  with_register(sample, () => {
    write_file(
      "more",
      "Cell\t1\tBrown,Yale,Yale Univ\nCELL\t2\tBrown,Yale Univ\nCell\t3\tBrown,none\n",
    )
    write_file("members", "Brown\nDuke\nYale\n")
    expect run_command(
      "build more - --minimum 2 --members members -o reg",
      input: "Cell\t4\tDUKE,Duke,NONE\n",
    )
      == said(
        [
          "more:1: \"Yale Univ\" isn't on the list of members",
          "more:2: \"CELL\" and \"Cell\" look like one title, so spell them alike",
          "more:3: \"none\" isn't on the list of members",
          "standard input:1: \"DUKE\" isn't on the list of members, which spells it \"Duke\"",
          "standard input:1: \"NONE\" isn't on the list of members",
        ],
        exit_code: 2,
      )
    expect run_command(
      "build - --minimum 2 --members members -o reg",
      input: "Cell\t4\tYale,,none\n",
    ) == refused("standard input:1: the library's name is empty")
    expect run_command("dump reg").stdout == sample_holdings
  })
}

test "a list only checks, so the register has the same bytes" with scenarios {
  with_register(sample, () => {
    write_file("members", "Yale\nMIT\nRice\nDuke\nBrown\nAmherst\n")
    expect run_command("build held --minimum 2 --promises promised --members members -o listed")
      == CommandResult {}
    expect read_file_bytes("listed") == read_file_bytes("reg")
  })
}

test "an untidy list is accepted, and a member that holds nothing isn't registered" with scenarios {
  with_register(sample, () => {
    write_file("held", "Cell\t1\tYale,4021\nCell\t2\tYale\n")
    write_file("members", "\u{feff}Yale\r\n\r\n 4021 \r\nDuke\r\nYale")
    expect run_command("build held --minimum 1 --members members -o reg") == said([lowered(2, 1)])
    verdicts = """
      Cell\t1\tDuke\trefused\tthe register has no such library
      Cell\t1\t4021\tapproved
      Cell\t1\tYale\trefused\tit's needed for the minimum of 1

      """

    expect run_command("check reg -", input: "Cell\t1\tDuke\nCell\t1\t4021\nCell\t1\tYale\n")
      == CommandResult { exit_code: 1, stdout: verdicts }
  })
}

test "a list can't have a name that holdings couldn't, or be another of the files" with scenarios {
  with_register(sample, () => {
    for (line, reason) in [
      ("UC, Berkeley", "the library's name has a comma"),
      ("\"UC", "commas separate the owners even between quotes, so take the quotes out"),
      ("Yale\tDuke", "the library's name has a control character"),
      ("Ya\u{feff}le", "the library's name has a byte-order mark in it"),
      ("\u{a0}", "the library's name is empty"),
    ] {
      write_file("members", "Yale\n{line}\nYALE\n")
      expect run_command("build held --minimum 1 --members members -o reg")
        == refused("members:2: {reason}")
    }

    write_file("members", "Brown\nDuke\nRice\nYale\n")
    expect run_command("build held --minimum 1 --members members -o members")
      == not_replaced("members")
    expect run_command("build held members --minimum 1 --members members -o reg") == refused(
      "members:1: expected three fields with tabs between them: title, volume and owners"
    )
    expect run_command("build held --minimum 1 --members promised --promises promised -o reg")
      == refused("promised:1: the library's name has a control character")
  })
}

test "a damaged register is refused, and so is another kind of file" with scenarios {
  with_register(sample, () => {
    expect run_command("dump held") == refused("held: this isn't a register")
    write_file("reg", "LASTCOP\u{1}and then something else")
    expect run_command("dump reg") == refused("reg: the register is damaged")
  })
}

test "no command answers from a register that has one bit wrong" with scenarios {
  with_register(sample, () => {
    var file = read_file_bytes("reg") else panic("no register")
    file[file.size / 2] ^= 1
    write_file("reg", file)
    for command in [
      "who reg Cell 1", "gaps reg", "check reg -", "withdraw reg -", "withdrawals reg",
      "cancel reg -", "dump reg", "stats reg",
    ] {
      expect run_command(command, input: "Cell\t1\tYale\n")
        == refused("reg: the register is damaged")
    }
  })
}

// The sample register, as the first version saved it. The proofs show that the writer and the
// reader agree, so they wouldn't notice a change to both that misread the files that people have.
const saved_register = """
  4c415354434f500104050000000000000004000000000000000a40c800000000000000001142726f776e44756b655269
  636559616c65020400000000000000040000000000000009e000000000000000001243656c6c4e617475726520506879
  736963730805000000000000000003000000000000000a80460000000000000000050000000000000000030000000000
  00000a884600000000000000000400000000000000000200000000000000098d00000000000000000204000000000000
  0001000000000000000902000000000000000005010000000000000003000000000000000a880a000000000000000005
  020000000000000001000000000000000902000000000000000005010000000000000003000000000000000a88580000
  00000000000006000000000000000003000000000000000b6384010000000000000000c729585b
  """

fn write_saved(hex: Str) {
  write_file("saved", codec.from_hex(hex.replace("\n", "")) else panic("not hex"))
}

test "a register that an earlier version saved still reads the same" with scenarios {
  with_register(sample, () => {
    write_saved(saved_register)
    expect run_command("dump saved") == CommandResult { stdout: sample_holdings }
    expect run_command("who saved Cell 2").stdout.starts_with("4 copies, minimum 3\n")
    expect run_command("who saved Cell 6").stdout.starts_with("2 copies, minimum 2\n")
    expect run_command("stats saved").stdout.ends_with("depth\t3\ndepth limit\t8\n")
  })
}

test "a build without exceptions saves the same bytes as before there were any" with scenarios {
  with_register(sample, () => {
    write_saved(saved_register)
    expect read_file_bytes("reg") == read_file_bytes("saved")

    write_file("excepted", "Cell\t*\t0\n")
    for option in ["--exceptions excepted", ""] {
      expect run_command("build held --minimum 2 --promises promised {option} -o reg")
        == if option.is_empty() { CommandResult {} } else { said([lowered(4, 1)]) }
      expect (read_file_bytes("reg") == read_file_bytes("saved")) == option.is_empty()
    }
  })
}

// A register with three records, as the first version that had records saved it.
const saved_with_records = """
  4c415354434f500201040000000000000000000000000000000800000000000000000443656c6c030400000000000000
  03000000000000000ad80100000000000000000b59616c654d495444756b650300000000000000000000000000000000
  08000000000000000003010000000000000004000000000000000a100900000000000000000300000000000000000200
  0000000000000924000000000000000004050000000000000004000000000000000a40b700000000000000001042726f
  776e44756b654d495459616c6501040000000000000000000000000000000800000000000000000443656c6c08020000
  000000000000010000000000000009020000000000000000020300000000000000010000000000000009020000000000
  000000040000000000000000020000000000000009b40000000000000000010300000000000000000000000000000008
  000000000000000003010000000000000004000000000000000a10090000000000000000030200000000000000010000
  000000000009020000000000000000030100000000000000020000000000000009240000000000000000030000000000
  0000000100000000000000090200000000000000003a480248
  """

test "records that an earlier version saved still read the same" with scenarios {
  with_register(sample, () => {
    write_saved(saved_with_records)
    expect run_command("withdrawals saved --pending")
      == CommandResult { stdout: "Cell\t1\tYale\nCell\t2\tMIT\nCell\t10\tDuke\n" }
    expect run_command("who saved Cell 2").stdout == "3 copies, minimum 3\nBrown\nDuke\nYale\n"
  })
}

// A register with no volumes, which an earlier version could build.
const saved_empty = """
  4c415354434f500100080000000000000000000008000000000000000000080008000000000000000000080000000000
  000000000800000000000000000008000000000000000000080000000000000000000800000000000000000008000000
  000000000000080000000000000000c34ccb3c
  """

test "a register that an earlier version saved accepts withdrawals" with scenarios {
  with_register(sample, () => {
    write_saved(saved_register)
    expect run_command("withdrawals saved") == CommandResult {}
    expect run_command("withdraw saved -", input: "Cell\t2\tRice\n")
      == CommandResult { stdout: "Cell\t2\tRice\tapproved\n" }
    expect run_command("dump saved").stdout == sample_holdings.replace("Rice,", "")
  })
}

test "an empty register still answers" with scenarios {
  with_register(sample, () => {
    write_saved(saved_empty)
    for command in ["dump saved", "gaps saved", "check saved -"] {
      expect run_command(command) == CommandResult {}
    }

    expect run_command("who saved Cell 1")
      == said(["the register has no title \"Cell\""], exit_code: 1)
    expect run_command("gaps saved --library Yale")
      == said(["the register has no library \"Yale\""], exit_code: 1)

    expect run_command("check saved -", input: "Cell\t1\tYale\n") == CommandResult {
      exit_code: 1,
      stdout: "Cell\t1\tYale\trefused\tthe register has no such volume\n",
    }
  })
}

// A register in which Cell 2 is held by Duke and 3, which an earlier version could build.
const saved_with_number = """
  4c415354434f5001020100000000000000030000000000000009200000000000000000053344756b6501040000000000
  000000000000000000000800000000000000000443656c6c080100000000000000000000000000000000080000000000
  000000010200000000000000000000000000000008000000000000000002000000000000000001000000000000000902
  000000000000000001010000000000000000000000000000000800000000000000000102000000000000000000000000
  000000080000000000000000010100000000000000000000000000000008000000000000000001010000000000000000
  0000000000000008000000000000000001000000000000000000000000000000000800000000000000006047383e
  """

test "a register with a library of digits still answers" with scenarios {
  with_register(sample, () => {
    write_saved(saved_with_number)
    expect run_command("who saved Cell 2")
      == CommandResult { stdout: "2 copies, minimum 1\n3\nDuke\n" }
    expect run_command("dump saved") == CommandResult { stdout: "Cell\t2\t3,Duke\n" }
    expect run_command("gaps saved --library 3") == CommandResult {}
    expect run_command("check saved -", input: "Cell\t2\t3\n")
      == CommandResult { stdout: "Cell\t2\t3\tapproved\n" }
  })
}

// A register with two spellings of a title and of a library, which an earlier version could build.
const saved_with_marks = """
  4c415354434f500103040000000000000004000000000000000a700f00000000000000001344756b65476f72276b6969
  476f72cab96b696902160000000000000005000000000000000a000300000000000000002e5a65697473636872696674
  20c2ab4d65726b7572c2bb5a6569747363687269667420e280b94d65726b7572e280ba08020000000000000000000000
  000000000008000000000000000002020000000000000002000000000000000908000000000000000004000000000000
  000002000000000000000989000000000000000002010000000000000001000000000000000902000000000000000002
  010000000000000001000000000000000902000000000000000002010000000000000000000000000000000800000000
  000000000201000000000000000100000000000000090200000000000000000200000000000000000100000000000000
  09020000000000000000c7bcd9cc
  """

test "a register with two kinds of quotation mark in one name still answers" with scenarios {
  (double, single, primed) = ("Zeitschrift «Merkur»", "Zeitschrift ‹Merkur›", "Gor\u{2b9}kii")
  with_register(sample, () => {
    write_saved(saved_with_marks)
    expect run_command("dump saved")
      == CommandResult { stdout: "{double}\t1\tGor'kii,{primed}\n{single}\t2\tDuke,{primed}\n" }
    expect run_command("who saved '{single}' 2")
      == CommandResult { stdout: "2 copies, minimum 1\nDuke\n{primed}\n" }

    request = "{single}\t2\t{primed}"
    expect run_command("withdraw saved -", input: request).stdout == "{request}\tapproved\n"
    expect run_command("cancel saved -", input: request).stdout == "{request}\tcancelled\n"
  })
}

test "whatever fails during a build, the register is the old one or the new one" with scenarios {
  with_register(sample, () => {
    write_file("more", "Mind\t1\tRice\n")
    check_all_or_nothing("build held more --minimum 1 -o reg", reads: ["dump reg"])
  })
}

table Concurrent | arguments: Str {
  build_one      | "build held one --minimum 1 -o reg"
  build_two      | "build held two --minimum 1 -o reg"
  dump           | "dump reg"
}

test "two commands at once act as if one ran after the other" (
  first: Concurrent,
  second: Concurrent,
) with scenarios {
  with_register(sample, () => {
    write_file("one", "Mind\t1\tRice\n")
    write_file("two", "Mind\t2\tYale\n")
    check_concurrent(first.arguments, second.arguments)
  })
}
