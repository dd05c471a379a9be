// Runs builds whose inputs are untidy, empty or wrong.
import server/scenarios { read_file, read_file_bytes, run_command, write_file }
import ./commands { lowered, refused, said, sample, sample_holdings, with_register }

test "files from several libraries add up, whatever their line endings" with scenarios {
  with_register(sample, () => {
    write_file("yale", "\u{feff}Cell\t1\tYale\r\n\r\nCell\t2\tYale")
    expect run_command("build yale - --minimum 1 -o reg", input: "Cell\t2\tDuke\n")
      == said([lowered(2, 1)])
    expect run_command("dump reg").stdout == "Cell\t1\tYale\nCell\t2\tDuke,Yale\n"
  })
}

test "a byte-order mark where two files were joined isn't part of a title" with scenarios {
  with_register(sample, () => {
    write_file("joined", "\u{feff}Cell\t1\tYale\n\u{feff}\r\n\u{feff}Cell\t1\tDuke,Rice\n")
    write_file("promised", "Cell\t9\t1\n\u{feff}Cell\t*\t2\n")
    expect run_command("build joined --minimum 0 --promises promised -o reg")
      == said(["promised:1: covers no listed volume"])
    expect run_command("dump reg").stdout == "Cell\t1\tDuke,Rice,Yale\n"
    expect run_command("check reg -", input: "\n\u{feff}Cell\t1\tDuke\nCell\t1\tYale\n").stdout
      == "Cell\t1\tDuke\tapproved\nCell\t1\tYale\trefused\tit's needed for the minimum of 2\n"
  })
}

test "a failed export doesn't empty the register" with scenarios {
  with_register(sample, () => {
    expect run_command("build - --minimum 2 -o reg")
      == refused("standard input: this input is empty")
    expect run_command("build - held --minimum 1 -o reg", input: "\n \r\n")
      == refused("standard input: this input is empty")
    expect run_command("who reg Cell 2").stdout == "4 copies, minimum 3\nBrown\nDuke\nRice\nYale\n"
  })
}

table Blank | text: Str {
  feed      | "\n"
  windows   | "\r\n"
  spaces    | "  \n"
  tabs      | "\t\t\n"
  marked    | "\u{feff}\n"
}

// Each input of a build, in the order that they're read, and a line that it could have.
table Input | shown: Str       | line: Str {
  members   | "members"        | "Yale\nDuke"
  first     | "first"          | "Cell\t1\tYale"
  piped     | "standard input" | "Cell\t1\tDuke"
  second    | "second"         | "Cell\t2\t"
  promised  | "promised"       | "Cell\t1\t2"
  excepted  | "excepted"       | "Cell\t2\t0"
}

test "a build goes ahead just if every input has a line that isn't blank" (
  blanks: List<Blank>,
  failed: Set<Input>,
  has_last_space: Bool,
) with scenarios {
  texts = Input.all.map(input => {
    last_line = if failed.has(input) { "" } else { input.line }
    "{blanks.map(blank => blank.text).join("")}{last_line}{if has_last_space { " " } else { "" }}"
  })

  with_register(sample, () => {
    for input in Input.all {
      if input is not :piped { write_file(input.name, texts[Int(input)]) }
    }

    before = read_file_bytes("reg")
    options = "--promises promised --exceptions excepted --members members --minimum 1"
    built = run_command("build first - second {options} -o reg", input: texts[Int(Input.piped)])

    if Input.all.first_where(input => failed.has(input)) is some(empty) {
      expect built == refused("{empty.shown}: this input is empty")
      expect read_file_bytes("reg") == before
    } else {
      expect built == said([lowered(1, 2)])
      expect run_command("dump reg").stdout == "Cell\t1\tDuke,Yale\nCell\t2\t\n"
    }
  })
}

test "a build that's refused says why, and changes nothing" with scenarios {
  with_register(sample, () => {
    expect run_command("build held - --minimum 1 -o reg", input: "\nCell\t1\tyale\n") == refused(
      "standard input:2: \"yale\" and \"Yale\" look like one library, so spell them alike"
    )
    expect run_command("build - --minimum 1 --promises promised -o reg", input: "Mind\t1\tRice\n")
      == refused("promised:1: the holdings have no title \"Cell\"")
    expect run_command("build gone --minimum 1 -o reg") == refused("gone: no such file or folder")
    expect run_command("build held --minimum 1 -o ./held")
      == refused("held: the register would overwrite this input")
    expect run_command("build held --minimum 1 --promises promised -o promised")
      == refused("promised: the register would overwrite this input")
    expect run_command("build held -o reg").exit_code == 2
    expect run_command("build held --minimum 1 --depth -1 -o reg").exit_code == 2
    expect run_command("dump reg").stdout == sample_holdings
    expect read_file("held") == sample_holdings
  })
}
