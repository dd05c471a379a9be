// Runs builds that have a second spelling of a name, or a list of members.
import server/scenarios { CommandResult, read_file_bytes, run_command, write_file }
import ./commands { lowered, not_replaced, refused, said, sample, sample_holdings, with_register }

test "a volume can't escape its promise under another spelling of its title" with scenarios {
  with_register(sample, () => {
    write_file("promised", "Cell\t*\t3\n")
    for title in ["Cell\u{a0}", "Cell\u{200b}", "CELL"] {
      write_file("more", "{title}\t4\tBrown,Duke,Yale\n")
      expect run_command("build held more --minimum 1 --promises promised -o reg")
        == refused("more:1: \"{title}\" and \"Cell\" look like one title, so spell them alike")
    }
  })
}

test "another kind of quotation mark doesn't make a second title or library" with scenarios {
  alike = "so spell them alike"
  with_register(sample, () => {
    (double, single) = ("Zeitschrift «Merkur»", "Zeitschrift ‹Merkur›")
    write_file("held", "{double}\t1\tBrown,Duke,Yale\n{single}\t2\tBrown,Duke,Yale\n")
    write_file("p", "{double}\t*\t3\n")
    expect run_command("build held --minimum 1 --promises p -o r")
      == refused("held:2: \"{single}\" and \"{double}\" look like one title, {alike}")

    write_file("held", "Cell\t1\tDuke,Gor'kii\nCell\t1\tGor\u{2b9}kii\n")
    expect run_command("build held --minimum 2 -o r")
      == refused("held:2: \"Gor\u{2b9}kii\" and \"Gor'kii\" look like one library, {alike}")

    write_file("held", "Cell\t1\tDuke\n")
    write_file("members", "Duke\nToyo “Bunko”\nToyo 『Bunko』\n")
    expect run_command("build held --minimum 1 --members members -o r") == refused(
      "members:3: \"Toyo 『Bunko』\" and \"Toyo “Bunko”\" look like one library, {alike}"
    )
  })
}

test "one build reports each further spelling once, where it first appears" with scenarios {
  with_register(sample, () => {
    write_file("more", "CELL\t8\tYALE,Duke,duke,YALE\n\nCELL\t9\tyale,YALE\n")
    expect run_command("build held more - --minimum 1 -o reg", input: "cell\t1\tduke\n") == said(
      [
        "more:1: \"CELL\" and \"Cell\" look like one title, so spell them alike",
        "more:1: \"YALE\" and \"Yale\" look like one library, so spell them alike",
        "more:1: \"duke\" and \"Duke\" look like one library, so spell them alike",
        "more:3: \"yale\" and \"Yale\" look like one library, so spell them alike",
        "standard input:1: \"cell\" and \"Cell\" look like one title, so spell them alike",
      ],
      exit_code: 2,
    )
    expect run_command("dump reg").stdout == sample_holdings
  })
}

test "any other mistake stops the reading, and is reported after the names" with scenarios {
  found = "more:1: \"YALE\" and \"Yale\" look like one library, so spell them alike"
  with_register(sample, () => {
    write_file("more", "Cell\t8\tYALE,,DUKE\nCell\t9\tRICE\n")
    expect run_command("build held more --minimum 1 -o reg")
      == said([found, "more:1: the library's name is empty"], exit_code: 2)

    write_file("more", "Cell\t8\tYALE\n")
    write_file("promised", "Mind\t1\t2\n")
    for (arguments, message) in [
      ("gone", "gone: no such file or folder"),
      ("-", "standard input: this input is empty"),
      ("--promises promised", "promised:1: the holdings have no title \"Mind\""),
      ("--exceptions promised", "promised:1: the holdings have no title \"Mind\""),
    ] {
      expect run_command("build held more {arguments} --minimum 1 -o reg")
        == said([found, message], exit_code: 2)
    }
  })
}

test "with a list, every owner that isn't a member is reported" with scenarios {
  with_register(sample, () => {
    write_file(
      "more",
      "Cell\t1\tBrown,Yale,Yale Univ\nCELL\t2\tBrown,Yale Univ\nCell\t3\tBrown,none\n",
    )
    write_file("members", "Brown\nDuke\nYale\n")
    expect run_command(
      "build more - --minimum 2 --members members -o reg",
      input: "Cell\t4\tDUKE,Duke,NONE\n",
    )
      == said(
        [
          "more:1: \"Yale Univ\" isn't on the list of members",
          "more:2: \"CELL\" and \"Cell\" look like one title, so spell them alike",
          "more:3: \"none\" isn't on the list of members",
          "standard input:1: \"DUKE\" isn't on the list of members, which spells it \"Duke\"",
          "standard input:1: \"NONE\" isn't on the list of members",
        ],
        exit_code: 2,
      )
    expect run_command(
      "build - --minimum 2 --members members -o reg",
      input: "Cell\t4\tYale,,none\n",
    ) == refused("standard input:1: the library's name is empty")
    expect run_command("dump reg").stdout == sample_holdings
  })
}

test "a list only checks, so the register has the same bytes" with scenarios {
  with_register(sample, () => {
    write_file("members", "Yale\nMIT\nRice\nDuke\nBrown\nAmherst\n")
    expect run_command("build held --minimum 2 --promises promised --members members -o listed")
      == CommandResult {}
    expect read_file_bytes("listed") == read_file_bytes("reg")
  })
}

test "an untidy list is accepted, and a member that holds nothing isn't registered" with scenarios {
  with_register(sample, () => {
    write_file("held", "Cell\t1\tYale,4021\nCell\t2\tYale\n")
    write_file("members", "\u{feff}Yale\r\n\r\n 4021 \r\nDuke\r\nYale")
    expect run_command("build held --minimum 1 --members members -o reg") == said([lowered(2, 1)])
    verdicts = """
      Cell\t1\tDuke\trefused\tthe register has no such library
      Cell\t1\t4021\tapproved
      Cell\t1\tYale\trefused\tit's needed for the minimum of 1

      """

    expect run_command("check reg -", input: "Cell\t1\tDuke\nCell\t1\t4021\nCell\t1\tYale\n")
      == CommandResult { exit_code: 1, stdout: verdicts }
  })
}

test "a list can't have a name that holdings couldn't, or be another of the files" with scenarios {
  with_register(sample, () => {
    for (line, reason) in [
      ("UC, Berkeley", "the library's name has a comma"),
      ("\"UC", "commas separate the owners even between quotes, so take the quotes out"),
      ("Yale\tDuke", "the library's name has a control character"),
      ("Ya\u{feff}le", "the library's name has a byte-order mark in it"),
      ("\u{a0}", "the library's name is empty"),
    ] {
      write_file("members", "Yale\n{line}\nYALE\n")
      expect run_command("build held --minimum 1 --members members -o reg")
        == refused("members:2: {reason}")
    }

    write_file("members", "Brown\nDuke\nRice\nYale\n")
    expect run_command("build held --minimum 1 --members members -o members")
      == not_replaced("members")
    expect run_command("build held members --minimum 1 --members members -o reg") == refused(
      "members:1: expected three fields with tabs between them: title, volume and owners"
    )
    expect run_command("build held --minimum 1 --members promised --promises promised -o reg")
      == refused("promised:1: the library's name has a control character")
  })
}
