// Runs commands on registers that earlier versions saved.
import codec
import server/scenarios { CommandResult, read_file_bytes, run_command, write_file }
import ./commands { lowered, said, sample, sample_holdings, with_register }

// The sample register, as the first version saved it. The proofs show that the writer and the
// reader agree, so they wouldn't notice a change to both that misread the files that people have.
const saved_register = """
  4c415354434f500104050000000000000004000000000000000a40c800000000000000001142726f776e44756b655269
  636559616c65020400000000000000040000000000000009e000000000000000001243656c6c4e617475726520506879
  736963730805000000000000000003000000000000000a80460000000000000000050000000000000000030000000000
  00000a884600000000000000000400000000000000000200000000000000098d00000000000000000204000000000000
  0001000000000000000902000000000000000005010000000000000003000000000000000a880a000000000000000005
  020000000000000001000000000000000902000000000000000005010000000000000003000000000000000a88580000
  00000000000006000000000000000003000000000000000b6384010000000000000000c729585b
  """

fn write_saved(hex: Str) {
  write_file("saved", codec.from_hex(hex.replace("\n", "")) else panic("not hex"))
}

test "a register that an earlier version saved still reads the same" with scenarios {
  with_register(sample, () => {
    write_saved(saved_register)
    expect run_command("dump saved") == CommandResult { stdout: sample_holdings }
    expect run_command("who saved Cell 2").stdout.starts_with("4 copies, minimum 3\n")
    expect run_command("who saved Cell 6").stdout.starts_with("2 copies, minimum 2\n")
    expect run_command("stats saved").stdout.ends_with("depth\t3\ndepth limit\t8\n")
  })
}

test "a build without exceptions saves the same bytes as before there were any" with scenarios {
  with_register(sample, () => {
    write_saved(saved_register)
    expect read_file_bytes("reg") == read_file_bytes("saved")

    write_file("excepted", "Cell\t*\t0\n")
    for option in ["--exceptions excepted", ""] {
      expect run_command("build held --minimum 2 --promises promised {option} -o reg")
        == if option.is_empty() { CommandResult {} } else { said([lowered(4, 1)]) }
      expect (read_file_bytes("reg") == read_file_bytes("saved")) == option.is_empty()
    }
  })
}

// A register with three records, as the first version that had records saved it.
const saved_with_records = """
  4c415354434f500201040000000000000000000000000000000800000000000000000443656c6c030400000000000000
  03000000000000000ad80100000000000000000b59616c654d495444756b650300000000000000000000000000000000
  08000000000000000003010000000000000004000000000000000a100900000000000000000300000000000000000200
  0000000000000924000000000000000004050000000000000004000000000000000a40b700000000000000001042726f
  776e44756b654d495459616c6501040000000000000000000000000000000800000000000000000443656c6c08020000
  000000000000010000000000000009020000000000000000020300000000000000010000000000000009020000000000
  000000040000000000000000020000000000000009b40000000000000000010300000000000000000000000000000008
  000000000000000003010000000000000004000000000000000a10090000000000000000030200000000000000010000
  000000000009020000000000000000030100000000000000020000000000000009240000000000000000030000000000
  0000000100000000000000090200000000000000003a480248
  """

test "records that an earlier version saved still read the same" with scenarios {
  with_register(sample, () => {
    write_saved(saved_with_records)
    expect run_command("withdrawals saved --pending")
      == CommandResult { stdout: "Cell\t1\tYale\nCell\t2\tMIT\nCell\t10\tDuke\n" }
    expect run_command("who saved Cell 2").stdout == "3 copies, minimum 3\nBrown\nDuke\nYale\n"
  })
}

// A register with no volumes, which an earlier version could build.
const saved_empty = """
  4c415354434f500100080000000000000000000008000000000000000000080008000000000000000000080000000000
  000000000800000000000000000008000000000000000000080000000000000000000800000000000000000008000000
  000000000000080000000000000000c34ccb3c
  """

test "a register that an earlier version saved accepts withdrawals" with scenarios {
  with_register(sample, () => {
    write_saved(saved_register)
    expect run_command("withdrawals saved") == CommandResult {}
    expect run_command("withdraw saved -", input: "Cell\t2\tRice\n")
      == CommandResult { stdout: "Cell\t2\tRice\tapproved\n" }
    expect run_command("dump saved").stdout == sample_holdings.replace("Rice,", "")
  })
}

test "an empty register still answers" with scenarios {
  with_register(sample, () => {
    write_saved(saved_empty)
    for command in ["dump saved", "gaps saved", "check saved -"] {
      expect run_command(command) == CommandResult {}
    }

    expect run_command("who saved Cell 1")
      == said(["the register has no title \"Cell\""], exit_code: 1)
    expect run_command("gaps saved --library Yale")
      == said(["the register has no library \"Yale\""], exit_code: 1)

    expect run_command("check saved -", input: "Cell\t1\tYale\n") == CommandResult {
      exit_code: 1,
      stdout: "Cell\t1\tYale\trefused\tthe register has no such volume\n",
    }
  })
}

// A register in which Cell 2 is held by Duke and 3, which an earlier version could build.
const saved_with_number = """
  4c415354434f5001020100000000000000030000000000000009200000000000000000053344756b6501040000000000
  000000000000000000000800000000000000000443656c6c080100000000000000000000000000000000080000000000
  000000010200000000000000000000000000000008000000000000000002000000000000000001000000000000000902
  000000000000000001010000000000000000000000000000000800000000000000000102000000000000000000000000
  000000080000000000000000010100000000000000000000000000000008000000000000000001010000000000000000
  0000000000000008000000000000000001000000000000000000000000000000000800000000000000006047383e
  """

test "a register with a library of digits still answers" with scenarios {
  with_register(sample, () => {
    write_saved(saved_with_number)
    expect run_command("who saved Cell 2")
      == CommandResult { stdout: "2 copies, minimum 1\n3\nDuke\n" }
    expect run_command("dump saved") == CommandResult { stdout: "Cell\t2\t3,Duke\n" }
    expect run_command("gaps saved --library 3") == CommandResult {}
    expect run_command("check saved -", input: "Cell\t2\t3\n")
      == CommandResult { stdout: "Cell\t2\t3\tapproved\n" }
  })
}

// A register with two spellings of a title and of a library, which an earlier version could build.
const saved_with_marks = """
  4c415354434f500103040000000000000004000000000000000a700f00000000000000001344756b65476f72276b6969
  476f72cab96b696902160000000000000005000000000000000a000300000000000000002e5a65697473636872696674
  20c2ab4d65726b7572c2bb5a6569747363687269667420e280b94d65726b7572e280ba08020000000000000000000000
  000000000008000000000000000002020000000000000002000000000000000908000000000000000004000000000000
  000002000000000000000989000000000000000002010000000000000001000000000000000902000000000000000002
  010000000000000001000000000000000902000000000000000002010000000000000000000000000000000800000000
  000000000201000000000000000100000000000000090200000000000000000200000000000000000100000000000000
  09020000000000000000c7bcd9cc
  """

test "a register with two kinds of quotation mark in one name still answers" with scenarios {
  (double, single, primed) = ("Zeitschrift «Merkur»", "Zeitschrift ‹Merkur›", "Gor\u{2b9}kii")
  with_register(sample, () => {
    write_saved(saved_with_marks)
    expect run_command("dump saved")
      == CommandResult { stdout: "{double}\t1\tGor'kii,{primed}\n{single}\t2\tDuke,{primed}\n" }
    expect run_command("who saved '{single}' 2")
      == CommandResult { stdout: "2 copies, minimum 1\nDuke\n{primed}\n" }

    request = "{single}\t2\t{primed}"
    expect run_command("withdraw saved -", input: request).stdout == "{request}\tapproved\n"
    expect run_command("cancel saved -", input: request).stdout == "{request}\tcancelled\n"
  })
}
