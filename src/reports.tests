import crc
import ./batch
import ./changes
import ./columns
import ./requests { Ask }
import ./samples { register_of, with_records }
import ./shortfalls

fn ask_everything(file: [u8]) {
  stored = register.open(file)
  _ = stats(stored)
  _ = dump(stored, _ => {}) catch _ {}
  for library in [none, some(Library(1))] {
    _ = list_gaps(stored, 0, stored.titles.size(), library, _ => {}) catch _ {}
  }

  asks = [Ask { title: "Cell", number: 3, library: "B" }]
  _ = changes.cancel(stored, asks) catch _ {}
  _ = changes.withdraw(stored, asks) catch _ {}
  _ = changes.rebuild(file, file, none) catch _ {}
  _ = shortfalls.warnings(stored) catch _ {}
  _ = batch.decide(stored, asks)
  if stored.volumes.find(0, 3) is some(entry) { _ = holders(stored, 0, entry) }
}

test "a changed register with a correct checksum can't crash or hang a report" {
  built =
    register_of(["Cell\t2\tA,B", "Cell\t3\tA,B,C", "Cell\t9\tB,C", "Mind\t1\t"], ["Cell\t3\t2"])
  file = each(built, with_records(built, [("Cell", 3, "A"), ("Cell", 9, "B"), ("Gut", 1, "D")]))
  ask_everything(file)
  end = file.size - 4
  var found_damaged = 0
  for at in 0..end {
    for byte in [0, 1, 2, 57, 0x7f, 0x80, 0xff, file[at] +% 1, file[at] -% 1] {
      var forged = copy file
      forged[at] = byte
      checksum = crc.crc32c(0, forged[..end])
      forged.store_le32(end, checksum)
      ask_everything(forged) catch e { found_damaged += Int(e is columns.Damaged(_)) }
    }
  }

  expect found_damaged > 0
}

test "a recorded copy isn't held, and its volume stays with its minimum" {
  built = register_of(["T\t1\tA,B", "T\t2\tA,B", "T\t3\tA,B", "T\t4\tA,B", "U\t2\tA,B"])
  file = with_records(built, [("T", 1, "A"), ("T", 1, "B"), ("T", 2, "A"), ("T", 3, "C")])
  stored = register.open(file)
  var text = List<u8>()
  dump(stored, line => text.extend(line))
  expect text == "T\t1\t\nT\t2\tB\nT\t3\tA,B\nT\t4\tA,B\nU\t2\tA,B\n".bytes

  answers = stored.volumes.run(0).map(entry => holders(stored, 0, entry))
  expect answers[0] == "0 copies, minimum 1 (below the minimum)\n".bytes
  expect answers[1] == "1 copy, minimum 1\nB\n".bytes
}
