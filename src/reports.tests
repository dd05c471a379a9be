import crc
import ./batch { Batch }
import ./columns
import ./samples { register_of }

fn ask_everything(file: [u8]) {
  stored = register.open(file)
  _ = stats(stored)
  _ = dump(stored, _ => {}) catch _ {}
  for library in [none, some(Library(1))] {
    _ = list_gaps(stored, 0, stored.titles.size(), library, _ => {}) catch _ {}
  }

  var proposed = Batch.new(stored)
  proposed.add_line("Cell\t3\tB")
  _ = proposed.decide()
  if stored.volumes.find(0, 3) is some(entry) { _ = holders(stored, entry) }
}

test "a changed register with a correct checksum can't crash or hang a report" {
  file =
    register_of(["Cell\t2\tA,B", "Cell\t3\tA,B,C", "Cell\t9\tB,C", "Mind\t1\t"], ["Cell\t3\t2"])
  ask_everything(file)
  end = file.size - 4
  var found_damaged = 0
  for at in 0..end {
    for byte in [0, 1, 2, 57, 0x7f, 0x80, 0xff, file[at] +% 1, file[at] -% 1] {
      var forged = copy file
      forged[at] = byte
      checksum = crc.crc32c(0, forged[..end])
      forged.store_le32(end, checksum)
      ask_everything(forged) catch e { found_damaged += Int(e is columns.Damaged(_)) }
    }
  }

  expect found_damaged > 0
}
