import ./samples { register_of, with_records }

fn sample() -> List<u8> {
  register_of(
    [
      "Cell\t2\tA,B", "Cell\t3\tA,B,C", "Cell\t4\tA,B", "Cell\t9\t", "Mind\t0\tC",
      "Mind\t4294967295\tC",
    ],
    ["Cell\t4-8\t3"],
  )
}

test "a volume is found with its owners and its minimum" {
  file = sample()
  stored = open(file)
  expect stored.volumes.run(0).map(entry => (entry.number, entry.minimum))
    == [(2, 1), (3, 1), (4, 3), (9, 1)]
  expect stored.volumes.run(0).map(entry => stored.sets.owners(entry.set))
    == [[0, 1], [0, 1, 2], [0, 1], []]
  for title in 0..2 {
    for number in [u32(0), 1, 2, 3, 4, 5, 8, 9, 10, 4294967294, 4294967295] {
      listed = stored.volumes.run(title).filter(entry => entry.number == number)
      expect stored.volumes.find(title, number) == listed.first()
    }
  }
}

fn sample_with_records() -> List<u8> { with_records(sample(), [("Cell", 3, "B"), ("Gut", 1, "D")]) }

test "records are kept beside the holdings, and leave no trace once they're gone" {
  file = sample_with_records()
  stored = open(file)
  expect stored.records.list() == [
    Record { title: "Cell", number: 3, library: "B" },
    Record { title: "Gut", number: 1, library: "D" },
  ]
  expect stored.with_records([]) == sample()
}

test "a register with any bit flipped, or cut short anywhere, is refused" {
  file = each(sample(), sample_with_records())
  for at in 0..file.size {
    expect open(file[..at]) fails _
    for bit in 0..8 {
      var flipped = copy file
      flipped[at] ^= u8(1) << bit
      expect open(flipped) fails _
    }
  }
}

test "a record is pending just if the holdings list its copy" {
  file = sample()
  stored = open(file)
  expect stored.is_pending(Record { title: "Cell", number: 3, library: "C" })
  for (title, number, library) in [
    ("Cell", 2, "C"),
    ("Cell", 3, "D"),
    ("Cell", 5, "A"),
    ("Gut", 3, "C"),
  ] {
    expect not stored.is_pending(Record {
      title: title.bytes,
      number: u32(number),
      library: library.bytes,
    })
  }
}
