import ./samples { register_of, with_records }

// Returns the gaps in a title, where A is library 0 and B is library 1.
fn gaps_in(lines: [Str], library: Library?, recorded: [(Str, u32, Str)] = []) -> List<(u32, u32)> {
  file = with_records(register_of(lines), recorded)
  stored = register.open(file)
  var finder = Finder.new(stored, library)
  finder.gaps(0).map(gap => (gap.first, gap.last))
}

test "a run can be whole for the consortium, and broken for a library" {
  lines: List<Str> = ["T\t1\tB", "T\t2\tA", "T\t3\tB", "T\t4\tB", "T\t5\tA,B", "T\t6\tB", "U\t1\tC"]
  expect gaps_in(lines, none) == []
  expect gaps_in(lines, 0) == [(3, 4)]
  expect gaps_in(lines, 1) == [(2, 2)]
  expect gaps_in(lines, 2) == []
}

test "a volume with no owners is missing, even at either end" {
  expect gaps_in(["T\t0\t", "T\t2\tA", "T\t4294967295\t"], none) == [(0, 1), (3, 4294967295)]
  expect gaps_in(["T\t0\tA", "T\t4294967295\tA"], none) == [(1, 4294967294)]
  expect gaps_in(["T\t7\t"], none) == [(7, 7)]
}

test "a recorded copy leaves a gap, and a record for a copy that isn't listed leaves none" {
  lines: List<Str> = ["T\t1\tA", "T\t2\tA,B", "T\t3\tA", "T\t4\tA,B", "T\t5\tA"]
  recorded: List<(Str, u32, Str)> = [("T", 1, "A"), ("T", 3, "B"), ("T", 4, "A"), ("T", 4, "B")]
  expect gaps_in(lines, none, recorded) == [(1, 1), (4, 4)]
  expect gaps_in(lines, 0, recorded) == [(4, 4)]
  expect gaps_in(lines, 1, recorded) == []
}
