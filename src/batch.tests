import ./samples { register_of, with_records }

fn outcomes_of(recorded: [(Str, u32, Str)], lines: [Str]) -> List<Outcome> {
  file = with_records(register_of(["T\t1\tA,B,C", "T\t2\tA"]), recorded)
  decide(register.open(file), lines.map(line => requests.parse(line)))
}

test "a recorded copy isn't a spare one" {
  expect outcomes_of([("T", 1, "A")], ["T\t1\tA", "T\t1\tB", "T\t1\tC", "T\t1\tB"])
    == [:recorded, :approved, :needed(1), :approved_earlier]
}

test "a record is the reason for a refusal, ahead of every other" {
  lines: List<Str> = ["T\t1\tD", "T\t2\tA", "T\t2\tB", "T\t3\tA", "U\t1\tA"]
  expect outcomes_of([], lines)
    == [:unknown_library, :needed(1), :not_held, :unknown_volume, :unknown_volume]

  recorded: List<(Str, u32, Str)> = [
    ("T", 1, "D"),
    ("T", 2, "A"),
    ("T", 2, "B"),
    ("T", 3, "A"),
    ("U", 1, "A"),
  ]
  expect outcomes_of(recorded, lines).all(outcome => outcome is :recorded)
}
