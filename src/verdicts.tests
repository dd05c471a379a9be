fn verdicts(stocks: [Stock], requests: [(Size, Library)]) -> List<Verdict> {
  asked = requests.map(((volume, library)) => Request { volume, library })
  decide(stocks, asked).map(decision => decision.verdict)
}

test "the one spare copy goes to whoever asks first" {
  stocks = [Stock { owners: [1, 2, 3], minimum: 2 }]
  expect verdicts(stocks, [(0, 3), (0, 1)]) == [:approved, :needed]
  expect verdicts(stocks, [(0, 1), (0, 3)]) == [:approved, :needed]
}

test "a refused or repeated request uses up no copy" {
  stocks = [Stock { owners: [1, 2, 3], minimum: 1 }]
  expect verdicts(stocks, [(0, 9), (0, 1), (0, 1), (0, 2), (0, 3), (0, 3)])
    == [:not_held, :approved, :approved_earlier, :approved, :needed, :needed]
}

test "each volume has its own minimum, which may be zero or already out of reach" {
  stocks = [
    Stock { owners: [1], minimum: 0 },
    Stock { owners: [1, 2], minimum: 5 },
    Stock { owners: [], minimum: 0 },
  ]

  expect verdicts(stocks, [(1, 1), (0, 1), (2, 1)]) == [:needed, :approved, :not_held]
}
