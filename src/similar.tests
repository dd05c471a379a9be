import ./samples { holdings_of }

test "neighboring volumes are paired, unless they have too little in common" {
  expect in_same_run(holdings_of([
    "T\t1\tA,B,C", "T\t2\tA,B,C", "T\t3\tA,B,D", "T\t4\tX", "U\t1\tX,Y",
  ])) == [Pair { first: 0, second: 1, distance: 2 }]
}

test "sets that are one owner apart are paired across titles" {
  sets = holdings_of(["T\t1\tA,B,C", "U\t1\tA,C", "V\t1\tA,C,X,Y"]).sets
  expect one_owner_apart(sets) == [Pair { first: 0, second: 1, distance: 1 }]
}

test "fingerprints find nearly all of the twins that are hidden among other sets" {
  var sets = Pool.new()
  for odd_one in [u32(0), 1] {
    for twin in 0..100 {
      _ = sets.add([odd_one] + List.filled_by(20, i => u32(2 + 20 * twin + i)))
    }
  }

  twins = with_close_fingerprints(sets, 0).filter(pair => pair.distance == 2)
  expect twins.size >= 90
}
