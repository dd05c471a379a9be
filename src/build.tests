import ./samples { holdings_of, register_of }

test "the order of the lines makes no difference to the file" {
  expect register_of(["U\t1\tB", "T\t2\tC,A", "T\t1\tA", "T\t1\tB"])
    == register_of(["T\t1\tA,B", "T\t2\tA,C", "U\t1\tB"])
}

test "the read-back check notices any difference" {
  first = "T\t1\tA,B"
  file = register_of([first, "T\t2\tA"])
  same = holdings_of([first, "T\t2\tA"])
  expect reads_back(file, same, Promises.new(1), 8)
  expect not reads_back(file, same, Promises.new(2), 8)
  expect not reads_back(file, same, Promises.new(1), 7)
  expect not reads_back(file[1..], same, Promises.new(1), 8)
  for second in ["T\t2\tB", "T\t2\tA,B", "T\t2\tC", "T\t3\tA", "U\t2\tA", first] {
    expect not reads_back(file, holdings_of([first, second]), Promises.new(1), 8)
  }
}
