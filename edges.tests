import ./finds { end }

test "edges are numbered by sherd and then by edge, with no gaps" {
  edges = Edges.of([0, 2, 0, 1, 0]) else panic("refused")
  expect edges.total == 3 and edges.all_ends() == [end("1.0"), end("1.1"), end("3.0")]
  expect edges.has(end("1.1"))
  expect not edges.has(end(each("0.0", "1.2", "4.0", "5.0")))
}

test "a number leads back to its end" (counts: [u8]) {
  edges = Edges.of(counts) else panic("refused")
  all = edges.all_ends()
  expect all.size == edges.total
  for number, one in all { expect edges.has(one) and edges.number_of(one) == number }
}
