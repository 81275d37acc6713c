fn Candidates.take_all(edit self, sherd: Int) -> List<Bid> {
  var row = List<Bid>()
  while @take_best(sherd) is some(best) { row.push(best) }
  row
}

test "a join is a candidate of both its sherds, and the best comes first" {
  joins = [
    Join { a: 0, b: 3, score: 5 },
    Join { a: 2, b: 0, score: 5 },
    Join { a: 3, b: 2, score: 9 },
  ]

  var candidates = Candidates.new(4, joins)
  expect candidates.take_all(0) == [bid(5, 2), bid(5, 3)]
  expect candidates.take_all(1).is_empty()
  expect candidates.take_all(2) == [bid(9, 3), bid(5, 0)]
  expect candidates.take_all(3) == [bid(9, 2), bid(5, 0)]
  expect candidates.take_best(0) is none
}
