import ../finds { joins }

test "glued joins take their edges first, and then the best candidates do" {
  candidates = joins("1.0-2.0 (4), 0.0-2.0 (9), 3.0-2.0 (5), 1.1-0.1 (0)")
  expect chosen(candidates, joins("0.0-4.0 (1)")) == joins("2.0-3.0 (5), 0.1-1.1 (0)")
}

test "ties go to the lower end, and then to its lower partner" {
  expect chosen(joins("2.0-1.0 (5), 2.0-0.9 (5)"), []) == joins("0.9-2.0 (5)")
  expect chosen(joins("0.0-1.1 (5), 1.0-0.0 (5)"), []) == joins("0.0-1.0 (5)")
}

test "a join within a vessel is kept, and one that would outgrow the limit is set aside" {
  answer = assemble(4, joins("3.1-1.1 (1), 0.0-1.2 (2)"), joins("3.0-1.0 (0)"), limit: 2)
  expect answer.kept == joins("1.0-3.0 (0), 1.1-3.1 (1)")
  expect answer.set_aside == joins("0.0-1.2 (2)")
  expect answer.vessels == [[0], [1, 3], [2]]
}

test "a candidate below the minimum is skipped, and a glued join isn't" {
  candidates = joins("0.1-2.0 (5), 1.1-3.0 (4)")
  answer = assemble(4, candidates, joins("0.0-1.0 (0)"), limit: 2, minimum: 5)
  expect answer.kept == joins("0.0-1.0 (0)") and answer.set_aside == joins("0.1-2.0 (5)")
}
