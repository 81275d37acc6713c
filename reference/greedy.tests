fn join(a: Sherd, b: Sherd, score: u32) -> Join { Join { a, b, score } }

test "the best join is taken, even where two others would add up to more" {
  expect pairs([join(0, 1, 4), join(2, 1, 5), join(2, 3, 4)]) == [join(1, 2, 5)]
}

test "ties go to the lower sherd, and then to its lower partner" {
  expect pairs([join(2, 1, 5), join(2, 0, 5)]) == [join(0, 2, 5)]
  expect pairs([join(0, 2, 5), join(1, 0, 5)]) == [join(0, 1, 5)]
}

test "pairs are listed by their lower sherd" {
  expect pairs([join(1, 2, 9), join(3, 0, 0)]) == [join(0, 3, 0), join(1, 2, 9)]
}

test "a join below the minimum is skipped, and one that equals it isn't" {
  expect pairs([join(0, 1, 4), join(2, 3, 5)], minimum: 5) == [join(2, 3, 5)]
}
