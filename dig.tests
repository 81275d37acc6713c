import ./reference/greedy

test "edges score less as they drift apart" {
  expect agreement([9; 8], [9; 8]) == perfect_score
  expect agreement([9; 8], [9, 9, 9, 6, 9, 9, 9, 11]) == perfect_score - 13
  expect agreement([0; 8], [255; 8]) == 0
}

test "a seed always gives the same dig, and another seed gives another" {
  expect Dig.new(100, 1).joins == Dig.new(100, 1).joins
  expect Dig.new(100, 1).joins != Dig.new(100, 2).joins
}

test "a dig of any size gets the greedy method's pairs" (sherd_count: u8, seed: Int) {
  dig = Dig.new(sherd_count, seed)
  expect dig.sherd_count() == sherd_count
  expect sherds.pair_up(sherd_count, dig.joins).pairs() == greedy.pairs(dig.joins)
}

test "every break in a pot is among the candidates" {
  dig = Dig.new(2 * sherds_per_pot, 1)
  var breaks = Set<(Sherd, Sherd)>()
  for join in dig.joins {
    if dig.were_neighbours(join.a, join.b) {
      breaks.add((min(join.a, join.b), max(join.a, join.b)))
    }
  }

  // A pot has 48 breaks within its rings, and 40 between them.
  expect breaks.size == 2 * (48 + 40)
}

test "most pairs are real neighbours, but wear fools a few" {
  dig = Dig.new(2000, 1)
  pairs = sherds.pair_up(2000, dig.joins).pairs()
  real = pairs.count(pair => dig.were_neighbours(pair.a, pair.b))
  expect pairs.size * 8 / 10 < real < pairs.size
}
