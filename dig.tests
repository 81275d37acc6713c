import ./reference/compare_assembly
import ./reference/greedy
import ./reference/plain_assembly

test "edges score less as they drift apart" {
  expect agreement([9; 8], [9; 8]) == perfect_score
  expect agreement([9; 8], [9, 9, 9, 6, 9, 9, 9, 11]) == perfect_score - 13
  expect agreement([0; 8], [255; 8]) == 0
}

test "a seed always gives the same dig, and another seed gives another" {
  expect Dig.new(100, 1).joins == Dig.new(100, 1).joins
  expect Dig.new(100, 1).joins != Dig.new(100, 2).joins
}

test "a dig of any size gets the greedy method's pairs" (sherd_count: u8, seed: Int) {
  dig = Dig.new(sherd_count, seed)
  expect dig.sherd_count() == sherd_count
  expect sherds.pair_up(sherd_count, dig.joins).pairs() == greedy.pairs(dig.joins)
}

test "every break in a pot is among the candidates" {
  dig = Dig.new(2 * sherds_per_pot, 1)
  var breaks = Set<(Sherd, Sherd)>()
  for join in dig.joins {
    if dig.were_neighbours(join.a, join.b) {
      breaks.add((min(join.a, join.b), max(join.a, join.b)))
    }
  }

  // A pot has 48 breaks within its rings, and 40 between them.
  expect breaks.size == 2 * (48 + 40)
}

test "most pairs are real neighbours, but wear fools a few" {
  dig = Dig.new(2000, 1)
  pairs = sherds.pair_up(2000, dig.joins).pairs()
  real = pairs.count(pair => dig.were_neighbours(pair.a, pair.b))
  expect pairs.size * 8 / 10 < real < pairs.size
}

test "the candidates by edge are the same candidates" {
  dig = Dig.new(100, 1)
  expect dig.edge_counts() == List<u8>.filled(100, 4)
  expect dig.edge_joins().map(join => Join { a: join.a.sherd, b: join.b.sherd, score: join.score })
    == dig.joins
}

test "the real joins fit together into the pots" {
  dig = Dig.new(2 * sherds_per_pot + 3, 1)
  real = dig.edge_joins().filter(join => dig.were_joined(join.a, join.b))
  found = sherds.assemble(dig.edge_counts(), real, [], limit: 1000)
  expect found.kept.size == 2 * (48 + 40) + 2
  expect List.filled_by(found.vessel_count(), vessel => found.sherds_of(vessel).size).sorted()
    == [3, 48, 48]
}

test "neighbours were joined along just one edge of each, whichever is named first" {
  dig = Dig.new(sherds_per_pot, 1)
  join = dig.edge_joins()[each(0, 1)]
  (a, b) = (End { ..join.a, edge: u8(each(0..4)) }, End { ..join.b, edge: u8(each(0..4)) })
  expect dig.were_joined(a, b) == (a == join.a and b == join.b)
  expect dig.were_joined(b, a) == dig.were_joined(a, b)
}

test "a dig of any size is assembled by the plain method's rules" (sherd_count: u8, seed: Int) {
  dig = Dig.new(sherd_count, seed)
  found = sherds.assemble(dig.edge_counts(), dig.edge_joins(), [], sherds_per_pot)
  expected = plain_assembly.assemble(sherd_count, dig.edge_joins(), [], sherds_per_pot)
  expect compare_assembly.check(found, dig.edge_counts(), expected) succeeds
}
