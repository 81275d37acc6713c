import random
import ./graphs { pair_some, random_graph }

test "the tiers cover every level once, from the best down" (seed: Int) {
  var rng = random.new(seed)
  graph = random_graph(edit rng, 200)
  var planner = Planner.new(graph.sherd_count, graph.joins, minimum: 0, least_tier: 0)
  var paired = SherdSet.new(graph.sherd_count), tiers: List<Tier> = [planner.first()]
  while planner.next(paired) is some(tier) {
    tiers.push(tier)
    if rng.chance(0.5) { pair_some(edit rng, graph.sherd_count, edit paired) }
  }

  expect tiers[0].highest == u64.max_value() and tiers[tiers.size - 1].lowest == 0
  for i in 1..tiers.size { expect tiers[i].highest == tiers[i - 1].lowest - 1 }
}

fn equal_scores() -> List<Join> {
  List.filled_by(5000, i => Join { a: u32(i % 100), b: 100, score: 7 })
}

test "equal scores are split into tiers too, but never too many" {
  var planner = Planner.new(101, equal_scores(), minimum: 0, least_tier: 0)
  var paired = SherdSet.new(101)
  var count = 1
  _ = planner.first()
  loop {
    // Each tier closes some of the later joins.
    if planner.sample.last() is some(worst) { paired.add(worst.a) }
    if planner.next(paired) is none { break }
    count += 1
  }

  expect 10 < count <= most_tiers
}

test "no tier is spent on joins below the minimum" {
  var planner = Planner.new(101, equal_scores(), minimum: 8, least_tier: 0)
  expect planner.first() == Tier { lowest: 8 << 32, highest: u64.max_value() }
  expect planner.next(SherdSet.new(101)) is none
}

test "a tier that closes no later join is followed by a larger one" {
  var planner = Planner.new(101, equal_scores(), minimum: 0, least_tier: 0), count = 1
  _ = planner.first()
  while planner.next(SherdSet.new(101)) is not none { count += 1 }
  expect 4 < count <= 1 + most_tiers / 4
}
