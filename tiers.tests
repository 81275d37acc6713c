import random
import ./graphs { random_graph }

fn pair_some(edit rng: random.Rng, sherd_count: Int, edit paired: SherdSet) {
  for _ in 0..sherd_count / 4 { paired.add(u32(rng.below(sherd_count))) }
}

test "the tiers cover every level once, from the best down" (seed: Int) {
  var rng = random.new(seed)
  graph = random_graph(edit rng, 200)
  var planner = Planner.new(graph.sherd_count, graph.joins, least_tier: 0)
  var paired = SherdSet.new(graph.sherd_count), tiers: List<Tier> = [planner.first()]
  while planner.next(paired) is some(tier) {
    tiers.push(tier)
    if rng.chance(0.5) { pair_some(edit rng, graph.sherd_count, edit paired) }
  }

  expect tiers[0].highest == u64.max_value() and tiers[tiers.size - 1].lowest == 0
  for i in 1..tiers.size { expect tiers[i].highest == tiers[i - 1].lowest - 1 }
}

fn equal_scores() -> List<Join> {
  List.filled_by(5000, i => Join { a: u32(i % 100), b: 100, score: 7 })
}

test "equal scores are split into tiers too, but never too many" {
  var planner = Planner.new(101, equal_scores(), least_tier: 0), paired = SherdSet.new(101)
  var count = 1
  _ = planner.first()
  loop {
    // Each tier closes some of the later joins.
    if planner.sample.last() is some(worst) { paired.add(worst.a) }
    if planner.next(paired) is none { break }
    count += 1
  }

  expect 10 < count <= most_tiers
}

test "no tier is spent on joins below the minimum" {
  var planner = Planner.new(101, equal_scores(), least_tier: 0, minimum: 8)
  expect planner.first() == Tier { lowest: 8 << 32, highest: u64.max_value() }
  expect planner.next(SherdSet.new(101)) is none
}

test "a tier that closes no later join is followed by a larger one" {
  var planner = Planner.new(101, equal_scores(), least_tier: 0), count = 1
  _ = planner.first()
  while planner.next(SherdSet.new(101)) is not none { count += 1 }
  expect 4 < count <= 1 + most_tiers / 4
}

test "a tier lets in just its open joins, from a list of several blocks" (seed: Int) {
  var rng = random.new(seed)
  joins = List.filled_by(rng.below(3 * block_size), _ => {
    Join {
      a: u32(2 * rng.below(20)),
      b: u32(2 * rng.below(20) + 1),
      score: u32([0, 1, 0xffff_ffff][rng.below(3)]),
    }
  })

  var planner = Planner.new(40, joins, least_tier: joins.size / 4), paired = SherdSet.new(40)
  first = planner.first()
  expect first.checked_joins(joins, 40) == joins.filter(join => level_of(join) >= first.lowest)

  while planner.next(paired) is some(tier) {
    pair_some(edit rng, 40, edit paired)
    expected = joins.filter(join => {
      tier.lowest <= level_of(join) <= tier.highest
        and not paired.has(join.a)
        and not paired.has(join.b)
    })

    expect tier.open_joins(joins, paired) == expected
  }
}

test "a tier has the levels from its lowest to its highest" {
  joins =
    [u32(0), 1, nobody].flat_map(score => List.filled_by(3, a => Join { a: u32(a), b: 3, score }))
  levels = [u64(0), u64.max_value()].list() + joins.map(join => level_of(join))
  (x, y) = (levels[each(0..11)], levels[each(0..11)])
  tier = Tier { lowest: min(x, y), highest: max(x, y) }
  for join in joins {
    expect tier.has(join) == (tier.lowest <= level_of(join) <= tier.highest)
  }
}
