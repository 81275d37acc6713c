import random
import ./graphs { pair_some }
import ./planning { Planner }
import ./tiers { level_of }

test "a tier lets in just its open joins, from a list of several blocks" (seed: Int) {
  var rng = random.new(seed)
  joins = List.filled_by(rng.below(3 * block_size), _ => {
    Join {
      a: u32(2 * rng.below(20)),
      b: u32(2 * rng.below(20) + 1),
      score: u32([0, 1, 0xffff_ffff][rng.below(3)]),
    }
  })

  var planner = Planner.new(40, joins, minimum: 0, least_tier: joins.size / 4)
  var paired = SherdSet.new(40)
  first = planner.first()
  expect checked_joins(first, joins, 40) == joins.filter(join => level_of(join) >= first.lowest)

  while planner.next(paired) is some(tier) {
    pair_some(edit rng, 40, edit paired)
    expected = joins.filter(join => {
      tier.lowest <= level_of(join) <= tier.highest
        and not paired.has(join.a)
        and not paired.has(join.b)
    })

    expect open_joins(tier, joins, paired) == expected
  }
}
