test "a tier has the levels from its lowest to its highest" {
  joins =
    [u32(0), 1, nobody].flat_map(score => List.filled_by(3, a => Join { a: u32(a), b: 3, score }))
  levels = [u64(0), u64.max_value()].list() + joins.map(join => level_of(join))
  (x, y) = (levels[each(0..11)], levels[each(0..11)])
  tier = Tier { lowest: min(x, y), highest: max(x, y) }
  for join in joins {
    expect tier.has(join) == (tier.lowest <= level_of(join) <= tier.highest)
  }
}
