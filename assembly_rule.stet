// Which of the chosen joins are kept, in the owner's words, and what follows from that.
//
// A grouping is a list that has, for each sherd, the lowest one in its vessel.
import ./choice_rule { is_free }
import ./ends { EdgeJoin, are_apart, reaching }
import ./ranking { Score }

pub spec fn is_grouping(lowest: [Int]) -> Bool {
  every sherd in 0..lowest.size {
    0 <= lowest[sherd] <= sherd and lowest[lowest[sherd]] == lowest[sherd]
  }
}

pub spec fn all_alone(sherd_count: Int) -> [Int] { range_list(0, sherd_count) }

pub spec fn lowest_with(lowest: [Int], sherd: Int) -> Int { lowest.get(sherd) else sherd }

pub spec fn are_together(lowest: [Int], x: Int, y: Int) -> Bool {
  lowest_with(lowest, x) == lowest_with(lowest, y)
}

// How many sherds are in the vessel whose lowest sherd is `first`.
pub spec fn size_from(lowest: [Int], first: Int) -> Int { lowest.count(other => other == first) }

pub spec fn vessel_size(lowest: [Int], sherd: Int) -> Int {
  size_from(lowest, lowest_with(lowest, sherd))
}

// The grouping once the vessels whose lowest sherds are `x` and `y` have become one.
pub spec fn merged(lowest: [Int], x: Int, y: Int) -> [Int] {
  lowest.map(first => if first == max(x, y) { min(x, y) } else { first })
}

pub spec fn with_join(lowest: [Int], join: EdgeJoin) -> [Int] {
  merged(lowest, lowest_with(lowest, join.a.sherd), lowest_with(lowest, join.b.sherd))
}

pub spec fn with_joins(lowest: [Int], joins: [EdgeJoin]) -> [Int] {
  claim result.size == lowest.size
  claim if is_grouping(lowest) and are_within(lowest.size, joins) { is_grouping(result) }

  last = joins.last() else return lowest
  with_join(with_joins(lowest, joins[..joins.size - 1]), last)
}

// Whether a join's sherds are already in one vessel, or their two don't exceed the limit together.
pub spec fn fits(lowest: [Int], join: EdgeJoin, limit: Int) -> Bool {
  are_together(lowest, join.a.sherd, join.b.sherd)
    or vessel_size(lowest, join.a.sherd) + vessel_size(lowest, join.b.sherd) <= limit
}

// Goes through the chosen joins, starting from the vessels that glue makes, and keeps each that
// fits.
pub spec fn kept_from(start: [Int], chosen: [EdgeJoin], limit: Int) -> [EdgeJoin] {
  last = chosen.last() else return []
  earlier = kept_from(start, chosen[..chosen.size - 1], limit)
  if fits(with_joins(start, earlier), last, limit) { earlier + [last] } else { earlier }
}

pub spec fn set_aside_from(start: [Int], chosen: [EdgeJoin], limit: Int) -> [EdgeJoin] {
  last = chosen.last() else return []
  before = chosen[..chosen.size - 1]
  earlier = set_aside_from(start, before, limit)
  if fits(with_joins(start, kept_from(start, before, limit)), last, limit) {
    earlier
  } else {
    earlier + [last]
  }
}

pub spec fn are_within(sherd_count: Int, joins: [EdgeJoin]) -> Bool {
  every join in joins { join.a.sherd < sherd_count and join.b.sherd < sherd_count }
}

pub proof fn a_merge_adds_the_sizes(lowest: [Int], x: Int, y: Int) {
  require x != y

  claim size_from(merged(lowest, x, y), min(x, y)) == size_from(lowest, x) + size_from(lowest, y)
  claim size_from(lowest, x) + size_from(lowest, y) <= lowest.size
  claim every first in 0..lowest.size {
    if first != x and first != y {
      size_from(merged(lowest, x, y), first) == size_from(lowest, first)
    }
  }
}

// The chosen joins are shared out between the two lists, and keep their order.
pub proof fn each_join_goes_one_way(start: [Int], chosen: [EdgeJoin], limit: Int) {
  require are_apart(chosen), choice_rule.is_best_first(chosen)

  spec kept = kept_from(start, chosen, limit)
  spec set_aside = set_aside_from(start, chosen, limit)
  claim every join: EdgeJoin { chosen.has(join) == (kept.has(join) or set_aside.has(join)) }
  claim are_apart(kept) and are_apart(set_aside) and choice_rule.is_best_first(set_aside)
  claim every join in set_aside { is_free(join, kept) }

  if chosen.size > 0 {
    each_join_goes_one_way(start, chosen[..chosen.size - 1], limit)
  }
}

// A join puts its sherds in one vessel, and no later one parts them.
pub proof fn joins_hold(start: [Int], joins: [EdgeJoin]) {
  require are_within(start.size, joins)

  spec after = with_joins(start, joins)
  claim every join in joins { are_together(after, join.a.sherd, join.b.sherd) }
  claim every x in 0..start.size {
    every y in 0..start.size {
      if are_together(start, x, y) { are_together(after, x, y) }
    }
  }

  if joins.size > 0 { joins_hold(start, joins[..joins.size - 1]) }
}

pub proof fn joins_add_up(start: [Int], first: [EdgeJoin], second: [EdgeJoin]) {
  claim with_joins(with_joins(start, first), second) == with_joins(start, first + second)

  if second.size > 0 { joins_add_up(start, first, second[..second.size - 1]) }
}

// Only joins put sherds in one vessel. However the sherds are painted, if no join is between two
// colours, then each vessel has just one.
pub proof fn a_vessel_is_connected(colours: [Int], joins: [EdgeJoin]) {
  require are_within(colours.size, joins)
  require every join in joins { colours[join.a.sherd] == colours[join.b.sherd] }

  claim every sherd, first in with_joins(all_alone(colours.size), joins) {
    0 <= first <= sherd and colours[first] == colours[sherd]
  }

  if joins.size > 0 { a_vessel_is_connected(colours, joins[..joins.size - 1]) }
}

// Whether each vessel of `after` that exceeds the limit was in one piece at the `start`.
pub spec fn keeps_the_limit(start: [Int], after: [Int], limit: Int) -> Bool {
  every x in 0..after.size {
    every y in 0..after.size {
      if are_together(after, x, y) and vessel_size(after, x) > limit { are_together(start, x, y) }
    }
  }
}

pub proof fn only_glue_exceeds_the_limit(start: [Int], chosen: [EdgeJoin], limit: Int) {
  require is_grouping(start), are_within(start.size, chosen)

  spec after = with_joins(start, kept_from(start, chosen, limit))
  claim is_grouping(after) and keeps_the_limit(start, after, limit)

  if chosen.last() is some(last) {
    spec earlier = kept_from(start, chosen[..chosen.size - 1], limit)
    only_glue_exceeds_the_limit(start, chosen[..chosen.size - 1], limit)
    if fits(with_joins(start, earlier), last, limit) {
      a_join_that_fits_keeps_the_limit(start, with_joins(start, earlier), last, limit)
    }
  }
}

proof fn a_join_that_fits_keeps_the_limit(start: [Int], before: [Int], join: EdgeJoin, limit: Int) {
  require is_grouping(before), keeps_the_limit(start, before, limit)
  require join.a.sherd < before.size, join.b.sherd < before.size, fits(before, join, limit)

  claim is_grouping(with_join(before, join))
  claim keeps_the_limit(start, with_join(before, join), limit)

  if are_together(before, join.a.sherd, join.b.sherd) {
    prove with_join(before, join) == before
  } else {
    a_merge_adds_the_sizes(before, before[join.a.sherd], before[join.b.sherd])
  }
}

// Weak joins come last, when the others have already been kept or set aside.
pub proof fn only_weak_joins_go(start: [Int], chosen: [EdgeJoin], limit: Int, minimum: Score) {
  require choice_rule.is_best_first(chosen)

  spec strong = reaching(chosen, minimum)
  spec kept = kept_from(start, chosen, limit)
  spec set_aside = set_aside_from(start, chosen, limit)
  claim kept_from(start, strong, limit) == reaching(kept, minimum)
  claim set_aside_from(start, strong, limit) == reaching(set_aside, minimum)

  if chosen.last() is some(last) {
    only_weak_joins_go(start, chosen[..chosen.size - 1], limit, minimum)
    if last.score >= minimum {
      prove strong == chosen
      prove reaching(chosen[..chosen.size - 1], minimum) == chosen[..chosen.size - 1]
    } else {
      prove strong == reaching(chosen[..chosen.size - 1], minimum)
    }
  }
}
