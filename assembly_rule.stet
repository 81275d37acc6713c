// Which of the chosen joins are kept, in the owner's words, and what follows from that.
//
// A grouping is a list that has, for each sherd, the lowest one in its vessel.
import ./ends { EdgeJoin }

pub spec fn is_grouping(lowest: [Int]) -> Bool {
  every sherd in 0..lowest.size {
    0 <= lowest[sherd] <= sherd and lowest[lowest[sherd]] == lowest[sherd]
  }
}

pub spec fn all_alone(sherd_count: Int) -> [Int] { range_list(0, sherd_count) }

pub spec fn lowest_with(lowest: [Int], sherd: Int) -> Int { lowest.get(sherd) else sherd }

pub spec fn are_together(lowest: [Int], x: Int, y: Int) -> Bool {
  lowest_with(lowest, x) == lowest_with(lowest, y)
}

// How many sherds are in the vessel whose lowest sherd is `first`.
pub spec fn size_from(lowest: [Int], first: Int) -> Int { lowest.count(other => other == first) }

pub spec fn vessel_size(lowest: [Int], sherd: Int) -> Int {
  size_from(lowest, lowest_with(lowest, sherd))
}

// The grouping once the vessels whose lowest sherds are `x` and `y` have become one.
pub spec fn merged(lowest: [Int], x: Int, y: Int) -> [Int] {
  lowest.map(first => if first == max(x, y) { min(x, y) } else { first })
}

pub spec fn with_join(lowest: [Int], join: EdgeJoin) -> [Int] {
  merged(lowest, lowest_with(lowest, join.a.sherd), lowest_with(lowest, join.b.sherd))
}

pub spec fn with_joins(lowest: [Int], joins: [EdgeJoin]) -> [Int] {
  claim result.size == lowest.size

  last = joins.last() else return lowest
  with_join(with_joins(lowest, joins[..joins.size - 1]), last)
}

// Whether a join's sherds are already in one vessel, or their two don't exceed the limit together.
pub spec fn fits(lowest: [Int], join: EdgeJoin, limit: Int) -> Bool {
  are_together(lowest, join.a.sherd, join.b.sherd)
    or vessel_size(lowest, join.a.sherd) + vessel_size(lowest, join.b.sherd) <= limit
}

// Goes through the chosen joins, starting from the vessels that glue makes, and keeps each that
// fits.
pub spec fn kept_from(start: [Int], chosen: [EdgeJoin], limit: Int) -> [EdgeJoin] {
  last = chosen.last() else return []
  earlier = kept_from(start, chosen[..chosen.size - 1], limit)
  if fits(with_joins(start, earlier), last, limit) { earlier + [last] } else { earlier }
}

pub spec fn set_aside_from(start: [Int], chosen: [EdgeJoin], limit: Int) -> [EdgeJoin] {
  last = chosen.last() else return []
  before = chosen[..chosen.size - 1]
  earlier = set_aside_from(start, before, limit)
  if fits(with_joins(start, kept_from(start, before, limit)), last, limit) {
    earlier
  } else {
    earlier + [last]
  }
}

pub spec fn are_within(sherd_count: Int, joins: [EdgeJoin]) -> Bool {
  every join in joins { join.a.sherd < sherd_count and join.b.sherd < sherd_count }
}

pub proof fn a_merge_adds_the_sizes(lowest: [Int], x: Int, y: Int) {
  require x != y

  claim size_from(merged(lowest, x, y), min(x, y)) == size_from(lowest, x) + size_from(lowest, y)
  claim size_from(lowest, x) + size_from(lowest, y) <= lowest.size
  claim every first in 0..lowest.size {
    if first != x and first != y {
      size_from(merged(lowest, x, y), first) == size_from(lowest, first)
    }
  }
}
