// Candidate joins, and the one ranking that they all share.

// Sherds are numbered from 0.
pub type Sherd = u32

// How well two broken edges agree. Higher is better.
pub type Score = u32

// Two sherds that might fit together. It doesn't matter which of them is `a`.
pub data Join { a: Sherd, b: Sherd, score: Score }

// A join that has been turned to start from one of its sherds, which is `a`. Each join has two
// arcs.
pub type Arc = Join

// No collection is large enough to have a sherd with this number.
pub const nobody: Sherd = 0xffff_ffff

pub type SherdCount = Int where 0 <= it <= nobody

// A join as one of its sherds sees it: the score in the high half, and the other sherd's number,
// inverted, in the low half. One comparison of two bids then ranks their joins, ties included.
pub type Bid = u64

// This is lower than every real bid, and its other sherd is `nobody`.
pub const no_bid: Bid = 0

pub inline fn bid(score: Score, other: Sherd) -> Bid {
  claim result == score * (1 << 32) + (nobody - other)

  (u64(score) << 32) | u64(~other)
}

pub inline fn score_of(bid: Bid) -> Score { u32(bid >> 32) }

pub inline fn other_of(bid: Bid) -> Sherd { ~u32.wrap(bid) }

// Returns the join that a sherd's bid stands for, with that sherd as `a`.
pub inline fn join_of(sherd: Sherd, bid: Bid) -> Join {
  Join { a: sherd, b: other_of(bid), score: score_of(bid) }
}

pub inline fn turned_around(join: Join) -> Join { Join { a: join.b, b: join.a, score: join.score } }

// Whether a list has this join, either way round.
pub spec fn lists(joins: [Join], join: Join) -> Bool {
  joins.has(join) or joins.has(turned_around(join))
}

pub spec fn is_known(sherd_count: Int, join: Join) -> Bool {
  join.a < sherd_count and join.b < sherd_count
}

pub spec fn is_sensible(sherd_count: Int, join: Join) -> Bool {
  is_known(sherd_count, join) and join.a != join.b
}

pub spec fn are_sensible(sherd_count: Int, joins: [Join]) -> Bool {
  every join in joins { is_sensible(sherd_count, join) }
}

// The joins that score at least the minimum.
pub spec fn reaching(joins: [Join], minimum: Score) -> [Join] {
  joins.filter(join => join.score >= minimum)
}

// The ranking: by score, then by the lower sherd's number, and then by the higher one's.
pub spec fn outranks(x: Join, y: Join) -> Bool {
  if x.score != y.score { return x.score > y.score }
  if min(x.a, x.b) != min(y.a, y.b) { return min(x.a, x.b) < min(y.a, y.b) }
  max(x.a, x.b) < max(y.a, y.b)
}

// A circle of preferences, or a tie between different joins, would let timing pick the answer.
pub proof fn the_ranking_is_a_total_order(x: Join, y: Join, z: Join) {
  claim not (outranks(x, y) and outranks(y, x))
  claim if outranks(x, y) and outranks(y, z) { outranks(x, z) }
  claim outranks(x, y) or outranks(y, x) or x == y or x == Join { a: y.b, b: y.a, score: y.score }
}

// A sherd that compares its own bids follows the ranking, whether it's `a` or `b` in each join.
pub proof fn bids_follow_the_ranking(sherd: Sherd, x: Join, y: Join) {
  require x.a == sherd or x.b == sherd, y.a == sherd or y.b == sherd

  claim outranks(x, y)
    == (bid(x.score, if x.a == sherd { x.b } else { x.a })
      > bid(y.score, if y.a == sherd { y.b } else { y.a }))
}

pub proof fn a_bid_loses_nothing(score: Score, other: Sherd) {
  claim score_of(bid(score, other)) == score and other_of(bid(score, other)) == other
  claim if other != nobody { bid(score, other) > no_bid }
  claim other_of(no_bid) == nobody
}
