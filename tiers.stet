// Lets the joins in a tier at a time, from the best down.
//
// No worse join can undo a pair, so the pairs that one tier ends with are final. Most of the later
// joins then have a sherd that's already paired, and cost only a glance at a set. On ten million
// sherds, that leaves about a quarter of the joins for the suitors to look at.
//
// planning.stet decides where the tiers divide, and sieve.stet picks out each one's joins.

must only panic explicitly

import ./ranking { Join, Score, bid, nobody, other_of, score_of }
import ./sherd_set { SherdSet }

// A join's place in the ranking, apart from its higher sherd. Higher is better.
pub type Level = u64

pub inline fn level_of(join: Join) -> Level { bid(join.score, min(join.a, join.b)) }

// A join reaches a minimum score just when its level is at least this.
pub inline fn lowest_level(minimum: Score) -> Level { bid(minimum, nobody) }

// The joins whose levels are in this range, which includes both bounds.
pub data Tier { lowest: Level, highest: Level } where lowest <= highest

pub fn all_from(lowest: Level) -> Tier { Tier { lowest, highest: u64.max_value() } }

// Compares levels a half at a time, since a vector holds twice as many halves.
pub inline fn Tier.has(self, join: Join) -> Bool {
  claim result == (@lowest <= level_of(join) <= @highest)

  (score, lower) = (join.score, min(join.a, join.b))
  (least, most) = (score_of(@lowest), score_of(@highest))
  ((score > least) | ((score == least) & (lower <= other_of(@lowest))))
    & ((score < most) | ((score == most) & (lower >= other_of(@highest))))
}

pub spec fn Tier.members(self, joins: [Join]) -> [Join] { joins.filter(join => @has(join)) }

pub spec fn Tier.lets_in(self, join: Join, paired: SherdSet) -> Bool {
  @has(join) and not paired.contains(join.a) and not paired.contains(join.b)
}

pub spec fn Tier.open_members(self, joins: [Join], paired: SherdSet) -> [Join] {
  joins.filter(join => @lets_in(join, paired))
}
