// Lets the joins in a tier at a time, from the best down.
//
// No worse join can undo a pair, so the pairs that one tier ends with are final. Most of the later
// joins then have a sherd that's already paired, and cost only a glance at a set. On ten million
// sherds, that leaves about a quarter of the joins for the suitors to look at.

must only panic explicitly

import ./ranking { Join, Score, Sherd, SherdCount, are_sensible, bid, nobody, other_of, score_of }
import ./sherd_set { SherdSet }
import ./sieve

// A tier with fewer joins than this wouldn't repay its fixed costs.
pub const default_least_tier = 4096

// Each tier takes a pass through all the joins, so there mustn't be too many.
const most_tiers = 32

const largest_sample = 2048

// A tier has paid for itself if it closed one in this many of the later joins.
const least_gain = 100

type Scale = Int where 1 <= it <= 4

// A join's place in the ranking, apart from its higher sherd. Higher is better.
pub type Level = u64

pub inline fn level_of(join: Join) -> Level { bid(join.score, min(join.a, join.b)) }

// A join reaches a minimum score just when its level is at least this.
pub inline fn lowest_level(minimum: Score) -> Level { bid(minimum, nobody) }

// The joins whose levels are in this range, which includes both bounds.
pub data Tier { lowest: Level, highest: Level } where lowest <= highest

pub fn all_from(lowest: Level) -> Tier { Tier { lowest, highest: u64.max_value() } }

// Compares levels a half at a time, since a vector holds twice as many halves.
pub inline fn Tier.has(self, join: Join) -> Bool {
  claim result == (@lowest <= level_of(join) <= @highest)

  (score, lower) = (join.score, min(join.a, join.b))
  (least, most) = (score_of(@lowest), score_of(@highest))
  ((score > least) | ((score == least) & (lower <= other_of(@lowest))))
    & ((score < most) | ((score == most) & (lower >= other_of(@highest))))
}

pub spec fn Tier.members(self, joins: [Join]) -> [Join] { joins.filter(join => @has(join)) }

pub spec fn Tier.lets_in(self, join: Join, paired: SherdSet) -> Bool {
  @has(join) and not paired.contains(join.a) and not paired.contains(join.b)
}

pub spec fn Tier.open_members(self, joins: [Join], paired: SherdSet) -> [Join] {
  joins.filter(join => @lets_in(join, paired))
}

// Plans the tiers by a sample of the joins. A misleading sample can cost time, but never changes
// the answer, since the tiers always cover every level once, in order, down to the floor.
pub type Planner {
  sherd_count: SherdCount,
  join_count: Size,
  least_tier: Size,
  pub readonly floor: Level,        // no lower level is ever let in
  pub readonly sample: List<Join>,  // best first, and only those that may still be let in
  step: Size where it > 0,          // how many joins each one in the sample stands for
  left: Tier? = none,               // what comes after the tiers that have been returned
}
  claim if @left is some(left) { left.lowest == @floor }
  claim every join in @sample { level_of(join) >= @floor }

// The levels below this one haven't been let in yet.
pub spec fn Planner.levels_left(self) -> Int {
  if @left is some(left) { left.highest + 1 } else { @floor }
}

pub fn Planner.new(
  sherd_count: SherdCount,
  joins: [Join],
  least_tier: Size,
  minimum: Score = 0,
) -> Planner {
  claim every join in result.sample { joins.has(join) }
  claim result.floor == lowest_level(minimum) and result.levels_left() == result.floor

  floor = lowest_level(minimum)
  step = max(1, joins.size / min(64 + joins.size / 1024, largest_sample))
  size = if joins.size <= least_tier { 0 } else { joins.size / step }
  var sample = List.filled_by(size, i => joins[i * step + scatter(i, step)])
  sample.retain(join => level_of(join) >= floor)
  sample.sort_with((x, y) => level_of(x) > level_of(y))
  Planner { sherd_count, join_count: joins.size, least_tier, floor, sample, step }
}

// Lists of joins often repeat a pattern, which even steps could keep time with.
inline fn scatter(i: Size, step: Size) -> Int {
  claim 0 <= result < max(step, 1)

  Int((u64(i) *% 0x9e37_79b9_7f4a_7c15).mul_high(u64(step)))
}

// Returns the first tier. The joins needn't have been checked yet.
pub fn Planner.first(edit self) -> Tier {
  proved require @levels_left() == @floor
  claim result.highest == u64.max_value() and result.lowest == @levels_left()
  claim @sample == old @sample

  @split_off(all_from(@floor), paired_count: 0)
}

// Returns the next tier, or none after the last.
pub fn Planner.next(edit self, paired: SherdSet) -> Tier? {
  proved require are_sensible(paired.room, @sample)
  claim are_sensible(paired.room, @sample)
  claim if result is some(tier) {
    tier.highest + 1 == (old self).levels_left() and tier.lowest == @levels_left()
  } else {
    (old self).levels_left() == @floor
  }

  left = try @left.take()
  waiting = @sample.filter(join => level_of(join) <= left.highest)
  @sample = sieve.open_joins(left, waiting, paired)

  // Tiers only pay if their pairs close later joins. Where scores follow the sherds' numbers they
  // don't, and a small tier has work for only a few shares.
  has_paid = (waiting.size - @sample.size) * least_gain >= waiting.size
  @split_off(left, paired_count: paired.size(), scale: if has_paid { 1 } else { 4 })
}

// Returns the top of what's `left`, at `scale` times the usual size, and keeps the rest for later.
fn Planner.split_off(edit self, left: Tier, paired_count: Size, scale: Scale = 1) -> Tier {
  proved require @left is none, left.lowest == @floor
  proved require every join in @sample { level_of(join) <= left.highest }
  claim result.highest == left.highest and result.lowest == @levels_left()
  claim @sample == old @sample

  // Larger tiers have more joins that lose, and smaller ones take more passes.
  singles = @sherd_count - paired_count
  wanted = scale * max(singles / 5 + @join_count / most_tiers, @least_tier)
  sampled = max(1, wanted.ceil_div(@step))
  if 2 * @sample.size <= 3 * sampled { return left }

  lowest = level_of(@sample[sampled - 1])
  if lowest > @floor { @left = Tier { lowest: @floor, highest: lowest - 1 } }
  Tier { lowest, highest: left.highest }
}
