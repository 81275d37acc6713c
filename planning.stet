// Plans the tiers by a sample of the joins. A misleading sample can cost time, but never changes
// the answer, since the tiers always cover every level once, in order, down to the floor.

must only panic explicitly

import ./ranking { Join, Score, SherdCount, are_sensible }
import ./sherd_set { SherdSet }
import ./sieve
import ./tiers { Level, Tier, all_from, level_of, lowest_level }

// A tier with fewer joins than this wouldn't repay its fixed costs.
pub const default_least_tier = 4096

// Each tier takes a pass through all the joins, so there mustn't be too many.
const most_tiers = 32

const largest_sample = 2048

// A tier has paid for itself if it closed one in this many of the later joins.
const least_gain = 100

type Scale = Int where 1 <= it <= 4

pub type Planner {
  sherd_count: SherdCount,
  join_count: Size,
  least_tier: Size,
  pub readonly floor: Level,        // no lower level is ever let in
  pub readonly sample: List<Join>,  // best first, and only those that may still be let in
  step: Size where it > 0,          // how many joins each one in the sample stands for
  left: Tier? = none,               // what comes after the tiers that have been returned
}
  claim if @left is some(left) { left.lowest == @floor }
  claim every join in @sample { level_of(join) >= @floor }

// The levels below this one haven't been let in yet.
pub spec fn Planner.levels_left(self) -> Int {
  if @left is some(left) { left.highest + 1 } else { @floor }
}

// This is where pairing applies the minimum. It becomes the floor, so a weaker join is in no tier,
// and the caller's list needn't be copied to leave it out.
pub fn Planner.new(
  sherd_count: SherdCount,
  joins: [Join],
  minimum: Score,
  least_tier: Size,
) -> Planner {
  claim every join in result.sample { joins.has(join) }
  claim result.floor == lowest_level(minimum) and result.levels_left() == result.floor

  floor = lowest_level(minimum)
  step = max(1, joins.size / min(64 + joins.size / 1024, largest_sample))
  size = if joins.size <= least_tier { 0 } else { joins.size / step }
  var sample = List.filled_by(size, i => joins[i * step + scatter(i, step)])
  sample.retain(join => level_of(join) >= floor)
  sample.sort_with((x, y) => level_of(x) > level_of(y))
  Planner { sherd_count, join_count: joins.size, least_tier, floor, sample, step }
}

// Lists of joins often repeat a pattern, which even steps could keep time with.
inline fn scatter(i: Size, step: Size) -> Int {
  claim 0 <= result < max(step, 1)

  Int((u64(i) *% 0x9e37_79b9_7f4a_7c15).mul_high(u64(step)))
}

// Returns the first tier. The joins needn't have been checked yet.
pub fn Planner.first(edit self) -> Tier {
  proved require @levels_left() == @floor
  claim result.highest == u64.max_value() and result.lowest == @levels_left()
  claim @sample == old @sample

  @split_off(all_from(@floor), paired_count: 0)
}

// Returns the next tier, or none after the last.
pub fn Planner.next(edit self, paired: SherdSet) -> Tier? {
  proved require are_sensible(paired.room, @sample)
  claim are_sensible(paired.room, @sample)
  claim if result is some(tier) {
    tier.highest + 1 == (old self).levels_left() and tier.lowest == @levels_left()
  } else {
    (old self).levels_left() == @floor
  }

  left = try @left.take()
  waiting = @sample.filter(join => level_of(join) <= left.highest)
  @sample = sieve.open_joins(left, waiting, paired)

  // Tiers only pay if their pairs close later joins. Where scores follow the sherds' numbers they
  // don't, and a small tier has work for only a few shares.
  has_paid = (waiting.size - @sample.size) * least_gain >= waiting.size
  @split_off(left, paired_count: paired.size(), scale: if has_paid { 1 } else { 4 })
}

// Returns the top of what's `left`, at `scale` times the usual size, and keeps the rest for later.
fn Planner.split_off(edit self, left: Tier, paired_count: Size, scale: Scale = 1) -> Tier {
  proved require @left is none, left.lowest == @floor
  proved require every join in @sample { level_of(join) <= left.highest }
  claim result.highest == left.highest and result.lowest == @levels_left()
  claim @sample == old @sample

  // Larger tiers have more joins that lose, and smaller ones take more passes.
  singles = @sherd_count - paired_count
  wanted = scale * max(singles / 5 + @join_count / most_tiers, @least_tier)
  sampled = max(1, wanted.ceil_div(@step))
  if 2 * @sample.size <= 3 * sampled { return left }

  lowest = level_of(@sample[sampled - 1])
  if lowest > @floor { @left = Tier { lowest: @floor, highest: lowest - 1 } }
  Tier { lowest, highest: left.highest }
}
