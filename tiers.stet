// Lets the joins in a tier at a time, from the best down.
//
// No worse join can undo a pair, so the pairs that one tier ends with are final. Most of the later
// joins then have a sherd that's already paired, and cost only a glance at a set. On ten million
// sherds, that leaves about a quarter of the joins for the suitors to look at.
import masks
import ./ranking { Join, bid, other_of, score_of }
import ./sherd_set { SherdSet }

// A tier with fewer joins than this wouldn't repay its fixed costs.
pub const default_least_tier = 4096

// Each tier takes a pass through all the joins, so there mustn't be too many.
const most_tiers = 32

const largest_sample = 2048

// A tier has paid for itself if it closed one in this many of the later joins.
const least_gain = 100

// A join's place in the ranking, apart from its higher sherd. Higher is better.
type Level = u64

inline fn level_of(join: Join) -> Level { bid(join.score, min(join.a, join.b)) }

// The joins whose levels are in this range, which includes both ends.
pub data Tier { lowest: Level, highest: Level } where lowest <= highest

const all_joins = Tier { lowest: 0, highest: u64.max_value() }

// Chooses the tiers by a sample of the joins. A misleading sample can cost time, but never changes
// the answer, since the tiers always cover every level once, in order.
pub type Planner {
  sherd_count: Size,
  join_count: Size,
  least_tier: Size,
  sample: List<Join>,  // best first, and only those that may still be let in
  step: Size,          // how many joins each one in the sample stands for
  left: Tier? = none,  // what comes after the tiers that have been returned
}

pub fn Planner.new(sherd_count: Size, joins: [Join], least_tier: Size) -> Planner {
  step = max(1, joins.size / min(64 + joins.size / 1024, largest_sample))
  size = if joins.size <= least_tier { 0 } else { joins.size / step }

  // Lists of joins often repeat a pattern, which even steps could keep time with.
  var sample = List.filled_by(size, i => {
    joins[i * step + Int((u64(i) *% 0x9e37_79b9_7f4a_7c15).mul_high(u64(step)))]
  })

  sample.sort_with((x, y) => level_of(x) > level_of(y))
  Planner { sherd_count, join_count: joins.size, least_tier, sample, step }
}

// Returns the first tier. The joins needn't have been checked yet.
pub fn Planner.first(edit self) -> Tier { @split_off(all_joins, singles: @sherd_count) }

// Returns the next tier, or none after the last.
pub fn Planner.next(edit self, paired: SherdSet) -> Tier? {
  left = try @left.take()
  @sample.retain(join => level_of(join) <= left.highest)
  waiting = @sample.size
  @sample.retain(join => is_open(join, paired))

  // Tiers only pay if their pairs close later joins. Where scores follow the sherds' numbers they
  // don't, and a small tier has work for only a few shares.
  has_paid = (waiting - @sample.size) * least_gain >= waiting
  @split_off(left, singles: @sherd_count - paired.size(), scale: if has_paid { 1 } else { 4 })
}

// Returns the top of what's `left`, at `scale` times the usual size, and keeps the rest for later.
fn Planner.split_off(edit self, left: Tier, singles: Int, scale: u8 = 1) -> Tier {
  // Larger tiers have more joins that lose, and smaller ones take more passes.
  wanted = scale * max(singles / 5 + @join_count / most_tiers, @least_tier)
  sampled = max(1, wanted.ceil_div(@step))
  if 2 * @sample.size <= 3 * sampled { return left }

  lowest = level_of(@sample[sampled - 1])
  if lowest > 0 { @left = Tier { lowest: 0, highest: lowest - 1 } }
  Tier { lowest, highest: left.highest }
}

// Whether both of a join's sherds are still single.
inline fn is_open(join: Join, paired: SherdSet) -> Bool {
  not (paired.has(join.a) | paired.has(join.b))
}

// Compares levels a half at a time, since a vector holds twice as many halves.
inline fn Tier.has(self, join: Join) -> Bool {
  (score, lower) = (join.score, min(join.a, join.b))
  (least, most) = (score_of(@lowest), score_of(@highest))
  ((score > least) | ((score == least) & (lower <= other_of(@lowest))))
    & ((score < most) | ((score == most) & (lower >= other_of(@highest))))
}

// Returns a bit for each of 64 joins. Testing them 16 at a time makes for shorter vector code.
inline fn mask_of(group: [Join], passes: fn(Join) -> Bool) -> u64 {
  require group.size == 64

  u64(masks.bitmask_x16(k => passes(group[k])))
    | (u64(masks.bitmask_x16(k => passes(group[k + 16]))) << 16)
    | (u64(masks.bitmask_x16(k => passes(group[k + 32]))) << 32)
    | (u64(masks.bitmask_x16(k => passes(group[k + 48]))) << 48)
}

// How many joins ahead to start fetching.
const prefetch_distance = 1024

// Visits this tier's members among the 64 joins from `at` on, which are tested all at once.
inline fn Tier.each_in_group(self, joins: [Join], at: Size, visit: fn(Join)) {
  for line in 0..12 { joins.prefetch(at + prefetch_distance + line * 16 / 3) }
  group = joins[at..at + 64]
  var inside = mask_of(group, join => @has(join))
  while inside != 0 {
    visit(group[masks.first_set_bit(inside)])
    inside = masks.clear_first_set_bit(inside)
  }
}

// Some join names a sherd that isn't in the collection, or the same sherd twice.
pub data Senseless {}

inline fn is_senseless(join: Join, sherd_count: u32) -> Bool {
  (max(join.a, join.b) >= sherd_count) | (join.a == join.b)
}

// Returns the joins of the first tier. It checks all of the joins as it goes, which saves a pass.
pub simd fn Tier.checked_joins(self, joins: [Join], sherd_count: u32) -> List<Join>
    fails Senseless {
  var members = List<Join>(), at: Size = 0
  while at + 64 <= joins.size {
    group = joins[at..at + 64]
    if mask_of(group, join => is_senseless(join, sherd_count)) != 0 { fail Senseless {} }
    @each_in_group(joins, at, join => members.push(join))
    at += 64
  }

  for join in joins[at..] {
    if is_senseless(join, sherd_count) { fail Senseless {} }
    if @has(join) { members.push(join) }
  }

  members
}

// Later tiers are sifted in blocks that stay in the fastest cache.
const block_size = 1024

// Returns the joins of this tier that are still open.
pub simd fn Tier.open_joins(self, joins: [Join], paired: SherdSet) -> List<Join> {
  var open = List<Join>(), kept = [Join { a: 0, b: 0, score: 0 }; block_size], at: Size = 0
  while at + block_size <= joins.size {
    // No branch could guess these tests, so each join is stored, and only counted if it passes.
    var half_open = 0
    for start in at..at + block_size by 64 {
      @each_in_group(joins, start, join => {
        kept[half_open] = join
        half_open += Int(not paired.has(join.a))
      })
    }

    var count = 0
    for i in 0..half_open {
      join = kept[i]
      kept[count] = join
      count += Int(not paired.has(join.b))
    }

    open.extend(kept[..count])
    at += block_size
  }

  for join in joins[at..] {
    if @has(join) and is_open(join, paired) { open.push(join) }
  }

  open
}
