// Lets the joins in a tier at a time, from the best down.
//
// No worse join can undo a pair, so the pairs that one tier ends with are final. Most of the later
// joins then have a sherd that's already paired, and cost only a glance at a set. On ten million
// sherds, that leaves about a quarter of the joins for the suitors to look at.

must only panic explicitly

import masks
import ./ranking { Join, Score, Sherd, SherdCount, are_sensible, bid, nobody, other_of, score_of }
import ./sherd_set { SherdSet }

// A tier with fewer joins than this wouldn't repay its fixed costs.
pub const default_least_tier = 4096

// Each tier takes a pass through all the joins, so there mustn't be too many.
const most_tiers = 32

const largest_sample = 2048

// A tier has paid for itself if it closed one in this many of the later joins.
const least_gain = 100

type Scale = Int where 1 <= it <= 4

// A join's place in the ranking, apart from its higher sherd. Higher is better.
pub type Level = u64

pub inline fn level_of(join: Join) -> Level { bid(join.score, min(join.a, join.b)) }

// A join reaches a minimum score just when its level is at least this.
pub inline fn lowest_level(minimum: Score) -> Level { bid(minimum, nobody) }

// The joins whose levels are in this range, which includes both bounds.
pub data Tier { lowest: Level, highest: Level } where lowest <= highest

pub fn all_from(lowest: Level) -> Tier { Tier { lowest, highest: u64.max_value() } }

// Chooses the tiers by a sample of the joins. A misleading sample can cost time, but never changes
// the answer, since the tiers always cover every level once, in order, down to the floor.
pub type Planner {
  sherd_count: SherdCount,
  join_count: Size,
  least_tier: Size,
  pub readonly floor: Level,        // no lower level is ever let in
  pub readonly sample: List<Join>,  // best first, and only those that may still be let in
  step: Size where it > 0,          // how many joins each one in the sample stands for
  left: Tier? = none,               // what comes after the tiers that have been returned
}
  claim if @left is some(left) { left.lowest == @floor }
  claim every join in @sample { level_of(join) >= @floor }

// The levels below this one haven't been let in yet.
pub spec fn Planner.levels_left(self) -> Int {
  if @left is some(left) { left.highest + 1 } else { @floor }
}

pub fn Planner.new(
  sherd_count: SherdCount,
  joins: [Join],
  least_tier: Size,
  minimum: Score = 0,
) -> Planner {
  claim every join in result.sample { joins.has(join) }
  claim result.floor == lowest_level(minimum) and result.levels_left() == result.floor

  floor = lowest_level(minimum)
  step = max(1, joins.size / min(64 + joins.size / 1024, largest_sample))
  size = if joins.size <= least_tier { 0 } else { joins.size / step }
  var sample = List.filled_by(size, i => joins[i * step + scatter(i, step)])
  sample.retain(join => level_of(join) >= floor)
  sample.sort_with((x, y) => level_of(x) > level_of(y))
  Planner { sherd_count, join_count: joins.size, least_tier, floor, sample, step }
}

// Lists of joins often repeat a pattern, which even steps could keep time with.
inline fn scatter(i: Size, step: Size) -> Int {
  claim 0 <= result < max(step, 1)

  Int((u64(i) *% 0x9e37_79b9_7f4a_7c15).mul_high(u64(step)))
}

// Returns the first tier. The joins needn't have been checked yet.
pub fn Planner.first(edit self) -> Tier {
  proved require @levels_left() == @floor
  claim result.highest == u64.max_value() and result.lowest == @levels_left()
  claim @sample == old @sample

  @split_off(all_from(@floor), paired_count: 0)
}

// Returns the next tier, or none after the last.
pub fn Planner.next(edit self, paired: SherdSet) -> Tier? {
  proved require are_sensible(paired.room, @sample)
  claim are_sensible(paired.room, @sample)
  claim if result is some(tier) {
    tier.highest + 1 == (old self).levels_left() and tier.lowest == @levels_left()
  } else {
    (old self).levels_left() == @floor
  }

  left = try @left.take()
  waiting = @sample.filter(join => level_of(join) <= left.highest)
  @sample = left.open_joins(waiting, paired)

  // Tiers only pay if their pairs close later joins. Where scores follow the sherds' numbers they
  // don't, and a small tier has work for only a few shares.
  has_paid = (waiting.size - @sample.size) * least_gain >= waiting.size
  @split_off(left, paired_count: paired.size(), scale: if has_paid { 1 } else { 4 })
}

// Returns the top of what's `left`, at `scale` times the usual size, and keeps the rest for later.
fn Planner.split_off(edit self, left: Tier, paired_count: Size, scale: Scale = 1) -> Tier {
  proved require @left is none, left.lowest == @floor
  proved require every join in @sample { level_of(join) <= left.highest }
  claim result.highest == left.highest and result.lowest == @levels_left()
  claim @sample == old @sample

  // Larger tiers have more joins that lose, and smaller ones take more passes.
  singles = @sherd_count - paired_count
  wanted = scale * max(singles / 5 + @join_count / most_tiers, @least_tier)
  sampled = max(1, wanted.ceil_div(@step))
  if 2 * @sample.size <= 3 * sampled { return left }

  lowest = level_of(@sample[sampled - 1])
  if lowest > @floor { @left = Tier { lowest: @floor, highest: lowest - 1 } }
  Tier { lowest, highest: left.highest }
}

// Whether both of a join's sherds are still single.
inline fn is_open(join: Join, paired: SherdSet) -> Bool {
  proved require join.a < paired.room, join.b < paired.room

  not (paired.has(join.a) | paired.has(join.b))
}

// Compares levels a half at a time, since a vector holds twice as many halves.
pub inline fn Tier.has(self, join: Join) -> Bool {
  claim result == (@lowest <= level_of(join) <= @highest)

  (score, lower) = (join.score, min(join.a, join.b))
  (least, most) = (score_of(@lowest), score_of(@highest))
  ((score > least) | ((score == least) & (lower <= other_of(@lowest))))
    & ((score < most) | ((score == most) & (lower >= other_of(@highest))))
}

// Returns a bit for each of 64 joins. Testing them 16 at a time makes for shorter vector code.
inline fn mask_of(group: [Join], passes: pure fn(Join) -> Bool) -> u64 {
  require group.size == 64
  claim every k in 0..64 { has_bit(result, k) == passes(group[k]) }
  claim (result == 0) == every join in group { not passes(join) }

  side_by_side(
    masks.bitmask_x16(k => passes(group[k])),
    masks.bitmask_x16(k => passes(group[k + 16])),
    masks.bitmask_x16(k => passes(group[k + 32])),
    masks.bitmask_x16(k => passes(group[k + 48])),
  )
}

inline fn side_by_side(a: u16, b: u16, c: u16, d: u16) -> u64 {
  claim every k in 0..64 {
    has_bit(result, k)
      == (has_bit(a, k) or has_bit(b, k - 16) or has_bit(c, k - 32) or has_bit(d, k - 48))
  }

  u64(a) | (u64(b) << 16) | (u64(c) << 32) | (u64(d) << 48)
}

// How many joins ahead to start fetching.
const prefetch_distance = 1024

pub spec fn Tier.members(self, joins: [Join]) -> [Join] { joins.filter(join => @has(join)) }

// Visits this tier's members among the 64 joins from `at` on, which are tested all at once. Each
// comes with its position among those members.
inline fn Tier.each_in_group(self, joins: [Join], at: Size, visit: fn(Int, Join)) {
  require at + 64 <= joins.size

  for line in 0..12 { joins.prefetch(at + prefetch_distance + line * 16 / 3) }
  group = joins[at..at + 64]
  var inside = mask_of(group, join => @has(join)), done = 0
  spec var from = 0
  while inside != 0 {
    invariant 0 <= done <= from <= 64 and done == @members(group[..from]).size
    invariant every k in 0..64 { has_bit(inside, k) == (k >= from and @has(group[k])) }

    next = masks.first_set_bit(inside)
    proof the_next_member(self, group, from, next)
    visit(done, group[next])
    done += 1
    spec from = next + 1
    inside = masks.clear_first_set_bit(inside)
  }

  prove @members(group[from..]).size == 0
  prove done == @members(group).size
}

proof fn the_next_member(tier: Tier, group: [Join], from: Int, next: Int) {
  require 0 <= from <= next < group.size, tier.has(group[next])
  require every k in from..next { not tier.has(group[k]) }

  spec done = tier.members(group[..from]).size
  claim tier.members(group[..next + 1]).size == done + 1
  claim tier.members(group).get(done) == group[next]

  prove tier.members(group[from..next]).size == 0
}

// Some join names a sherd that isn't in the collection, or the same sherd twice.
pub data Senseless {}

inline fn is_senseless(join: Join, sherd_count: u32) -> Bool {
  (max(join.a, join.b) >= sherd_count) | (join.a == join.b)
}

// Returns the joins of the first tier. It checks all of the joins as it goes, which saves a pass.
pub simd fn Tier.checked_joins(self, joins: [Join], sherd_count: u32) -> List<Join>
    fails Senseless {
  claim succeeds == are_sensible(sherd_count, joins)
  claim if succeeds { result == @members(joins) }

  var members = List<Join>(), at: Size = 0
  while at + 64 <= joins.size {
    invariant at <= joins.size and members == @members(joins[..at])

    group = joins[at..at + 64]
    if mask_of(group, join => is_senseless(join, sherd_count)) != 0 { fail Senseless {} }
    @each_in_group(joins, at, (done, join) => {
      invariant 0 <= done <= @members(group).size
        and members == @members(joins[..at]) + @members(group)[..done]

      members.push(join)
    })

    at += 64
  }

  for i in at..joins.size {
    invariant members == @members(joins[..i]) and are_sensible(sherd_count, joins[..i])

    if is_senseless(joins[i], sherd_count) { fail Senseless {} }
    if @has(joins[i]) { members.push(joins[i]) }
  }

  members
}

// Later tiers are sifted in blocks that stay in the fastest cache.
const block_size = 1024

// Returns the joins of this tier that are still open.
pub simd fn Tier.open_joins(self, joins: [Join], paired: SherdSet) -> List<Join> {
  proved require are_sensible(paired.room, joins)
  claim result == @open_members(joins, paired)

  var open = List<Join>(), kept = [Join { a: 0, b: 0, score: 0 }; block_size], at: Size = 0
  while at + block_size <= joins.size {
    invariant at <= joins.size and open == @open_members(joins[..at], paired)

    var half_open = 0
    for group in 0..block_size / 64 {
      invariant 0 <= half_open <= 64 * group
      invariant kept[..half_open] == those_half_open(@members(joins[at..at + 64 * group]), paired)

      half_open = @keep_half_open(joins, at + 64 * group, paired, edit kept, half_open)
    }

    count = keep_open(edit kept[..half_open], paired)
    proof three_sieves_make_one(self, joins[at..at + block_size], paired)
    open.extend(kept[..count])
    at += block_size
  }

  for i in at..joins.size {
    invariant open == @open_members(joins[..i], paired)

    if @has(joins[i]) and is_open(joins[i], paired) { open.push(joins[i]) }
  }

  open
}

// The joins whose `a` is still single.
pub spec fn those_half_open(joins: [Join], paired: SherdSet) -> [Join] {
  joins.filter(join => not paired.contains(join.a))
}

pub spec fn Tier.lets_in(self, join: Join, paired: SherdSet) -> Bool {
  @has(join) and not paired.contains(join.a) and not paired.contains(join.b)
}

pub spec fn Tier.open_members(self, joins: [Join], paired: SherdSet) -> [Join] {
  joins.filter(join => @lets_in(join, paired))
}

proof fn three_sieves_make_one(tier: Tier, joins: [Join], paired: SherdSet) {
  claim tier.open_members(joins, paired)
    == those_half_open(tier.members(joins), paired).filter(join => not paired.contains(join.b))
}

// Stores a group's half-open members in `kept` from `start` on, and returns where they stop.
inline fn Tier.keep_half_open(
  self,
  joins: [Join],
  at: Size,
  paired: SherdSet,
  edit kept: [Join],
  start: Size,
) -> Size {
  require at + 64 <= joins.size, start + 64 <= kept.size
  proved require are_sensible(paired.room, joins)
  spec members = @members(joins[at..at + 64])
  claim result <= start + 64
  claim kept[..result] == (old kept)[..start] + those_half_open(members, paired)

  // No branch could guess these tests, so each join is stored, and only counted if it passes.
  var stop: Int = start
  @each_in_group(joins, at, (done, join) => {
    invariant kept[..stop] == (old kept)[..start] + those_half_open(members[..done], paired)

    kept[stop] = join
    stop += Int(not paired.has(join.a))
  })

  stop
}

// Moves the joins whose `b` is still single to the front, and returns their number.
pub inline fn keep_open(edit joins: [Join], paired: SherdSet) -> Size {
  proved require every join in joins { join.b < paired.room }
  claim result <= joins.size
  claim joins[..result] == (old joins).filter(join => not paired.contains(join.b))

  // No branch could guess this test, so each join is stored, and only counted if it passes.
  var count = 0
  for i in 0..joins.size {
    join = joins[i]
    joins[count] = join
    count += Int(not paired.has(join.b))
  }

  count
}
