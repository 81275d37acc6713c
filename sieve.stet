// Picks a tier's joins out of a long list. Each tier takes a pass through all the joins, so this is
// vector code, which tests 64 of them at once.

must only panic explicitly

import masks
import ./pairing_refusals { Senseless, is_senseless }
import ./ranking { Join, are_sensible }
import ./sherd_set { SherdSet }
import ./tiers { Tier }

// Returns a bit for each of 64 joins. Testing them 16 at a time makes for shorter vector code.
inline fn mask_of(group: [Join], passes: pure fn(Join) -> Bool) -> u64 {
  require group.size == 64
  claim every k in 0..64 { has_bit(result, k) == passes(group[k]) }
  claim (result == 0) == every join in group { not passes(join) }

  side_by_side(
    masks.bitmask_x16(k => passes(group[k])),
    masks.bitmask_x16(k => passes(group[k + 16])),
    masks.bitmask_x16(k => passes(group[k + 32])),
    masks.bitmask_x16(k => passes(group[k + 48])),
  )
}

inline fn side_by_side(a: u16, b: u16, c: u16, d: u16) -> u64 {
  claim every k in 0..64 {
    has_bit(result, k)
      == (has_bit(a, k) or has_bit(b, k - 16) or has_bit(c, k - 32) or has_bit(d, k - 48))
  }

  u64(a) | (u64(b) << 16) | (u64(c) << 32) | (u64(d) << 48)
}

// How many joins ahead to start fetching.
const prefetch_distance = 1024

// Visits a tier's members among the 64 joins from `at` on, which are tested all at once. Each
// comes with its position among those members.
inline fn each_in_group(tier: Tier, joins: [Join], at: Size, visit: fn(Int, Join)) {
  require at + 64 <= joins.size

  for line in 0..12 { joins.prefetch(at + prefetch_distance + line * 16 / 3) }
  group = joins[at..at + 64]
  var inside = mask_of(group, join => tier.has(join)), done = 0
  spec var from = 0
  while inside != 0 {
    invariant 0 <= done <= from <= 64 and done == tier.members(group[..from]).size
    invariant every k in 0..64 { has_bit(inside, k) == (k >= from and tier.has(group[k])) }

    next = masks.first_set_bit(inside)
    proof the_next_member(tier, group, from, next)
    visit(done, group[next])
    done += 1
    spec from = next + 1
    inside = masks.clear_first_set_bit(inside)
  }

  prove tier.members(group[from..]).size == 0
  prove done == tier.members(group).size
}

proof fn the_next_member(tier: Tier, group: [Join], from: Int, next: Int) {
  require 0 <= from <= next < group.size, tier.has(group[next])
  require every k in from..next { not tier.has(group[k]) }

  spec done = tier.members(group[..from]).size
  claim tier.members(group[..next + 1]).size == done + 1
  claim tier.members(group).get(done) == group[next]

  prove tier.members(group[from..next]).size == 0
}

// Returns the joins of the first tier. It checks all of the joins as it goes, whatever they score,
// which saves a pass.
pub simd fn checked_joins(tier: Tier, joins: [Join], sherd_count: u32) -> List<Join>
    fails Senseless {
  claim succeeds == are_sensible(sherd_count, joins)
  claim if succeeds { result == tier.members(joins) }

  var members = List<Join>(), at: Size = 0
  while at + 64 <= joins.size {
    invariant at <= joins.size and members == tier.members(joins[..at])

    group = joins[at..at + 64]
    if mask_of(group, join => is_senseless(join, sherd_count)) != 0 { fail Senseless {} }
    each_in_group(tier, joins, at, (done, join) => {
      invariant 0 <= done <= tier.members(group).size
        and members == tier.members(joins[..at]) + tier.members(group)[..done]

      members.push(join)
    })

    at += 64
  }

  for i in at..joins.size {
    invariant members == tier.members(joins[..i]) and are_sensible(sherd_count, joins[..i])

    if is_senseless(joins[i], sherd_count) { fail Senseless {} }
    if tier.has(joins[i]) { members.push(joins[i]) }
  }

  members
}

// Whether both of a join's sherds are still single.
inline fn is_open(join: Join, paired: SherdSet) -> Bool {
  proved require join.a < paired.room, join.b < paired.room

  not (paired.has(join.a) | paired.has(join.b))
}

// Later tiers are sieved in blocks that stay in the fastest cache.
const block_size = 1024

// Returns the joins of a later tier that are still open.
pub simd fn open_joins(tier: Tier, joins: [Join], paired: SherdSet) -> List<Join> {
  proved require are_sensible(paired.room, joins)
  claim result == tier.open_members(joins, paired)

  var open = List<Join>(), kept = [Join { a: 0, b: 0, score: 0 }; block_size], at: Size = 0
  while at + block_size <= joins.size {
    invariant at <= joins.size and open == tier.open_members(joins[..at], paired)

    var half_open = 0
    for group in 0..block_size / 64 {
      invariant 0 <= half_open <= 64 * group
      invariant kept[..half_open]
        == those_half_open(tier.members(joins[at..at + 64 * group]), paired)

      half_open = keep_half_open(tier, joins, at + 64 * group, paired, edit kept, half_open)
    }

    count = keep_open(edit kept[..half_open], paired)
    proof three_sieves_make_one(tier, joins[at..at + block_size], paired)
    open.extend(kept[..count])
    at += block_size
  }

  for i in at..joins.size {
    invariant open == tier.open_members(joins[..i], paired)

    if tier.has(joins[i]) and is_open(joins[i], paired) { open.push(joins[i]) }
  }

  open
}

// The joins whose `a` is still single.
pub spec fn those_half_open(joins: [Join], paired: SherdSet) -> [Join] {
  joins.filter(join => not paired.contains(join.a))
}

proof fn three_sieves_make_one(tier: Tier, joins: [Join], paired: SherdSet) {
  claim tier.open_members(joins, paired)
    == those_half_open(tier.members(joins), paired).filter(join => not paired.contains(join.b))
}

// Stores a group's half-open members in `kept` from `start` on, and returns where they stop.
inline fn keep_half_open(
  tier: Tier,
  joins: [Join],
  at: Size,
  paired: SherdSet,
  edit kept: [Join],
  start: Size,
) -> Size {
  require at + 64 <= joins.size, start + 64 <= kept.size
  proved require are_sensible(paired.room, joins)
  spec members = tier.members(joins[at..at + 64])
  claim result <= start + 64
  claim kept[..result] == (old kept)[..start] + those_half_open(members, paired)

  // No branch could guess these tests, so each join is stored, and only counted if it passes.
  var stop: Int = start
  each_in_group(tier, joins, at, (done, join) => {
    invariant kept[..stop] == (old kept)[..start] + those_half_open(members[..done], paired)

    kept[stop] = join
    stop += Int(not paired.has(join.a))
  })

  stop
}

// Moves the joins whose `b` is still single to the front, and returns their number.
pub inline fn keep_open(edit joins: [Join], paired: SherdSet) -> Size {
  proved require every join in joins { join.b < paired.room }
  claim result <= joins.size
  claim joins[..result] == (old joins).filter(join => not paired.contains(join.b))

  // No branch could guess this test, so each join is stored, and only counted if it passes.
  var count = 0
  for i in 0..joins.size {
    join = joins[i]
    joins[count] = join
    count += Int(not paired.has(join.b))
  }

  count
}
