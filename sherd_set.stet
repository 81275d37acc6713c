// Sets of sherds, at a bit each. That's small enough to stay in the cache, and be read at random.

must only panic explicitly

import masks
import ./ranking { Sherd, SherdCount }

// It has room for the sherds numbered `0..room`.
pub type SherdSet { words: List<u64>, pub readonly room: SherdCount }
  claim @words.size == @room.ceil_div(64)
  claim every sherd in @room..64 * @words.size { not is_set(@words, sherd) }

spec fn is_set(words: [u64], bit: Int) -> Bool {
  0 <= bit < 64 * words.size and has_bit(words[bit / 64], bit % 64)
}

// The same as `has`, for any number.
pub spec fn SherdSet.contains(self, sherd: Int) -> Bool {
  claim if result { 0 <= sherd < @room }

  is_set(@words, sherd)
}

// How many members are lower than this sherd.
pub spec fn SherdSet.rank(self, sherd: Int) -> Int {
  claim 0 <= result <= max(sherd, 0)

  if sherd <= 0 { 0 } else { @rank(sherd - 1) + Int(@contains(sherd - 1)) }
}

pub fn SherdSet.new(room: SherdCount) -> SherdSet {
  claim result.room == room and every sherd in 0..room { not result.contains(sherd) }

  SherdSet { words: List.filled(room.ceil_div(64), 0), room }
}

// Returns the positions of the items that pass a test.
pub inline fn SherdSet.of_items<T: Plain>(items: [T], is_member: pure fn(T) -> Bool) -> SherdSet {
  proved require items.size <= ranking.nobody
  claim result.room == items.size
  claim every i in 0..items.size { result.contains(i) == is_member(items[i]) }

  var set = SherdSet.new(items.size)
  for i in 0..items.size / 64 {
    group = items[64 * i..64 * i + 64]
    set.words[i] = masks.bitmask_x64(k => is_member(group[k]))
  }

  for i in items.size / 64 * 64..items.size {
    invariant every j in 0..items.size { set.contains(j) == (j < i and is_member(items[j])) }

    set.add_if(u32(i), is_member(items[i]))
  }

  set
}

pub inline fn SherdSet.has(self, sherd: Sherd) -> Bool {
  proved require sherd < @room
  claim result == @contains(sherd)

  (@words[Int(sherd >> 6)] >> Int(sherd & 63)) & 1 != 0
}

pub inline fn SherdSet.add(edit self, sherd: Sherd) {
  proved require sherd < @room

  @add_if(sherd, true)
}

// This takes no branch, for when `is_member` is hard to guess.
pub inline fn SherdSet.add_if(edit self, sherd: Sherd, is_member: Bool) {
  proved require sherd < @room
  claim @room == old @room
  claim every other in 0..@room {
    @contains(other) == ((old self).contains(other) or (other == sherd and is_member))
  }

  @words[Int(sherd >> 6)] |= u64(Int(is_member)) << Int(sherd & 63)
}

// Whether a run of sherds starts a word or fits inside one.
pub spec fn is_aligned(first: Int, size: Int) -> Bool { first % 64 == 0 or first % 64 + size <= 64 }

// Adds the members of one share, which are counted from the share's `first` sherd.
pub fn SherdSet.add_share(edit self, first: Size, members: SherdSet) {
  proved require first + members.room <= @room, is_aligned(first, members.room)
  claim @room == old @room
  claim every sherd in 0..@room {
    @contains(sherd) == ((old self).contains(sherd) or members.contains(sherd - first))
  }

  for i, word in members.words {
    @words[first / 64 + i] = with_bits(@words[first / 64 + i], word, first % 64)
  }
}

inline fn with_bits(word: u64, bits: u64, shift: masks.Lane64) -> u64 {
  claim every k in 0..64 {
    has_bit(result, k) == (has_bit(word, k) or has_bit(bits, k - shift))
  }

  word | (bits <<% shift)
}

// Removes the sherds that are in `others`, counting from its sherd `first` as `add_share` does.
pub fn SherdSet.remove_all(edit self, others: SherdSet, first: Size = 0) {
  proved require first + @room <= others.room, is_aligned(first, @room)
  claim @room == old @room
  claim every sherd in 0..@room {
    @contains(sherd) == ((old self).contains(sherd) and not others.contains(first + sherd))
  }

  for i in 0..@words.size {
    @words[i] = without_bits(@words[i], others.words[first / 64 + i], first % 64)
  }
}

inline fn without_bits(word: u64, bits: u64, shift: masks.Lane64) -> u64 {
  claim every k in 0..64 {
    has_bit(result, k) == (has_bit(word, k) and not has_bit(bits, k + shift))
  }

  word & ~(bits >> shift)
}

pub simd fn SherdSet.size(self) -> Size {
  claim result == @rank(@room)

  var count = 0
  for i, word in @words {
    invariant count == @rank(64 * i)

    proof rank_by_word(self, i, 64)
    count += word.count_ones()
  }

  count
}

// Returns the members in order.
pub fn SherdSet.members(self) -> List<Sherd> {
  claim result == @members_below(64 * @room.ceil_div(64))
  claim result.size == @rank(@room)

  var members = List<Sherd>()
  members.reserve_exact(@size())
  for i, word in @words {
    invariant members == @members_below(64 * i)

    var left = word
    spec var from = 64 * i
    while left != 0 {
      invariant 64 * i <= from <= 64 * i + 64 and members == @members_below(from)
      invariant every k in 0..64 {
        has_bit(left, k) == (64 * i + k >= from and has_bit(word, k))
      }

      member = 64 * i + masks.first_set_bit(left)
      proof members_skip_a_gap(self, from, member)
      prove @contains(member)
      members.push(u32(member))
      spec from = member + 1
      left = masks.clear_first_set_bit(left)
    }

    proof members_skip_a_gap(self, from, 64 * i + 64)
  }

  members
}

pub spec fn SherdSet.members_below(self, stop: Int) -> [Sherd] {
  claim result.size == @rank(stop)
  claim every k, member in result { member < stop and @contains(member) and @rank(member) == k }
  claim every sherd in 0..stop {
    if @contains(sherd) { result.has(u32(sherd)) }
  }

  if stop <= 0 { return [] }
  if @contains(stop - 1) {
    @members_below(stop - 1) + [u32(stop - 1)]
  } else {
    @members_below(stop - 1)
  }
}

proof fn members_skip_a_gap(set: SherdSet, from: Int, to: Int) {
  require from <= to, every sherd in from..to { not set.contains(sherd) }
  claim set.members_below(to) == set.members_below(from)
}

// Numbers a set's members from 0, so that a list can have an item for each of them and no gaps.
pub type Numbering { groups: List<Group>, pub readonly set: ProofOnly<SherdSet> }
  claim @groups.size == @set.words.size
  claim every i in 0..@groups.size {
    @set.words.get(i) == @groups[i].word and @groups[i].members_before == @set.rank(64 * i)
  }

data Group { word: u64, members_before: Size }

pub fn Numbering.new(set: SherdSet) -> Numbering {
  claim identical(result.set, set)

  var groups = List.filled(set.words.size, Group { word: 0, members_before: 0 }), count = 0
  for i, word in set.words {
    invariant count == set.rank(64 * i)

    groups[i] = Group { word, members_before: count }
    proof rank_by_word(set, i, 64)
    count += word.count_ones()
  }

  Numbering { groups, set: proof_only(set) }
}

// Returns how many members are lower than this sherd.
pub inline fn Numbering.of(self, sherd: Sherd) -> Int {
  proved require sherd < @set.room
  claim result == @set.rank(sherd)

  group = @groups[Int(sherd >> 6)]
  proof rank_by_word(@set, Int(sherd >> 6), Int(sherd & 63))
  group.members_before + low_bits(group.word, Int(sherd & 63)).count_ones()
}

inline fn low_bits(word: u64, count: masks.Lane64) -> u64 { word & ((u64(1) << count) - 1) }

spec fn ones_below(word: u64, k: Int) -> Int {
  if 0 <= k < 64 { low_bits(word, k).count_ones() } else { word.count_ones() }
}

proof fn one_more_bit(word: u64, k: masks.Lane64) {
  claim ones_below(word, k + 1) == ones_below(word, k) + Int(has_bit(word, k)) by { cases k }
}

proof fn rank_by_word(set: SherdSet, i: Int, k: Int) {
  require 0 <= i < set.words.size, 0 <= k <= 64
  claim set.rank(64 * i + k) == set.rank(64 * i) + ones_below(set.words[i], k)

  if k > 0 {
    rank_by_word(set, i, k - 1)
    one_more_bit(set.words[i], k - 1)
  }
}

// The members' ranks are the numbers below the set's size, once each.
pub proof fn ranks_number_the_members(set: SherdSet) {
  claim every x in 0..set.room {
    if set.contains(x) { set.rank(x) < set.rank(set.room) }
  }

  claim every y in 0..set.room {
    every x in 0..y {
      if set.contains(x) { set.rank(x) < set.rank(y) }
    }
  }

  claim set.rank(64 * set.room.ceil_div(64)) == set.rank(set.room)
}
