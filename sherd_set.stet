// Sets of sherds, at a bit each. That's small enough to stay in the cache, and be read at random.
import masks
import ./ranking { Sherd }

pub type SherdSet { words: List<u64> }

// Returns an empty set, with room for the sherds numbered `0..sherd_count`.
pub fn SherdSet.new(sherd_count: Size) -> SherdSet {
  SherdSet { words: List.filled(sherd_count.ceil_div(64), 0) }
}

// Returns the positions of the items that pass a test.
pub inline fn SherdSet.of_items<T: Plain>(items: [T], is_member: fn(T) -> Bool) -> SherdSet {
  var set = SherdSet.new(items.size)
  for i in 0..items.size / 64 {
    group = items[64 * i..64 * i + 64]
    set.words[i] = masks.bitmask_x64(k => is_member(group[k]))
  }

  for i in items.size / 64 * 64..items.size { set.add_if(u32(i), is_member(items[i])) }
  set
}

pub inline fn SherdSet.has(self, sherd: Sherd) -> Bool {
  (@words[Int(sherd >> 6)] >> Int(sherd & 63)) & 1 != 0
}

pub inline fn SherdSet.add(edit self, sherd: Sherd) {
  @words[Int(sherd >> 6)] |= u64(1) << Int(sherd & 63)
}

// This takes no branch, for when `is_member` is hard to guess.
pub inline fn SherdSet.add_if(edit self, sherd: Sherd, is_member: Bool) {
  @words[Int(sherd >> 6)] |= u64(Int(is_member)) << Int(sherd & 63)
}

// Adds the members of one share, which are counted from the share's `first` sherd.
pub fn SherdSet.add_share(edit self, first: Size, members: SherdSet) {
  // A share's size is a power of two, so it either starts a word or fits inside one.
  edit words = @words[first / 64..first / 64 + members.words.size]
  for i, word in members.words { words[i] |= word << (first % 64) }
}

// Removes the sherds that are in `others`, counting from its sherd `first` as `add_share` does.
pub fn SherdSet.remove_all(edit self, others: SherdSet, first: Size = 0) {
  for i, word in others.words[first / 64..first / 64 + @words.size] {
    @words[i] &= ~(word >> (first % 64))
  }
}

pub simd fn SherdSet.size(self) -> Int { @words.sum(word => word.count_ones()) }

// Visits the members in order.
pub inline fn SherdSet.each_member(self, visit: fn(Sherd)) {
  for i, word in @words {
    var left = word
    while left != 0 {
      visit(u32(64 * i + masks.first_set_bit(left)))
      left = masks.clear_first_set_bit(left)
    }
  }
}

// Numbers a set's members from 0, so that a list can have an item for each of them and no gaps.
pub type Numbering { groups: List<Group> }

data Group { word: u64, members_before: Size }

pub fn Numbering.new(set: SherdSet) -> Numbering {
  var groups = List.filled(set.words.size, Group { word: 0, members_before: 0 }), count = 0
  for i, word in set.words {
    groups[i] = Group { word, members_before: count }
    count += word.count_ones()
  }

  Numbering { groups }
}

// Returns how many members are lower than this sherd.
pub inline fn Numbering.of(self, sherd: Sherd) -> Int {
  group = @groups[Int(sherd >> 6)]
  group.members_before + (group.word & ((u64(1) << Int(sherd & 63)) - 1)).count_ones()
}
