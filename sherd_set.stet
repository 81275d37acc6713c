// Sets of sherds, at a bit each. That's small enough to stay in the cache, and be read at random.
import ./ranking { Sherd }

pub type SherdSet { words: List<u32> }

// Returns an empty set, with room for the sherds numbered `0..sherd_count`.
pub fn SherdSet.new(sherd_count: Size) -> SherdSet {
  SherdSet { words: List.filled(sherd_count.ceil_div(32), 0) }
}

pub inline fn SherdSet.has(self, sherd: Sherd) -> Bool {
  (@words[Int(sherd >> 5)] >> Int(sherd & 31)) & 1 != 0
}

pub inline fn SherdSet.add(edit self, sherd: Sherd) {
  @words[Int(sherd >> 5)] |= u32(1) << Int(sherd & 31)
}

// Adds the members of one share, which are counted from the share's `first` sherd.
pub fn SherdSet.add_share(edit self, first: Size, members: SherdSet) {
  // A share's size is a power of two, so it either starts a word or fits inside one.
  edit words = @words[first / 32..first / 32 + members.words.size]
  for i, word in members.words { words[i] |= word << (first % 32) }
}

pub simd fn SherdSet.size(self) -> Int { @words.sum(word => word.count_ones()) }

// Returns the members in order.
pub fn SherdSet.members(self) -> List<Sherd> {
  var members = List<Sherd>()
  for i, word in @words {
    var left = word
    while left != 0 {
      members.push(u32(32 * i + left.trailing_zeros()))
      left &= left - 1
    }
  }

  members
}

// Numbers a set's members from 0, so that a list can have an item for each of them and no gaps.
pub type Numbering { groups: List<Group> }

data Group { word: u32, members_before: u32 }

pub fn Numbering.new(set: SherdSet) -> Numbering {
  var groups = List.filled(set.words.size, Group { word: 0, members_before: 0 }), count = 0
  for i, word in set.words {
    groups[i] = Group { word, members_before: u32(count) }
    count += word.count_ones()
  }

  Numbering { groups }
}

// Returns how many members are lower than this sherd.
pub inline fn Numbering.of(self, sherd: Sherd) -> Int {
  group = @groups[Int(sherd >> 5)]
  group.members_before + (group.word & ((u32(1) << Int(sherd & 31)) - 1)).count_ones()
}
