// How the sherds are divided among threads.
//
// A share is a run of sherd numbers, and only one thread works on it at a time. There are usually
// far more shares than threads, which evens out the work and keeps a share's data in the cache.

must only panic explicitly

import ./ranking { Bid, Sherd, SherdCount }
import ./sherd_set { SherdSet }

// Below this many sherds, handing a share to a thread would cost more than it saves.
const min_share_bits = 13

// A thread writes to a batch for every share at once, and too many wouldn't fit in its cache.
const share_count_bits = 8

// Every share but the last has 2^share_bits sherds.
pub data Layout { sherd_count: SherdCount, share_bits: Int where 0 <= it <= 32 }

pub fn Layout.new(sherd_count: SherdCount) -> Layout {
  share_bits = max(min_share_bits, u32(sherd_count).bit_width() - share_count_bits)
  Layout { sherd_count, share_bits }
}

pub inline fn Layout.share_size(self) -> Int { 1 << @share_bits }

pub fn Layout.share_count(self) -> Size {
  claim result <= @sherd_count
  claim (result - 1) * @share_size() < @sherd_count <= result * @share_size()

  @sherd_count.ceil_div(@share_size())
}

pub inline fn Layout.share_of(self, sherd: Sherd) -> Int {
  claim result * @share_size() <= sherd < (result + 1) * @share_size()
  claim if sherd < @sherd_count { result < @share_count() }

  Int(sherd) >> @share_bits
}

pub inline fn Layout.same_share(self, x: Sherd, y: Sherd) -> Bool {
  claim result == (@share_of(x) == @share_of(y))

  @share_of(x ^ y) == 0
}

// Returns a sherd's position within its share.
pub inline fn Layout.index_of(self, sherd: Sherd) -> u32 {
  claim result == sherd - @share_of(sherd) * @share_size()

  sherd & u32(@share_size() - 1)
}

pub fn Layout.first_of(self, share: Int) -> Size {
  proved require 0 <= share < @share_count()
  claim result < @sherd_count

  share * @share_size()
}

pub fn Layout.size_of(self, share: Int) -> Size {
  proved require 0 <= share < @share_count()

  min(@share_size(), @sherd_count - @first_of(share))
}

pub spec fn Layout.owns(self, share: Int, sherd: Sherd) -> Bool {
  sherd < @sherd_count and @share_of(sherd) == share
}

pub proof fn a_share_is_a_run(layout: Layout, share: Int) {
  require 0 <= share < layout.share_count()

  spec first = layout.first_of(share)

  claim every sherd: Sherd {
    layout.owns(share, sherd) == (first <= sherd < first + layout.size_of(share))
  }

  claim sherd_set.is_aligned(first, layout.size_of(share))
  claim every sherd: Sherd { (layout.share_of(sherd) < share) == (sherd < first) }
  claim every sherd: Sherd {
    if layout.owns(share, sherd) { layout.index_of(sherd) == sherd - first }
  }
}

// One share's part of a list that has an item for each sherd.
pub spec fn Layout.part(self, offers: [Bid], share: Int) -> [Bid] {
  require offers.size == @sherd_count, 0 <= share < @share_count()

  offers[share * @share_size()..min(share * @share_size() + @share_size(), offers.size)]
}

pub proof fn each_share_has_a_sherd(layout: Layout) {
  claim layout.share_count() <= layout.sherd_count and 0 < layout.share_size() <= 1 << 32
  claim every share in 0..layout.share_count() {
    0 <= share * layout.share_size() < layout.sherd_count
  }
}

pub proof fn a_sherd_is_in_its_part(layout: Layout, offers: [Bid], sherd: Sherd) {
  require offers.size == layout.sherd_count, sherd < offers.size
  claim layout.first_of(layout.share_of(sherd)) + layout.index_of(sherd) == sherd
  claim layout.index_of(sherd) < layout.part(offers, layout.share_of(sherd)).size
  claim layout.part(offers, layout.share_of(sherd))[layout.index_of(sherd)] == offers[sherd]
}

// Whether a set has just those of a share's sherds that pass a test, counted from its first.
pub spec fn Layout.picks(self, share: Int, set: SherdSet, passes: fn(Int) -> Bool) -> Bool {
  0 <= share < @share_count()
    and set.room == @size_of(share)
    and every index in 0..set.room { set.contains(index) == passes(@first_of(share) + index) }
}

// Adds the members of each share to a set of the whole collection.
pub fn add_all(layout: Layout, by_share: [SherdSet], edit whole: SherdSet) {
  proved require whole.room == layout.sherd_count, by_share.size == layout.share_count()
  proved require every share in 0..by_share.size { by_share[share].room == layout.size_of(share) }
  claim whole.room == layout.sherd_count
  claim every sherd in 0..whole.room {
    whole.contains(sherd)
      == ((old whole).contains(sherd)
        or by_share[layout.share_of(u32(sherd))].contains(layout.index_of(u32(sherd))))
  }

  for share, members in by_share {
    invariant every sherd in 0..whole.room {
      home = layout.share_of(u32(sherd))
      whole.contains(sherd)
        == ((old whole).contains(sherd)
          or (home < share and by_share[home].contains(layout.index_of(u32(sherd)))))
    }

    proof a_share_is_a_run(layout, share)
    whole.add_share(layout.first_of(share), members)
  }
}
