// How the sherds are divided among threads, and how one share sends things to the others.
//
// A share is a run of sherd numbers, and only one thread works on it at a time. There are usually
// far more shares than threads, which evens out the work and keeps a share's data in the cache.
import ./ranking { Sherd, SherdCount }

// Below this many sherds, handing a share to a thread would cost more than it saves.
const min_share_bits = 13

// A thread writes to a batch for every share at once, and too many wouldn't fit in its cache.
const share_count_bits = 8

// Every share but the last has 2^share_bits sherds.
pub data Layout { sherd_count: SherdCount, share_bits: Int where 0 <= it <= 32 }

pub fn Layout.new(sherd_count: SherdCount) -> Layout {
  share_bits = max(min_share_bits, u32(sherd_count).bit_width() - share_count_bits)
  Layout { sherd_count, share_bits }
}

pub inline fn Layout.share_size(self) -> Int { 1 << @share_bits }

pub fn Layout.share_count(self) -> Int { @sherd_count.ceil_div(@share_size()) }

pub inline fn Layout.share_of(self, sherd: Sherd) -> Int { Int(sherd) >> @share_bits }

pub inline fn Layout.same_share(self, x: Sherd, y: Sherd) -> Bool { @share_of(x ^ y) == 0 }

// Returns a sherd's position within its share.
pub inline fn Layout.index_of(self, sherd: Sherd) -> u32 { sherd & u32(@share_size() - 1) }

pub fn Layout.first_of(self, share: Int) -> Int { share * @share_size() }

pub fn Layout.size_of(self, share: Int) -> Int {
  min(@share_size(), @sherd_count - @first_of(share))
}

// What one sender has for the shares: a batch for each, end to end in one list. Only the sender
// writes it, and the shares read it after the sender has finished, so it needs no lock.
pub type Outbox<T: Plain> { items: List<T> = [], bounds: List<Int> }

pub fn Outbox.new(layout: Layout) -> Outbox<T> {
  Outbox { bounds: List.filled(layout.share_count() + 1, 0) }
}

pub fn Outbox.size(self) -> Size { @items.size }

pub fn Outbox.all(self) -> [T] { @items }

pub fn Outbox.batch_for(self, share: Int) -> [T] { @items[@bounds[share]..@bounds[share + 1]] }

// Replaces the contents with `items`, sorted by the addressee's share.
pub inline fn Outbox.fill(edit self, layout: Layout, items: [T], addressee: fn(T) -> Sherd) {
  @fill_with_copies(layout, items, addressee, _ => none)
}

// The same, but if an item has a `second_copy`, that's sent too.
pub inline fn Outbox.fill_with_copies(
  edit self,
  layout: Layout,
  items: [T],
  addressee: fn(T) -> Sherd,
  second_copy: fn(T) -> T?,
) {
  edit bounds = @bounds[..]
  bounds.fill(0)
  for item in items {
    bounds[layout.share_of(addressee(item))] += 1
    if second_copy(item) is some(second) { bounds[layout.share_of(addressee(second))] += 1 }
  }

  // Each bound starts at the end of its batch, and moves back as the batch is filled.
  for share in 1..bounds.size { bounds[share] += bounds[share - 1] }

  count = bounds[bounds.size - 1]
  @items.clear()
  @items.reserve_exact(count)
  if count > 0 { @items.grow_to(count, items[0]) }
  edit slots = @items[..]
  for item in items {
    post(edit slots, edit bounds[layout.share_of(addressee(item))], item)
    if second_copy(item) is some(second) {
      post(edit slots, edit bounds[layout.share_of(addressee(second))], second)
    }
  }
}

inline fn post<T: Plain>(edit slots: [T], edit bound: Int, item: T) {
  bound -= 1
  slots[bound] = item
}

// Visits each item that the senders have for one share.
pub inline fn each_item<T: Plain>(outboxes: [Outbox<T>], share: Int, visit: fn(T)) {
  for sender, outbox in outboxes {
    // The batches lie far apart, so the processor can't tell which one comes next.
    if outboxes.get(sender + 4) is some(later) { later.bounds.prefetch(share) }
    next_batch = outboxes[min(sender + 1, outboxes.size - 1)].batch_for(share)
    for i, item in outbox.batch_for(share) {
      next_batch.prefetch(i)
      visit(item)
    }
  }
}

// Returns all that the senders have for one share.
pub fn gather<T: Plain>(outboxes: [Outbox<T>], share: Int) -> List<T> {
  var items = List<T>()
  each_item(outboxes, share, item => items.push(item))
  items
}
