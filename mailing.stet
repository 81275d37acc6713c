// How one share sends things to the others, in batches.

must only panic explicitly

import ./ranking { Sherd }
import ./shares { Layout }

pub spec fn has_no_repeats<T: Exact>(items: [T]) -> Bool {
  every j in 0..items.size {
    every i in 0..j { not identical(items[i], items[j]) }
  }
}

// What one sender has for the shares: a batch for each, end to end in one list. Only the sender
// writes it, and the shares read it after the sender has finished, so it needs no lock.
pub type Outbox<T: Plain + Equal> { items: List<T> = [], bounds: List<Int> }
  claim @bounds.size > 0
  claim every share in 0..@bounds.size - 1 {
    0 <= @bounds[share] <= @bounds[share + 1] <= @items.size
  }

pub fn Outbox.new(layout: Layout) -> Outbox<T> {
  claim result.share_count() == layout.share_count()

  Outbox { bounds: List.filled(layout.share_count() + 1, 0) }
}

// Returns an outbox for no shares, which is a cheap way to hold a place in a list.
pub fn Outbox.unused() -> Outbox<T> { Outbox { bounds: [0] } }

pub spec fn Outbox.share_count(self) -> Int { @bounds.size - 1 }

pub fn Outbox.size(self) -> Size { @items.size }

pub fn Outbox.batch_for(self, share: Int) -> [T] {
  proved require 0 <= share < @share_count()

  @items[@bounds[share]..@bounds[share + 1]]
}

// Replaces the contents with `items`, sorted by the addressee's share.
pub inline fn Outbox.fill(edit self, layout: Layout, items: [T], addressee: pure fn(T) -> Sherd) {
  proved require @share_count() == layout.share_count()
  proved require every item in items { addressee(item) < layout.sherd_count }
  claim @share_count() == layout.share_count()
  claim every share in 0..@share_count() {
    every item: T {
      @batch_for(share).has(item) == (items.has(item) and layout.share_of(addressee(item)) == share)
    }
  }

  claim if has_no_repeats(items) {
    every share in 0..@share_count() { has_no_repeats(@batch_for(share)) }
  }

  @fill_with_copies(layout, items, addressee, _ => none)
}

// The same, but if an item has a `second_copy`, that's sent too.
pub inline fn Outbox.fill_with_copies(
  edit self,
  layout: Layout,
  items: [T],
  addressee: pure fn(T) -> Sherd,
  second_copy: pure fn(T) -> T?,
) {
  proved require @share_count() == layout.share_count()
  proved require can_be_sent(layout, items, addressee, second_copy)
  claim @share_count() == layout.share_count()
  claim every share in 0..@share_count() {
    @batch_for(share) == mail_for(share, layout, items, addressee, second_copy)
  }

  find_stops(edit @bounds, layout, items, addressee, second_copy)
  count = @bounds[@bounds.size - 1]
  @items.clear()
  @items.reserve_exact(count)
  if items.first() is some(filler) { @items.grow_to(count, filler) }
  post_all(edit @items, edit @bounds, layout, items, addressee, second_copy)
}

spec fn can_be_sent<T: Exact>(
  layout: Layout,
  items: [T],
  addressee: fn(T) -> Sherd,
  second_copy: fn(T) -> T?,
) -> Bool {
  every item in items {
    addressee(item) < layout.sherd_count
      and if second_copy(item) is some(second) { addressee(second) < layout.sherd_count }
  }
}

// The items and second copies that are for one share, with the last first.
pub spec fn mail_for<T: Exact + Equal>(
  share: Int,
  layout: Layout,
  items: [T],
  addressee: fn(T) -> Sherd,
  second_copy: fn(T) -> T?,
) -> [T] {
  claim result.size <= 2 * items.size
  claim every sent in result {
    layout.share_of(addressee(sent)) == share
      and any item in items { item == sent or second_copy(item) == sent }
  }

  claim every item in items {
    if layout.share_of(addressee(item)) == share { result.has(item) }
  }

  claim every item in items {
    if second_copy(item) is some(second) and layout.share_of(addressee(second)) == share {
      result.has(second)
    }
  }

  claim if has_no_repeats(items) and (every item in items { second_copy(item) is none }) {
    has_no_repeats(result)
  }

  item = items.last() else return []
  earlier = mail_for(share, layout, items[..items.size - 1], addressee, second_copy)
  mail = if layout.share_of(addressee(item)) == share { [item] + earlier } else { earlier }
  if second_copy(item) is some(second) and layout.share_of(addressee(second)) == share {
    [second] + mail
  } else {
    mail
  }
}

// How many items and second copies are for the shares before this one.
spec fn sent_before<T: Exact + Equal>(
  share: Int,
  layout: Layout,
  items: [T],
  addressee: fn(T) -> Sherd,
  second_copy: fn(T) -> T?,
) -> Int {
  claim 0 <= result <= 2 * items.size
  claim if share == 0 { result == 0 }

  item = items.last() else return 0
  sent_before(share, layout, items[..items.size - 1], addressee, second_copy)
    + Int(layout.share_of(addressee(item)) < share)
    + Int(second_copy(item) is some(second) and layout.share_of(addressee(second)) < share)
}

proof fn batches_lie_end_to_end<T: Exact + Equal>(
  layout: Layout,
  items: [T],
  addressee: fn(T) -> Sherd,
  second_copy: fn(T) -> T?,
) {
  claim every share in 0..=layout.share_count() {
    sent_before(share + 1, layout, items, addressee, second_copy)
      == sent_before(share, layout, items, addressee, second_copy)
        + mail_for(share, layout, items, addressee, second_copy).size
  }

  if items.size > 0 {
    batches_lie_end_to_end(layout, items[..items.size - 1], addressee, second_copy)
  }
}

proof fn mail_only_grows<T: Exact + Equal>(
  done: Int,
  layout: Layout,
  items: [T],
  addressee: fn(T) -> Sherd,
  second_copy: fn(T) -> T?,
) {
  require 0 <= done <= items.size
  claim every share in 0..=layout.share_count() {
    mail_for(share, layout, items[..done], addressee, second_copy).size
      <= mail_for(share, layout, items, addressee, second_copy).size
  }

  if done < items.size {
    mail_only_grows(done, layout, items[..items.size - 1], addressee, second_copy)
  }
}

spec fn start_of(stops: [Int], share: Int) -> Int { stops.get(share - 1) else 0 }

spec fn never_falls(stops: [Int]) -> Bool {
  every j in 0..stops.size {
    0 <= stops[j] and every i in 0..j { stops[i] <= stops[j] }
  }
}

inline fn find_stops<T: Plain + Equal>(
  edit stops: [Int],
  layout: Layout,
  items: [T],
  addressee: pure fn(T) -> Sherd,
  second_copy: pure fn(T) -> T?,
) {
  proved require stops.size == layout.share_count() + 1,
    can_be_sent(layout, items, addressee, second_copy)
  claim every share in 0..stops.size {
    stops[share]
      == start_of(stops, share) + mail_for(share, layout, items, addressee, second_copy).size
  }

  claim never_falls(stops) and stops[stops.size - 1] <= 2 * items.size

  stops.fill(0)
  for done, item in items {
    invariant every share in 0..stops.size {
      stops[share] == mail_for(share, layout, items[..done], addressee, second_copy).size
    }

    stops[layout.share_of(addressee(item))] += 1
    if second_copy(item) is some(second) { stops[layout.share_of(addressee(second))] += 1 }
  }

  proof batches_lie_end_to_end(layout, items, addressee, second_copy)
  for next in 1..stops.size {
    invariant every share in 0..next {
      stops[share] == sent_before(share + 1, layout, items, addressee, second_copy)
    }

    invariant every share in next..stops.size {
      stops[share] == mail_for(share, layout, items, addressee, second_copy).size
    }

    stops[next] += stops[next - 1]
  }
}

// Each bound starts at its batch's stop, and moves back as the batch is filled.
inline fn post_all<T: Plain + Equal>(
  edit slots: [T],
  edit bounds: [Int],
  layout: Layout,
  items: [T],
  addressee: pure fn(T) -> Sherd,
  second_copy: pure fn(T) -> T?,
) {
  proved require bounds.size == layout.share_count() + 1,
    can_be_sent(layout, items, addressee, second_copy)
  proved require every share in 0..bounds.size {
    bounds[share]
      == start_of(bounds, share) + mail_for(share, layout, items, addressee, second_copy).size
  }

  proved require never_falls(bounds) and bounds[bounds.size - 1] == slots.size
  claim every share in 0..bounds.size {
    bounds[share] == start_of(old bounds, share)
      and slots[bounds[share]..(old bounds)[share]]
        == mail_for(share, layout, items, addressee, second_copy)
  }

  spec stops = bounds
  for done, item in items {
    invariant every share in 0..bounds.size {
      start_of(stops, share) <= bounds[share] <= stops[share]
    }

    invariant every share in 0..bounds.size {
      slots[bounds[share]..stops[share]]
        == mail_for(share, layout, items[..done], addressee, second_copy)
    }

    proof mail_only_grows(done + 1, layout, items, addressee, second_copy)
    post(edit slots, edit bounds, layout.share_of(addressee(item)), item, proof_only(stops))
    if second_copy(item) is some(second) {
      post(edit slots, edit bounds, layout.share_of(addressee(second)), second, proof_only(stops))
    }
  }
}

// Puts an item at the front of one share's batch.
inline fn post<T: Plain + Equal>(
  edit slots: [T],
  edit bounds: [Int],
  to: Int,
  item: T,
  stops: ProofOnly<List<Int>>,
) {
  proved require 0 <= to < bounds.size,
    stops.size == bounds.size,
    never_falls(stops),
    stops[stops.size - 1] == slots.size
  proved require every share in 0..bounds.size {
    start_of(stops, share) <= bounds[share] <= stops[share]
  }

  proved require start_of(stops, to) < bounds[to]
  claim bounds == (old bounds).with_item_at(to, (old bounds)[to] - 1)
  claim slots[bounds[to]..stops[to]] == [item] + (old slots)[(old bounds)[to]..stops[to]]
  claim every share in 0..bounds.size {
    share == to or slots[bounds[share]..stops[share]] == (old slots)[bounds[share]..stops[share]]
  }

  bounds[to] -= 1
  slots[bounds[to]] = item
}

pub spec fn all_reach<T: Plain + Equal>(outboxes: [Outbox<T>], share: Int) -> Bool {
  every outbox in outboxes { 0 <= share < outbox.share_count() }
}

// All that the senders have for one share.
pub spec fn inbox<T: Plain + Equal>(outboxes: [Outbox<T>], share: Int) -> [T] {
  outboxes.flat_map(outbox => outbox.sent_to(share))
}

pub spec fn Outbox.sent_to(self, share: Int) -> [T] {
  if 0 <= share < @share_count() { @batch_for(share) } else { [] }
}

// Whether an outbox has just the items that pass a test, each once, in its addressee's batch.
pub spec fn Outbox.carries(
  self,
  layout: Layout,
  addressee: fn(T) -> Sherd,
  is_sent: fn(T) -> Bool,
) -> Bool {
  @share_count() == layout.share_count() and every share in 0..@share_count() {
    has_no_repeats(@sent_to(share)) and every item: T {
      @sent_to(share).has(item) == (is_sent(item) and layout.share_of(addressee(item)) == share)
    }
  }
}

pub proof fn all_mail_arrives_once<T: Plain + Equal>(
  layout: Layout,
  outboxes: [Outbox<T>],
  share: Int,
  addressee: fn(T) -> Sherd,
  sender_of: fn(T) -> Int,
  is_sent: fn(T) -> Bool,
) {
  require 0 <= share < layout.share_count()
  require every sender, outbox in outboxes {
    outbox.carries(layout, addressee, item => is_sent(item) and sender_of(item) == sender)
  }

  claim has_no_repeats(inbox(outboxes, share))
  claim every item: T {
    inbox(outboxes, share).has(item)
      == (is_sent(item)
        and 0 <= sender_of(item) < outboxes.size
        and layout.share_of(addressee(item)) == share)
  }

  if outboxes.size > 0 {
    last = outboxes.size - 1
    all_mail_arrives_once(layout, outboxes[..last], share, addressee, sender_of, is_sent)
    prove inbox(outboxes, share) == inbox(outboxes[..last], share) + outboxes[last].sent_to(share)
  }
}

// Returns one sender's batch for a share, and the next sender's. The batches lie far apart, so the
// processor can't tell which one comes next, and the reader should fetch that as it goes.
pub inline fn batch_and_next<T: Plain + Equal>(
  outboxes: [Outbox<T>],
  share: Int,
  sender: Int,
) -> ([T], [T]) {
  require 0 <= sender < outboxes.size
  proved require all_reach(outboxes, share)
  claim inbox(outboxes[..sender + 1], share) == inbox(outboxes[..sender], share) + result.0
  claim every item in result.0 { inbox(outboxes, share).has(item) }

  if outboxes.get(sender + 4) is some(later) { later.bounds.prefetch(share) }
  (outboxes[sender].batch_for(share), outboxes[min(sender + 1, outboxes.size - 1)].batch_for(share))
}

// Returns an empty list with room for a share's inbox.
pub inline fn room_for<T: Plain + Equal>(outboxes: [Outbox<T>], share: Int) -> List<T> {
  proved require all_reach(outboxes, share)
  claim result.is_empty()

  // The size is only a hint, so it does no harm if the sum wraps.
  var items = List<T>(), size: u32 = 0
  for outbox in outboxes { size = size +% u32.wrap(outbox.batch_for(share).size) }
  items.reserve_exact(size)
  items
}

pub fn gather<T: Plain + Equal>(outboxes: [Outbox<T>], share: Int) -> List<T> {
  proved require all_reach(outboxes, share)
  claim result == inbox(outboxes, share)

  var items = List<T>()
  for sender, outbox in outboxes {
    if outboxes.get(sender + 16) is some(later) { later.bounds.prefetch(share) }
    if outboxes.get(sender + 8) is some(later) { later.batch_for(share).prefetch(0) }
    items.extend(outbox.batch_for(share))
  }

  items
}
