// Each sherd's candidates, best first, in flat arrays that belong to its share.
import parallel
import ./ranking { Bid, Join, bid, no_bid }
import ./shares { Layout, Outbox }

// One share's candidates. `bids` has a row for each of its sherds, which ends with `no_bid`.
// `next[index]` is the position there of the best candidate that a sherd hasn't tried yet.
pub type Candidates { bids: List<Bid>, next: List<Int> }

// Returns each share's candidates. The joins are first dealt out to the shares at both their ends,
// so that no thread has to write to another's rows.
pub fn by_share(layout: Layout, joins: [Join]) -> List<Candidates> {
  dealer_count = layout.share_count()
  dealt = parallel.filled_by(dealer_count, dealer => {
    deal(
      layout,
      joins[joins.size * dealer / dealer_count..joins.size * (dealer + 1) / dealer_count],
    )
  })

  parallel.filled_by(layout.share_count(), share => Candidates.new(layout, share, dealt))
}

// Sends each join to both of its sherds. In each copy, `a` is the sherd that it was sent to.
fn deal(layout: Layout, joins: [Join]) -> Outbox<Join> {
  var outbox = Outbox<Join>.new(layout)
  outbox.fill(
    layout,
    2 * joins.size,
    i => if i % 2 == 0 { joins[i / 2] } else { turned_around(joins[i / 2]) },
    join => join.a,
  )

  outbox
}

inline fn turned_around(join: Join) -> Join { Join { a: join.b, b: join.a, score: join.score } }

fn Candidates.new(layout: Layout, share: Int, dealt: [Outbox<Join>]) -> Candidates {
  var next = List.filled(layout.size_of(share), 0)
  for outbox in dealt {
    for join in outbox.batch_for(share) { next[layout.index_of(join.a)] += 1 }
  }

  // Each position starts at the end of its row, and moves back as the row is filled.
  var size = 0
  for edit position in next {
    position += size
    size = position + 1
  }

  var bids = List.filled(size, no_bid)
  for outbox in dealt {
    for join in outbox.batch_for(share) {
      edit position = next[layout.index_of(join.a)]
      position -= 1
      bids[position] = bid(join.score, join.b)
    }
  }

  for index, start in next {
    end = if index + 1 < next.size { next[index + 1] } else { size }
    sort_best_first(edit bids[start..end - 1])
  }

  Candidates { bids, next }
}

// Most rows are short, and a usual sort would spend its time on branches that it guessed wrong.
inline fn sort_best_first(edit row: [Bid]) {
  if row.size <= 8 {
    sort_short<8>(edit row)
  } else if row.size <= 16 {
    sort_short<16>(edit row)
  } else {
    row.sort_with((x, y) => x > y)
  }
}

// An insertion sort that never stops early, and so needs no branches.
inline fn sort_short<n>(edit row: [Bid]) {
  require row.size <= n

  var sorted = [no_bid; n]
  for next in row {
    var sinking = next
    for k in 0..n {
      (sorted[k], sinking) = (max(sorted[k], sinking), min(sorted[k], sinking))
    }
  }

  row.copy_from(sorted[..row.size])
}

// Starts to fetch where a sherd has got to in its row, which `prefetch_best` will need.
pub inline fn Candidates.prefetch_position(self, index: Int) { @next.prefetch(index) }

pub inline fn Candidates.prefetch_best(self, index: Int) { @bids.prefetch(@next[index]) }

// Returns the best untried candidate of the share's sherd at `index`, which then counts as tried.
pub inline fn Candidates.take_best(edit self, index: Int) -> Bid? {
  best = @bids[@next[index]]
  if best == no_bid { return none }
  @next[index] += 1
  best
}
