// Each sherd's candidates, best first, in flat arrays.
import ./ranking { Bid, Join, bid, no_bid }

// `bids` has a row for each sherd, which ends with `no_bid`. `next[sherd]` is the position there of
// the best candidate that the sherd hasn't tried yet.
pub type Candidates { bids: List<Bid>, next: List<Int> }

pub fn Candidates.new(sherd_count: Size, joins: [Join]) -> Candidates {
  var next = List.filled(sherd_count, 0)
  for join in joins {
    next[join.a] += 1
    next[join.b] += 1
  }

  // Each position starts at the end of its row, and moves back as the row is filled.
  var size = 0
  for edit position in next {
    position += size
    size = position + 1
  }

  var bids = List.filled(size, no_bid)
  for join in joins {
    next[join.a] -= 1
    bids[next[join.a]] = bid(join.score, join.b)
    next[join.b] -= 1
    bids[next[join.b]] = bid(join.score, join.a)
  }

  for sherd, start in next {
    end = if sherd + 1 < sherd_count { next[sherd + 1] } else { size }
    bids[start..end - 1].sort_with((x, y) => x > y)
  }

  Candidates { bids, next }
}

// Returns the sherd's best untried candidate, which then counts as tried.
pub inline fn Candidates.take_best(edit self, sherd: Int) -> Bid? {
  best = @bids[@next[sherd]]
  if best == no_bid { return none }
  @next[sherd] += 1
  best
}
