// Each sherd's candidates in one tier, best first, in flat arrays that belong to its share.
import ./ranking { Bid, Join, Sherd, bid, no_bid }
import ./shares { Layout }
import ./sherd_set { Numbering, SherdSet }

// One share's candidates. Only the sherds that have some get a row of `bids`, which ends with
// `no_bid`.
pub type Candidates {
  pub readonly sherds: List<Sherd>,  // whose row each is
  rows: Numbering,
  bids: List<Bid>,
  cursors: List<Cursor>,
}

// A row's best candidate that hasn't been tried yet, and its position in `bids`. With the copy, a
// chain of displacements has one cache miss less to wait for at each link.
data Cursor { best: Bid, position: Int }

// `ends` has the joins whose `a` is in this share.
pub fn Candidates.new(layout: Layout, share: Int, ends: [Join]) -> Candidates {
  var present = SherdSet.new(layout.size_of(share))
  for join in ends { present.add(layout.index_of(join.a)) }
  rows = Numbering.new(present)

  var next = List.filled(present.size(), 0), sherds = List<Sherd>.filled(next.size, 0)
  for join in ends {
    row = rows.of(layout.index_of(join.a))
    next[row] += 1
    sherds[row] = join.a
  }

  // Each position starts at the end of its row, and moves back as the row is filled.
  var size = 0
  for edit position in next {
    position += size
    size = position + 1
  }

  var bids = List.filled(size, no_bid)
  for join in ends {
    edit position = next[rows.of(layout.index_of(join.a))]
    position -= 1

    // This is enough to sort a row of one or two, as nearly all are, and it takes no branch.
    (newest, best) = (bid(join.score, join.b), bids[position + 1])
    (bids[position], bids[position + 1]) = (max(newest, best), min(newest, best))
  }

  cursors = List.filled_by(next.size, row => {
    start = next[row]
    end = if row + 1 < next.size { next[row + 1] } else { size }
    if end - 1 - start > 2 { sort_best_first(edit bids[start..end - 1]) }
    Cursor { best: bids[start], position: start }
  })

  Candidates { sherds, rows, bids, cursors }
}

// Most rows are short, and a usual sort would spend its time on branches that it guessed wrong.
inline fn sort_best_first(edit row: [Bid]) {
  if row.size <= 4 {
    sort_short<4>(edit row)
  } else if row.size <= 8 {
    sort_short<8>(edit row)
  } else if row.size <= 16 {
    sort_short<16>(edit row)
  } else {
    row.sort_with((x, y) => x > y)
  }
}

// An insertion sort that never stops early, and so needs no branches.
inline fn sort_short<n>(edit row: [Bid]) {
  require row.size <= n

  var sorted = [no_bid; n]
  for next in row {
    var sinking = next
    for k in 0..n {
      (sorted[k], sinking) = (max(sorted[k], sinking), min(sorted[k], sinking))
    }
  }

  row.copy_from(sorted[..row.size])
}

// Starts to fetch where a sherd has got to in its row, which `prefetch_row` will need.
pub inline fn Candidates.prefetch_cursor(self, index: u32) { @cursors.prefetch(@rows.of(index)) }

pub inline fn Candidates.prefetch_row(self, index: u32) {
  @bids.prefetch(@cursors[@rows.of(index)].position + 1)
}

// Returns the best untried candidate of the share's sherd at `index`, which then counts as tried.
// The sherd has to have a row.
pub inline fn Candidates.take_best(edit self, index: u32) -> Bid? {
  edit cursor = @cursors[@rows.of(index)]
  if cursor.best == no_bid { none } else { cursor.advance(@bids) }
}

// Visits each sherd with its best candidate, which then counts as tried. None may have been yet.
pub inline fn Candidates.take_each_best(edit self, visit: fn(Sherd, Bid)) {
  for row, sherd in @sherds { visit(sherd, @cursors[row].advance(@bids)) }
}

// Moves on to the next candidate, and returns the one that it was at.
inline fn Cursor.advance(edit self, bids: [Bid]) -> Bid {
  @position += 1
  replace(edit @best, bids[@position])
}
