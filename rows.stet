// Rows of bids, each best first, end to end in one flat array.

must only panic explicitly

import ./ranking { Bid, Join, bid, no_bid, nobody }

// Each row of `bids` ends with `no_bid`, at the position that's in `ends`.
pub type Rows { bids: List<Bid>, cursors: List<Cursor>, ends: ProofOnly<List<Int>> }
  claim @ends.size == @cursors.size
  claim every row in 0..@cursors.size {
    @ends.get(row) is some(end) and is_in_a_row(@cursors[row], @bids, end)
  }

// A row's best bid that hasn't been tried yet, and its position in `bids`. With the copy, a chain
// of displacements has one cache miss less to wait for at each link.
data Cursor { best: Bid, position: Size }

spec fn is_in_a_row(cursor: Cursor, bids: [Bid], end: Int) -> Bool {
  cursor.position <= end < bids.size
    and bids[end] == no_bid
    and cursor.best == bids[cursor.position]
    and is_best_first(bids[cursor.position..end])
    and not bids[cursor.position..end].has(no_bid)
}

spec fn is_best_first(row: [Bid]) -> Bool {
  every j in 0..row.size {
    every i in 0..j { row[i] >= row[j] }
  }
}

spec fn has_same_bids(x: [Bid], y: [Bid]) -> Bool {
  every wanted: Bid { x.has(wanted) == y.has(wanted) }
}

pub spec fn Rows.count(self) -> Int { @cursors.size }

pub spec fn Rows.untried(self, row: Int) -> [Bid] {
  if 0 <= row < @count() { @bids[@cursors[row].position..@ends[row]] } else { [] }
}

// This falls whenever a bid is tried.
pub spec fn Rows.steps_left(self) -> Int {
  claim result >= 0

  @cursors.sum(cursor => (1 << 56) - cursor.position)
}

// Puts each join's bid for its `b` in the row that `homes` has for that join.
pub fn Rows.new(count: Size, joins: [Join], homes: [u32]) -> Rows {
  proved require count <= nobody, are_homes(count, joins, homes)
  proved require every join in joins { join.b != nobody }
  claim result.count() == count
  claim every i, join in joins { result.untried(homes[i]).has(bid(join.score, join.b)) }
  claim every row in 0..count {
    every wanted in result.untried(row) {
      any i in 0..joins.size {
        homes[i] == row and wanted == bid(joins[i].score, joins[i].b)
      }
    }
  }

  ends = find_ends(count, homes)
  var bids = lay_out(ends, joins, homes)
  cursors = sort_each(edit bids, ends)
  Rows { bids, cursors, ends: proof_only(ends) }
}

spec fn are_homes(count: Int, joins: [Join], homes: [u32]) -> Bool {
  homes.size == joins.size and every home in homes { home < count }
}

// A row as it is before it's sorted.
spec fn rough_row(row: Int, joins: [Join], homes: [u32], done: Int) -> [Bid] {
  require 0 <= done <= joins.size, homes.size == joins.size
  claim result.size == homes[..done].count(home => home == row)
  claim every i in 0..done {
    if homes[i] == row { result.has(bid(joins[i].score, joins[i].b)) }
  }

  claim every wanted in result {
    any i in 0..done {
      homes[i] == row and wanted == bid(joins[i].score, joins[i].b)
    }
  }

  claim if result.size >= 2 { result[0] >= result[1] }

  if done == 0 { return [] }
  earlier = rough_row(row, joins, homes, done - 1)
  if homes[done - 1] == row {
    with_bid(earlier, bid(joins[done - 1].score, joins[done - 1].b))
  } else {
    earlier
  }
}

spec fn with_bid(row: [Bid], newest: Bid) -> [Bid] {
  claim result.size == row.size + 1
  claim every wanted: Bid { result.has(wanted) == (wanted == newest or row.has(wanted)) }

  if row.size == 0 { [newest] } else { [max(newest, row[0]), min(newest, row[0])] + row[1..] }
}

spec fn start_of(ends: [Int], row: Int) -> Int {
  if ends.get(row - 1) is some(end) { end + 1 } else { 0 }
}

// Whether these can be the ends of rows that fill `size` places.
spec fn are_ends(ends: [Int], size: Int) -> Bool {
  size <= 1 << 57 and every j in 0..ends.size {
    0 <= ends[j] < size and every i in 0..j { ends[i] < ends[j] }
  }
}

spec fn have_room(ends: [Int], homes: [u32]) -> Bool {
  are_ends(ends, start_of(ends, ends.size)) and every row in 0..ends.size {
    ends[row] == start_of(ends, row) + homes.count(home => home == row)
  }
}

inline fn find_ends(count: Size, homes: [u32]) -> List<Int> {
  proved require count <= nobody, every home in homes { home < count }
  claim result.size == count and have_room(result, homes)

  var ends = List.filled(count, 0)
  for done, next in homes {
    invariant every row in 0..count { ends[row] == homes[..done].count(home => home == row) }

    ends[next] += 1
  }

  var size = 0
  for next in 0..count {
    invariant size == start_of(ends, next) and size == next + homes.count(home => home < next)
    invariant are_ends(ends[..next], size)
    invariant every row in 0..next {
      ends[row] == start_of(ends, row) + homes.count(home => home == row)
    }

    invariant every row in next..count { ends[row] == homes.count(home => home == row) }

    ends[next] += size
    size = ends[next] + 1
  }

  ends
}

// Whether each row's filled part is inside it, and is followed by `no_bid`.
spec fn are_inside(fronts: [Int], ends: [Int], bids: [Bid]) -> Bool {
  fronts.size == ends.size and are_ends(ends, bids.size) and every row in 0..ends.size {
    start_of(ends, row) <= fronts[row] <= ends[row] and bids[ends[row]] == no_bid
  }
}

inline fn lay_out(ends: [Int], joins: [Join], homes: [u32]) -> List<Bid> {
  proved require are_homes(ends.size, joins, homes), have_room(ends, homes)
  claim are_ends(ends, result.size)
  claim every row in 0..ends.size {
    result[start_of(ends, row)..ends[row]] == rough_row(row, joins, homes, joins.size)
      and result[ends[row]] == no_bid
  }

  // Each front starts at the end of its row, and moves back as the row is filled.
  var bids = List.filled((ends.last() else -1) + 1, no_bid), fronts = ends.list()
  for done, join in joins {
    invariant every row in 0..ends.size {
      bids[fronts[row]..ends[row]] == rough_row(row, joins, homes, done)
    }

    insert(edit bids, edit fronts, homes[done], bid(join.score, join.b), proof_only(ends))
  }

  bids
}

// This is enough to sort a row of one or two, as nearly all are, and it takes no branch.
inline fn insert(
  edit bids: [Bid],
  edit fronts: [Int],
  home: Int,
  newest: Bid,
  ends: ProofOnly<List<Int>>,
) {
  proved require 0 <= home < fronts.size,
    are_inside(fronts, ends, bids),
    start_of(ends, home) < fronts[home]
  spec front = (old fronts)[home]
  claim fronts == (old fronts).with_item_at(home, front - 1) and are_inside(fronts, ends, bids)
  claim bids[front - 1..ends[home]] == with_bid((old bids)[front..ends[home]], newest)
  claim every row in 0..fronts.size {
    row == home or bids[fronts[row]..ends[row]] == (old bids)[fronts[row]..ends[row]]
  }

  position = fronts[home] - 1
  fronts[home] = position
  best = bids[position + 1]
  (bids[position], bids[position + 1]) = (max(newest, best), min(newest, best))
}

// Sorts the rows, whose first two bids are in order already, and returns a cursor at the start of
// each.
inline fn sort_each(edit bids: [Bid], ends: [Int]) -> List<Cursor> {
  proved require are_ends(ends, bids.size)
  proved require every row in 0..ends.size {
    is_rough(bids[start_of(ends, row)..ends[row]]) and bids[ends[row]] == no_bid
  }

  claim result.size == ends.size
  claim every row in 0..ends.size {
    is_sorted_at(result[row], old bids, bids, start_of(ends, row), ends[row])
  }

  var cursors = List<Cursor>()
  cursors.reserve_exact(ends.size)
  for next, end in ends {
    invariant every at in start_of(ends, next)..bids.size { bids[at] == (old bids)[at] }
    invariant every row in 0..next {
      is_sorted_at(cursors[row], old bids, bids, start_of(ends, row), ends[row])
    }

    start = if next == 0 { 0 } else { ends[next - 1] + 1 }
    if end - start > 2 { sort_best_first(edit bids[start..end]) }

    cursors.push(Cursor { best: bids[start], position: start })
  }

  cursors
}

spec fn is_rough(row: [Bid]) -> Bool { not row.has(no_bid) and (row.size < 2 or row[0] >= row[1]) }

spec fn is_sorted_at(cursor: Cursor, before: [Bid], after: [Bid], start: Int, end: Int) -> Bool {
  before.size == after.size
    and cursor.position == start
    and is_in_a_row(cursor, after, end)
    and has_same_bids(after[start..end], before[start..end])
}

// Most rows are short, and a usual sort would spend its time on branches that it guessed wrong.
inline fn sort_best_first(edit row: [Bid]) {
  proved require not row.has(no_bid)
  claim is_best_first(row) and has_same_bids(row, old row)

  if row.size <= 4 {
    sort_short<4>(edit row)
  } else if row.size <= 8 {
    sort_short<8>(edit row)
  } else if row.size <= 16 {
    sort_short<16>(edit row)
  } else {
    row.sort_with((x, y) => x > y)
  }
}

// An insertion sort that never stops early, and so needs no branches.
inline fn sort_short<n>(edit row: [Bid]) {
  require row.size <= n
  proved require not row.has(no_bid)
  claim is_best_first(row) and has_same_bids(row, old row)

  var sorted = [no_bid; n]
  for done, next in row {
    invariant is_best_first(sorted) and has_same_bids(sorted[..done], row[..done])
    invariant every k in done..n { sorted[k] == no_bid }

    sink<n>(edit sorted, next)
  }

  row.copy_from(sorted[..row.size])
}

// What's carried on to place `k` when a bid sinks through a sorted row.
spec fn carried(row: [Bid], next: Bid, k: Int) -> Bid { min(next, row.get(k - 1) else next) }

inline fn sink<n>(edit sorted: [Bid; n], next: Bid) {
  proved require is_best_first(sorted)
  claim every k in 0..n {
    sorted[k] == max((old sorted)[k], carried(old sorted, next, k))
  }

  var sinking = next
  for k in 0..n {
    invariant sinking == carried(old sorted, next, k)

    (sorted[k], sinking) = (max(sorted[k], sinking), min(sorted[k], sinking))
  }
}

// Starts to fetch a row's cursor, which `prefetch_bids` will need.
pub inline fn Rows.prefetch_cursor(self, row: Int) { @cursors.prefetch(row) }

pub inline fn Rows.prefetch_bids(self, row: Int) {
  if @cursors.get(row) is some(cursor) { @bids.prefetch(cursor.position + 1) }
}

// Returns a row's best untried bid, which then counts as tried, or `no_bid` if it has none.
pub inline fn Rows.take_best(edit self, row: Int) -> Bid {
  proved require 0 <= row < @count()
  spec before = (old self).untried(row)
  claim @count() == (old self).count()
  claim if result == no_bid {
    before == [] and @untried(row) == []
  } else {
    before == [result] + @untried(row)
  }

  claim every other in before { other <= result }
  claim every other in 0..@count() { other == row or @untried(other) == (old self).untried(other) }
  claim @steps_left() == (old self).steps_left() - Int(result != no_bid)

  Cursor { best, position } = @cursors[row]
  if best != no_bid {
    @cursors[row] = Cursor { best: @bids[position + 1], position: position + 1 }
  }

  best
}
