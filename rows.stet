// Rows of bids, each best first, end to end in one flat array.

must only panic explicitly

import ./ranking { Bid, Join, bid, no_bid, nobody }

// Each row of `bids` stops at a `no_bid`, whose position is in `stops`.
pub type Rows { bids: List<Bid>, cursors: List<Cursor>, stops: ProofOnly<List<Int>> }
  claim @stops.size == @cursors.size
  claim every row in 0..@cursors.size {
    @stops.get(row) is some(stop) and is_in_a_row(@cursors[row], @bids, stop)
  }

// A row's best bid that hasn't been tried yet, and its position in `bids`. With the copy, a chain
// of displacements has one cache miss less to wait for at each link.
data Cursor { best: Bid, position: Size }

spec fn is_in_a_row(cursor: Cursor, bids: [Bid], stop: Int) -> Bool {
  cursor.position <= stop < bids.size
    and bids[stop] == no_bid
    and cursor.best == bids[cursor.position]
    and is_best_first(bids[cursor.position..stop])
    and not bids[cursor.position..stop].has(no_bid)
}

spec fn is_best_first(row: [Bid]) -> Bool {
  every j in 0..row.size {
    every i in 0..j { row[i] >= row[j] }
  }
}

spec fn has_same_bids(x: [Bid], y: [Bid]) -> Bool {
  every wanted: Bid { x.has(wanted) == y.has(wanted) }
}

pub spec fn Rows.count(self) -> Int { @cursors.size }

pub spec fn Rows.untried(self, row: Int) -> [Bid] {
  if 0 <= row < @count() { @bids[@cursors[row].position..@stops[row]] } else { [] }
}

// This falls whenever a bid is tried.
pub spec fn Rows.steps_left(self) -> Int {
  claim result >= 0

  @cursors.sum(cursor => (1 << 56) - cursor.position)
}

// Puts each join's bid for its `b` in the row that `homes` has for that join.
pub fn Rows.new(count: Size, joins: [Join], homes: [u32]) -> Rows {
  proved require count <= nobody, are_homes(count, joins, homes)
  proved require every join in joins { join.b != nobody }
  claim result.count() == count
  claim every i, join in joins { result.untried(homes[i]).has(bid(join.score, join.b)) }
  claim every row in 0..count {
    every wanted in result.untried(row) {
      any i in 0..joins.size {
        homes[i] == row and wanted == bid(joins[i].score, joins[i].b)
      }
    }
  }

  stops = find_stops(count, homes)
  var bids = lay_out(stops, joins, homes)
  cursors = sort_each(edit bids, stops)
  Rows { bids, cursors, stops: proof_only(stops) }
}

spec fn are_homes(count: Int, joins: [Join], homes: [u32]) -> Bool {
  homes.size == joins.size and every home in homes { home < count }
}

// A row as it is before it's sorted.
spec fn rough_row(row: Int, joins: [Join], homes: [u32], done: Int) -> [Bid] {
  require 0 <= done <= joins.size, homes.size == joins.size
  claim result.size == homes[..done].count(home => home == row)
  claim every i in 0..done {
    if homes[i] == row { result.has(bid(joins[i].score, joins[i].b)) }
  }

  claim every wanted in result {
    any i in 0..done {
      homes[i] == row and wanted == bid(joins[i].score, joins[i].b)
    }
  }

  claim if result.size >= 2 { result[0] >= result[1] }

  if done == 0 { return [] }
  earlier = rough_row(row, joins, homes, done - 1)
  if homes[done - 1] == row {
    with_bid(earlier, bid(joins[done - 1].score, joins[done - 1].b))
  } else {
    earlier
  }
}

spec fn with_bid(row: [Bid], newest: Bid) -> [Bid] {
  claim result.size == row.size + 1
  claim every wanted: Bid { result.has(wanted) == (wanted == newest or row.has(wanted)) }

  if row.size == 0 { [newest] } else { [max(newest, row[0]), min(newest, row[0])] + row[1..] }
}

spec fn start_of(stops: [Int], row: Int) -> Int {
  if stops.get(row - 1) is some(stop) { stop + 1 } else { 0 }
}

// Whether these can be the stops of rows that fill `size` places.
spec fn are_stops(stops: [Int], size: Int) -> Bool {
  size <= 1 << 57 and every j in 0..stops.size {
    0 <= stops[j] < size and every i in 0..j { stops[i] < stops[j] }
  }
}

spec fn have_room(stops: [Int], homes: [u32]) -> Bool {
  are_stops(stops, start_of(stops, stops.size)) and every row in 0..stops.size {
    stops[row] == start_of(stops, row) + homes.count(home => home == row)
  }
}

inline fn find_stops(count: Size, homes: [u32]) -> List<Int> {
  proved require count <= nobody, every home in homes { home < count }
  claim result.size == count and have_room(result, homes)

  var stops = List.filled(count, 0)
  for done, next in homes {
    invariant every row in 0..count { stops[row] == homes[..done].count(home => home == row) }

    stops[next] += 1
  }

  var size = 0
  for next in 0..count {
    invariant size == start_of(stops, next) and size == next + homes.count(home => home < next)
    invariant are_stops(stops[..next], size)
    invariant every row in 0..next {
      stops[row] == start_of(stops, row) + homes.count(home => home == row)
    }

    invariant every row in next..count { stops[row] == homes.count(home => home == row) }

    stops[next] += size
    size = stops[next] + 1
  }

  stops
}

// Whether each row's filled part is inside it, and is followed by `no_bid`.
spec fn are_inside(fronts: [Int], stops: [Int], bids: [Bid]) -> Bool {
  fronts.size == stops.size and are_stops(stops, bids.size) and every row in 0..stops.size {
    start_of(stops, row) <= fronts[row] <= stops[row] and bids[stops[row]] == no_bid
  }
}

inline fn lay_out(stops: [Int], joins: [Join], homes: [u32]) -> List<Bid> {
  proved require are_homes(stops.size, joins, homes), have_room(stops, homes)
  claim are_stops(stops, result.size)
  claim every row in 0..stops.size {
    result[start_of(stops, row)..stops[row]] == rough_row(row, joins, homes, joins.size)
      and result[stops[row]] == no_bid
  }

  // Each front starts at its row's stop, and moves back as the row is filled.
  var bids = List.filled((stops.last() else -1) + 1, no_bid), fronts = stops.list()
  for done, join in joins {
    invariant every row in 0..stops.size {
      bids[fronts[row]..stops[row]] == rough_row(row, joins, homes, done)
    }

    insert(edit bids, edit fronts, homes[done], bid(join.score, join.b), proof_only(stops))
  }

  bids
}

// This is enough to sort a row of one or two, as nearly all are, and it takes no branch.
inline fn insert(
  edit bids: [Bid],
  edit fronts: [Int],
  home: Int,
  newest: Bid,
  stops: ProofOnly<List<Int>>,
) {
  proved require 0 <= home < fronts.size,
    are_inside(fronts, stops, bids),
    start_of(stops, home) < fronts[home]
  spec front = (old fronts)[home]
  claim fronts == (old fronts).with_item_at(home, front - 1) and are_inside(fronts, stops, bids)
  claim bids[front - 1..stops[home]] == with_bid((old bids)[front..stops[home]], newest)
  claim every row in 0..fronts.size {
    row == home or bids[fronts[row]..stops[row]] == (old bids)[fronts[row]..stops[row]]
  }

  position = fronts[home] - 1
  fronts[home] = position
  best = bids[position + 1]
  (bids[position], bids[position + 1]) = (max(newest, best), min(newest, best))
}

// Sorts the rows, whose first two bids are in order already, and returns a cursor at the start of
// each.
inline fn sort_each(edit bids: [Bid], stops: [Int]) -> List<Cursor> {
  proved require are_stops(stops, bids.size)
  proved require every row in 0..stops.size {
    is_rough(bids[start_of(stops, row)..stops[row]]) and bids[stops[row]] == no_bid
  }

  claim result.size == stops.size
  claim every row in 0..stops.size {
    is_sorted_at(result[row], old bids, bids, start_of(stops, row), stops[row])
  }

  var cursors = List<Cursor>()
  cursors.reserve_exact(stops.size)
  for next, stop in stops {
    invariant every at in start_of(stops, next)..bids.size { bids[at] == (old bids)[at] }
    invariant every row in 0..next {
      is_sorted_at(cursors[row], old bids, bids, start_of(stops, row), stops[row])
    }

    start = if next == 0 { 0 } else { stops[next - 1] + 1 }
    if stop - start > 2 { sort_best_first(edit bids[start..stop]) }

    cursors.push(Cursor { best: bids[start], position: start })
  }

  cursors
}

spec fn is_rough(row: [Bid]) -> Bool { not row.has(no_bid) and (row.size < 2 or row[0] >= row[1]) }

spec fn is_sorted_at(cursor: Cursor, before: [Bid], after: [Bid], start: Int, stop: Int) -> Bool {
  before.size == after.size
    and cursor.position == start
    and is_in_a_row(cursor, after, stop)
    and has_same_bids(after[start..stop], before[start..stop])
}

// Most rows are short, and a usual sort would spend its time on branches that it guessed wrong.
inline fn sort_best_first(edit row: [Bid]) {
  proved require not row.has(no_bid)
  claim is_best_first(row) and has_same_bids(row, old row)

  if row.size <= 4 {
    sort_short<4>(edit row)
  } else if row.size <= 8 {
    sort_short<8>(edit row)
  } else if row.size <= 16 {
    sort_short<16>(edit row)
  } else {
    row.sort_with((x, y) => x > y)
  }
}

// An insertion sort that never stops early, and so needs no branches.
inline fn sort_short<n>(edit row: [Bid]) {
  require row.size <= n
  proved require not row.has(no_bid)
  claim is_best_first(row) and has_same_bids(row, old row)

  var sorted = [no_bid; n]
  for done, next in row {
    invariant is_best_first(sorted) and has_same_bids(sorted[..done], row[..done])
    invariant every k in done..n { sorted[k] == no_bid }

    sink<n>(edit sorted, next)
  }

  row.copy_from(sorted[..row.size])
}

// What's carried on to place `k` when a bid sinks through a sorted row.
spec fn carried(row: [Bid], next: Bid, k: Int) -> Bid { min(next, row.get(k - 1) else next) }

inline fn sink<n>(edit sorted: [Bid; n], next: Bid) {
  proved require is_best_first(sorted)
  claim every k in 0..n {
    sorted[k] == max((old sorted)[k], carried(old sorted, next, k))
  }

  var sinking = next
  for k in 0..n {
    invariant sinking == carried(old sorted, next, k)

    (sorted[k], sinking) = (max(sorted[k], sinking), min(sorted[k], sinking))
  }
}

// Starts to fetch a row's cursor, which `prefetch_bids` will need.
pub inline fn Rows.prefetch_cursor(self, row: Int) { @cursors.prefetch(row) }

pub inline fn Rows.prefetch_bids(self, row: Int) {
  if @cursors.get(row) is some(cursor) { @bids.prefetch(cursor.position + 1) }
}

// Returns a row's best untried bid, which then counts as tried, or `no_bid` if it has none.
pub inline fn Rows.take_best(edit self, row: Int) -> Bid {
  proved require 0 <= row < @count()
  spec before = (old self).untried(row)
  claim @count() == (old self).count()
  claim if result == no_bid {
    before == [] and @untried(row) == []
  } else {
    before == [result] + @untried(row)
  }

  claim every other in before { other <= result }
  claim every other in 0..@count() { other == row or @untried(other) == (old self).untried(other) }
  claim @steps_left() == (old self).steps_left() - Int(result != no_bid)

  Cursor { best, position } = @cursors[row]
  if best != no_bid {
    @cursors[row] = Cursor { best: @bids[position + 1], position: position + 1 }
  }

  best
}
