// Each sherd's candidates in one tier, best first, in flat arrays that belong to its share.

must only panic explicitly

import ./ranking { Arc, Bid, Sherd, bid, join_of, no_bid, nobody }
import ./rows { Rows }
import ./shares { Layout }
import ./sherd_set { Numbering, SherdSet }

// One share's candidates. Only the sherds that have some get a row.
pub type Candidates {
  pub readonly layout: Layout,
  pub readonly share: Int,
  pub readonly sherds: List<Sherd>,  // whose row each is
  numbering: Numbering,
  rows: Rows,
  pub readonly arcs: ProofOnly<List<Arc>>,  // those that start in this share
  aims: ProofOnly<List<Bid?>>,              // what `take_best` last returned for each row
}
  claim 0 <= @share < @layout.share_count() and @numbering.set.room == @layout.size_of(@share)
  claim @rows.count() == @sherds.size and @aims.size == @sherds.size
  claim every row, sherd in @sherds {
    @layout.owns(@share, sherd) and row_of(sherd, @layout, @numbering) == row
  }
  // A row has only its sherd's joins, and has all of those that are below its aim.
  claim every row, sherd in @sherds {
    every wanted in @rows.untried(row) {
      @arcs.has(join_of(sherd, wanted)) and wanted <= (@aims[row] else wanted)
    }
  }
  claim every arc in @arcs {
    row = row_of(arc.a, @layout, @numbering)
    wanted = bid(arc.score, arc.b)
    @sherds.get(row) == arc.a
      and row < @aims.size
      and (@rows.untried(row).has(wanted) or (@aims[row] is some(aim) and wanted >= aim))
  }

spec fn row_of(sherd: Sherd, layout: Layout, numbering: Numbering) -> Int {
  numbering.set.rank(layout.index_of(sherd))
}

// The candidate that a sherd has got down to. That's none before its first, and `no_bid` once it
// has run out.
pub spec fn Candidates.aim(self, sherd: Sherd) -> Bid? {
  row = row_of(sherd, @layout, @numbering)
  if @sherds.get(row) == sherd { @aims[row] } else { no_bid }
}

// This falls whenever a sherd that hasn't run out takes a candidate.
pub spec fn Candidates.steps_left(self) -> Int {
  claim result >= 0

  @rows.steps_left() + @aims.count(aim => aim != no_bid)
}

// Whether no candidate has been tried yet.
pub spec fn Candidates.is_new(self) -> Bool {
  every sherd: Sherd {
    @aim(sherd) == if @sherds.has(sherd) { none } else { some(no_bid) }
  }
}

pub fn Candidates.new(layout: Layout, share: Int, arcs: [Arc]) -> Candidates {
  proved require 0 <= share < layout.share_count()
  proved require every arc in arcs { layout.owns(share, arc.a) and arc.b != nobody }
  claim result.layout == layout and result.share == share and result.arcs == arcs
  claim result.is_new()

  present = indexes_in(layout, share, arcs)
  numbering = Numbering.new(present)
  sherds = sherds_at(layout, share, present)
  homes = arcs.map(arc => u32(numbering.of(layout.index_of(arc.a))))

  rows = Rows.new(sherds.size, arcs, homes)
  Candidates {
    layout,
    share,
    sherds,
    numbering,
    rows,
    arcs: proof_only(arcs),
    aims: proof_only(no_aims(rows.count())),
  }
}

spec fn no_aims(count: Int) -> List<Bid?> { range_list(0, count).map(_ => none) }

inline fn indexes_in(layout: Layout, share: Int, arcs: [Arc]) -> SherdSet {
  proved require 0 <= share < layout.share_count(), every arc in arcs { layout.owns(share, arc.a) }
  claim result.room == layout.size_of(share)
  claim every arc in arcs { result.contains(layout.index_of(arc.a)) }

  var present = SherdSet.new(layout.size_of(share))
  for arc in arcs { present.add(layout.index_of(arc.a)) }

  present
}

fn sherds_at(layout: Layout, share: Int, indexes: SherdSet) -> List<Sherd> {
  proved require 0 <= share < layout.share_count(), indexes.room == layout.size_of(share)
  claim result.size <= nobody
  claim every row, sherd in result {
    layout.owns(share, sherd) and indexes.rank(layout.index_of(sherd)) == row
  }

  claim every sherd: Sherd {
    if layout.owns(share, sherd) and indexes.contains(layout.index_of(sherd)) {
      result.get(indexes.rank(layout.index_of(sherd))) == sherd
    }
  }

  first = layout.first_of(share)
  indexes.members().map(index => u32(first + index))
}

// Starts to fetch where a sherd has got to in its row, which `prefetch_row` will need.
pub inline fn Candidates.prefetch_cursor(self, sherd: Sherd) {
  proved require @aim(sherd) != no_bid

  @rows.prefetch_cursor(@row(sherd))
}

pub inline fn Candidates.prefetch_row(self, sherd: Sherd) {
  proved require @aim(sherd) != no_bid

  @rows.prefetch_bids(@row(sherd))
}

inline fn Candidates.row(self, sherd: Sherd) -> Int {
  proved require @aim(sherd) != no_bid
  claim result == row_of(sherd, @layout, @numbering) and @sherds.get(result) == sherd

  @numbering.of(@layout.index_of(sherd))
}

pub spec fn Candidates.is_for_the_same_joins(self, other: Candidates) -> Bool {
  @layout == other.layout
    and @share == other.share
    and @sherds == other.sherds
    and @arcs == other.arcs
}

// Whether `next` is a sherd's next candidate after `last`, or is `no_bid` and it has no more.
pub spec fn is_next(arcs: [Arc], sherd: Sherd, last: Bid?, next: Bid) -> Bool {
  (next == no_bid or arcs.has(join_of(sherd, next))) and every arc in arcs {
    if arc.a == sherd and bid(arc.score, arc.b) > next {
      last is some(aim) and bid(arc.score, arc.b) >= aim
    }
  }
}

// Whether all that has changed is that one sherd has taken its `next` candidate.
pub spec fn Candidates.has_moved_on(self, before: Candidates, sherd: Sherd, next: Bid) -> Bool {
  @is_for_the_same_joins(before)
    and @aim(sherd) == next
    and is_next(@arcs, sherd, before.aim(sherd), next)
    and every other: Sherd { other == sherd or @aim(other) == before.aim(other) }
}

// Returns a sherd's best untried candidate, which then counts as tried, or `no_bid` if it has none.
pub inline fn Candidates.take_best(edit self, sherd: Sherd) -> Bid {
  proved require @aim(sherd) != no_bid
  claim @has_moved_on(old self, sherd, result) and @steps_left() < (old self).steps_left()

  row = @row(sherd)
  best = @rows.take_best(row)
  @aims = proof_only(@aims.with_item_at(row, best))
  best
}
