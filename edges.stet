// Gives all the edges of a collection one run of numbers, in the order of their ends. The matcher
// can then pair edges as it does sherds, and it breaks their ties the right way.

must only panic explicitly

import ./ends { End, is_below, is_known }
import ./ranking { SherdCount, nobody }

// An edge's number in the whole collection.
pub type Edge = u32

// `counts` says how many edges each sherd has, and `starts` how many come before them.
pub type Edges { pub readonly counts: List<u8>, starts: List<Edge>, pub readonly total: SherdCount }
  claim @counts.size <= nobody and are_starts(@starts, @counts, @total)

Edges is Equal

spec fn are_starts(starts: [Edge], counts: [u8], total: Int) -> Bool {
  starts.size == counts.size
    and total == start_of(starts, counts, counts.size)
    and every j in 0..counts.size {
      starts[j] == start_of(starts, counts, j)
        and starts[j] + counts[j] <= total
        and every i in 0..j { starts[i] + counts[i] <= starts[j] }
    }
}

// Where the edges of the sherd before this one stop.
spec fn start_of(starts: [Edge], counts: [u8], sherd: Int) -> Int {
  if 0 < sherd <= min(starts.size, counts.size) { starts[sherd - 1] + counts[sherd - 1] } else { 0 }
}

pub spec fn are_too_many(counts: [u8]) -> Bool { counts.size >= 1 << 32 or counts.sum() >= 1 << 32 }

// Returns none if there are 2^32 or more sherds or edges.
pub fn Edges.of(counts: [u8]) -> Edges? {
  claim (result is none) == are_too_many(counts)
  claim if result is some(edges) { edges.counts == counts }

  if counts.size > nobody { return none }

  var starts = List<Edge>(), total: SherdCount = 0
  starts.reserve_exact(counts.size)
  for count in counts {
    if total + count > nobody { return none }
    starts.push(u32(total))
    total += count
  }

  Edges { counts: counts.list(), starts, total }
}

pub inline fn Edges.has(self, end: End) -> Bool {
  claim result == is_known(@counts, end)

  end.sherd < @counts.size and end.edge < @counts[end.sherd]
}

pub inline fn Edges.number_of(self, end: End) -> Edge {
  proved require is_known(@counts, end)
  claim result == @number(end) and result < @total

  @starts[end.sherd] + end.edge
}

// The same as `number_of`, for any end.
pub spec fn Edges.number(self, end: End) -> Int { (@starts.get(end.sherd) else 0) + end.edge }

// So no two edges share a number, and the matcher breaks their ties in the order of ends.
pub proof fn numbers_follow_the_ends(edges: Edges, x: End, y: End) {
  require is_known(edges.counts, x), is_known(edges.counts, y)

  claim 0 <= edges.number(x) < edges.total
  claim (edges.number(x) < edges.number(y)) == is_below(x, y)
  claim (edges.number(x) == edges.number(y)) == (x == y)
}

// Whether a list has each end at its number, and nothing else.
pub spec fn Edges.are_listed_in(self, all: [End]) -> Bool {
  all.size == @total
    and every number, end in all { is_known(@counts, end) and @number(end) == number }
}

// Returns the end that each number stands for.
pub fn Edges.all_ends(self) -> List<End> {
  claim @are_listed_in(result)

  var all = List<End>()
  all.reserve_exact(@total)
  for sherd, count in @counts {
    invariant all.size == start_of(@starts, @counts, sherd)
    invariant every number, end in all { is_known(@counts, end) and @number(end) == number }

    for edge in 0..count { all.push(End { sherd: u32(sherd), edge: u8(edge) }) }
  }

  all
}
