// Gives all the edges of a collection one run of numbers, in the order of their ends. The matcher
// can then pair edges as it does sherds, and it breaks their ties the right way.

must only panic explicitly

import ./ends { End }
import ./ranking { SherdCount, nobody }

// An edge's number in the whole collection.
pub type Edge = u32

// `counts` says how many edges each sherd has, and `starts` how many come before them.
pub type Edges { pub readonly counts: List<u8>, starts: List<Edge>, pub readonly total: SherdCount }

Edges is Equal

// Returns none if there are 2^32 or more sherds or edges.
pub fn Edges.of(counts: [u8]) -> Edges? {
  if counts.size > nobody { return none }

  var starts = List<Edge>(), total: SherdCount = 0
  starts.reserve_exact(counts.size)
  for count in counts {
    if total + count > nobody { return none }
    starts.push(u32(total))
    total += count
  }

  Edges { counts: counts.list(), starts, total }
}

pub inline fn Edges.has(self, end: End) -> Bool {
  end.sherd < @counts.size and end.edge < @counts[end.sherd]
}

pub inline fn Edges.number_of(self, end: End) -> Edge { @starts[end.sherd] + end.edge }

// Returns the end that each number stands for.
pub fn Edges.all_ends(self) -> List<End> {
  var all = List<End>()
  all.reserve_exact(@total)
  for sherd, count in @counts {
    for edge in 0..count { all.push(End { sherd: u32(sherd), edge: u8(edge) }) }
  }

  all
}
