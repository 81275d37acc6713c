// Assembles vessels, and holds the answer.

must only panic explicitly

import parallel
import ./choosing
import ./edges { Edges }
import ./ends { EdgeJoin, End, Limit }
import ./forest { Forest, Sifted }
import ./ranking { Sherd }
import ./refusals { Refusal }
import ./vessels { Vessels }

// Says which joins were kept, and which vessels they make. Each join has its lower end as `a`.
pub type Assembly {
  pub readonly kept: List<EdgeJoin>,       // glued ones included, in the order of `a`
  pub readonly set_aside: List<EdgeJoin>,  // best first
  edges: Edges,
  holders: List<u32>,  // for each edge, where its join is in `kept`
  vessels: Vessels,
}

Assembly is Equal

// The holder of an edge that's in no kept join.
const unheld: u32 = 0xffff_ffff

pub fn build(edge_counts: [u8], candidates: [EdgeJoin], glued: [EdgeJoin], limit: Limit) -> Assembly
    fails Refusal {
  edges = Edges.of(edge_counts) else fail :too_large
  glued_edges = refusals.glued_edges(edges, glued)
  refusals.check_candidates(edges, candidates)
  chosen = choosing.choose(edges, candidates, glued_edges, proof_only(glued))

  var forest = Forest.new(edge_counts.size)
  forest.glue(glued)
  Sifted { kept: added, set_aside } = take forest.sift(chosen, limit)

  kept = in_order_with(added, glued)
  holders = find_holders(edges, kept)
  Assembly { kept, set_aside, edges, holders, vessels: Vessels.new(forest.lowest_sherds()) }
}

fn in_order_with(take kept: List<EdgeJoin>, glued: [EdgeJoin]) -> List<EdgeJoin> {
  kept.append(glued.map(join => join.lower_end_first()))
  parallel.sort_by_int(edit kept, join => join.a.place())
  kept
}

fn find_holders(edges: Edges, kept: [EdgeJoin]) -> List<u32> {
  var holders = List.filled(edges.total, unheld)
  for at, join in kept {
    holders[edges.number_of(join.a)] = u32(at)
    holders[edges.number_of(join.b)] = u32(at)
  }

  holders
}

pub fn Assembly.sherd_count(self) -> Size { @edges.counts.size }

// Whether the collection has this sherd, and the sherd has this edge.
pub fn Assembly.has_edge(self, end: End) -> Bool { @edges.has(end) }

// Returns the end that a kept join attaches to this one, or none.
pub fn Assembly.attached_to(self, end: End) -> End? {
  require @has_edge(end)

  at = @holders[@edges.number_of(end)]
  if at == unheld { return none }
  if @kept[at].a == end { @kept[at].b } else { @kept[at].a }
}

// Vessels are numbered from 0, in order of their lowest sherds. A lone sherd is a vessel too.
pub fn Assembly.vessel_count(self) -> Size { @vessels.count() }

// Returns a vessel's sherds in rising order.
pub fn Assembly.sherds_of(self, vessel: Int) -> [Sherd] {
  require 0 <= vessel < @vessel_count()

  @vessels.sherds_of(vessel)
}

// Returns the number of the vessel that a sherd is in.
pub fn Assembly.vessel_of(self, sherd: Int) -> Size {
  require 0 <= sherd < @sherd_count()

  @vessels.numbers[sherd]
}
