// Checks the joins that vessels are to be assembled from.

must only panic explicitly

import parallel
import ./edges { Edges }
import ./ends { EdgeJoin }
import ./sherd_set { SherdSet }

// What's wrong with a join. If several apply, the first is reported.
pub table Flaw     | description: Str {
  unknown_sherd    | "names a sherd that isn't in the collection"
  joined_to_itself | "joins a sherd to itself"
  unknown_edge     | "names an edge that its sherd doesn't have"
  already_glued    | "uses an edge that's already glued"
}

// A bad join comes with its position in the caller's list.
pub type Refusal = too_large | bad_glued(Int, Flaw) | bad_candidate(Int, Flaw)

pub Refusal is Shown {
  fn text(self) -> Text {
    match self {
      :too_large => "the collection has 2^32 or more sherds or edges"
      :bad_glued(at, flaw) => "glued join {at} {flaw.description}"
      :bad_candidate(at, flaw) => "candidate {at} {flaw.description}"
    }
  }
}

// Returns the numbers of the edges that are glued, or fails with the first bad glued join.
pub fn glued_edges(edges: Edges, glued: [EdgeJoin]) -> SherdSet fails Refusal {
  var used = SherdSet.new(edges.total)
  for at, join in glued {
    if flaw_of(edges, join) is some(flaw) { fail :bad_glued(at, flaw) }
    (a, b) = (edges.number_of(join.a), edges.number_of(join.b))
    if used.has(a) or used.has(b) { fail :bad_glued(at, :already_glued) }
    used.add(a)
    used.add(b)
  }

  used
}

// Fails with the first bad candidate.
pub fn check_candidates(edges: Edges, candidates: [EdgeJoin]) fails Refusal {
  at = parallel.find_where(candidates, join => flaw_of(edges, join) is not none) else return
  fail :bad_candidate(at, flaw_of(edges, candidates[at]) else never)
}

inline fn flaw_of(edges: Edges, join: EdgeJoin) -> Flaw? {
  if max(join.a.sherd, join.b.sherd) >= edges.counts.size { return :unknown_sherd }
  if join.a.sherd == join.b.sherd { return :joined_to_itself }
  if edges.has(join.a) and edges.has(join.b) { none } else { :unknown_edge }
}
