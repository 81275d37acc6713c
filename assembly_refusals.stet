// Checks the joins that vessels are to be assembled from.

must only panic explicitly

import parallel
import ./edges { Edges, are_too_many }
import ./ends { EdgeJoin, End, are_apart, are_sensible, is_known, is_used }
import ./sherd_set { SherdSet }

// What's wrong with a join. If several apply, the first is reported.
pub table Flaw     | description: Str {
  unknown_sherd    | "names a sherd that isn't in the collection"
  joined_to_itself | "joins a sherd to itself"
  unknown_edge     | "names an edge that its sherd doesn't have"
  already_glued    | "uses an edge that's already glued"
}

// A bad join comes with its position in the caller's list.
pub type Refusal = too_large | bad_glued(Int, Flaw) | bad_candidate(Int, Flaw)

pub Refusal is Shown {
  fn text(self) -> Text {
    match self {
      :too_large => "the collection has 2^32 or more sherds or edges"
      :bad_glued(at, flaw) => "glued join {at} {flaw.description}"
      :bad_candidate(at, flaw) => "candidate {at} {flaw.description}"
    }
  }
}

// The first flaw of a join that can't use the edges of the `earlier` ones.
pub spec fn first_flaw(edge_counts: [u8], join: EdgeJoin, earlier: [EdgeJoin]) -> Flaw? {
  if join.a.sherd >= edge_counts.size or join.b.sherd >= edge_counts.size { return :unknown_sherd }
  if join.a.sherd == join.b.sherd { return :joined_to_itself }
  if not is_known(edge_counts, join.a) or not is_known(edge_counts, join.b) { return :unknown_edge }
  if is_used(join.a, earlier) or is_used(join.b, earlier) { :already_glued } else { none }
}

pub spec fn can_be_glued(edge_counts: [u8], glued: [EdgeJoin]) -> Bool {
  are_sensible(edge_counts, glued) and are_apart(glued)
}

pub spec fn is_first_bad_glued(edge_counts: [u8], glued: [EdgeJoin], at: Int, flaw: Flaw) -> Bool {
  0 <= at < glued.size
    and can_be_glued(edge_counts, glued[..at])
    and first_flaw(edge_counts, glued[at], glued[..at]) == flaw
}

pub spec fn is_first_bad_candidate(
  edge_counts: [u8],
  candidates: [EdgeJoin],
  at: Int,
  flaw: Flaw,
) -> Bool {
  0 <= at < candidates.size
    and are_sensible(edge_counts, candidates[..at])
    and first_flaw(edge_counts, candidates[at], []) == flaw
}

// Whether a set has the numbers of just the edges that these joins use.
pub spec fn marks(used: SherdSet, edges: Edges, joins: [EdgeJoin]) -> Bool {
  used.room == edges.total and every end: End {
    if is_known(edges.counts, end) { used.contains(edges.number(end)) == is_used(end, joins) }
  }
}

// Returns the numbers of the edges that are glued, or fails with the first bad glued join.
pub fn glued_edges(edges: Edges, glued: [EdgeJoin]) -> SherdSet fails Refusal {
  claim succeeds == can_be_glued(edges.counts, glued)
  claim succeeds or fails Refusal.bad_glued(_, _)
  claim if fails Refusal.bad_glued(at, flaw) { is_first_bad_glued(edges.counts, glued, at, flaw) }
  claim if succeeds { marks(result, edges, glued) }

  // For a caller's guards: see "What a caller's proofs need" in README.md.
  claim if fails Refusal.bad_glued(at, _) { 0 <= at < glued.size }

  var used = SherdSet.new(edges.total)
  for at, join in glued {
    invariant can_be_glued(edges.counts, glued[..at]) and marks(used, edges, glued[..at])

    if flaw_of(edges, join) is some(flaw) { fail :bad_glued(at, flaw) }
    (a, b) = (edges.number_of(join.a), edges.number_of(join.b))
    if used.has(a) or used.has(b) { fail :bad_glued(at, :already_glued) }
    used.add(a)
    used.add(b)
  }

  used
}

// Fails with the first bad candidate.
pub fn check_candidates(edges: Edges, candidates: [EdgeJoin]) fails Refusal {
  claim succeeds == are_sensible(edges.counts, candidates)
  claim succeeds or fails Refusal.bad_candidate(_, _)
  claim if fails Refusal.bad_candidate(at, flaw) {
    is_first_bad_candidate(edges.counts, candidates, at, flaw)
  }

  // For a caller's guards: see "What a caller's proofs need" in README.md.
  claim if fails Refusal.bad_candidate(at, _) { 0 <= at < candidates.size }

  at = parallel.find_where(candidates, join => flaw_of(edges, join) is not none) else return
  fail :bad_candidate(at, flaw_of(edges, candidates[at]) else never)
}

inline fn flaw_of(edges: Edges, join: EdgeJoin) -> Flaw? {
  claim result == first_flaw(edges.counts, join, [])

  if max(join.a.sherd, join.b.sherd) >= edges.counts.size { return :unknown_sherd }
  if join.a.sherd == join.b.sherd { return :joined_to_itself }
  if edges.has(join.a) and edges.has(join.b) { none } else { :unknown_edge }
}

// Whether this is the refusal that's due, of all that might apply.
pub spec fn is_due(
  refusal: Refusal,
  edge_counts: [u8],
  candidates: [EdgeJoin],
  glued: [EdgeJoin],
) -> Bool {
  match refusal {
    :too_large => are_too_many(edge_counts)
    :bad_glued(at, flaw) =>
      not are_too_many(edge_counts) and is_first_bad_glued(edge_counts, glued, at, flaw)
    :bad_candidate(at, flaw) => not are_too_many(edge_counts)
      and can_be_glued(edge_counts, glued)
      and is_first_bad_candidate(edge_counts, candidates, at, flaw)
  }
}

pub spec fn are_acceptable(edge_counts: [u8], candidates: [EdgeJoin], glued: [EdgeJoin]) -> Bool {
  not are_too_many(edge_counts)
    and can_be_glued(edge_counts, glued)
    and are_sensible(edge_counts, candidates)
}
