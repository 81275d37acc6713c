// Pairs pottery sherds by how well their broken edges agree, or assembles whole vessels from them.
//
//     joins = [Join { a: 0, b: 1, score: 70 }, Join { a: 1, b: 2, score: 90 }]
//     matching = sherds.pair_up(3, joins)
//     expect matching.partner(1) == 2 and matching.partner(0) is none

pub module

must only panic explicitly

import ./assembly
import ./assembly_refusals
import ./choice_rule { chosen_from }
import ./ends
import ./greedy_rule { is_greedy }
import ./matching
import ./pairing_refusals { Senseless }
import ./ranking { is_sensible, reaching }

// Sherds are numbered from 0.
pub type Sherd = ranking.Sherd

// How well two broken edges agree. Higher is better.
pub type Score = ranking.Score

// `Join { a, b, score }` says that two sherds might fit. It doesn't matter which of them is `a`.
pub type Join = ranking.Join

// Says which sherd is paired with which, by `partner(sherd)` and `pairs()`.
pub type Matching = matching.Matching

// From 0 to 2^32 - 1.
pub type SherdCount = ranking.SherdCount

// `:unknown_sherd(position)` or `:joined_to_itself(position)`, for the first bad join in the list.
pub type BadJoin = pairing_refusals.BadJoin

// Pairs the sherds numbered `0..sherd_count`. The pairs are the ones that come from sorting all the
// joins and taking each one whose sherds are both still free. Joins with equal scores are ranked by
// their lower sherd and then their higher one, lowest first. The joins can be in any order, and two
// sherds can have several between them.
//
// Joins that score less than the minimum are skipped, but a bad one is refused whatever it scores.
pub fn pair_up(sherd_count: SherdCount, joins: [Join], minimum: Score = 0) -> Matching
    fails BadJoin {
  claim succeeds == every join in joins { is_sensible(sherd_count, join) }
  claim if fails BadJoin(bad) { pairing_refusals.is_due(bad, sherd_count, joins) }

  // For a caller's guards: see "What a caller's proofs need" in README.md.
  claim if succeeds { result.sherd_count() == sherd_count }
  claim if fails BadJoin.unknown_sherd(at) { 0 <= at < joins.size }
  claim if fails BadJoin.joined_to_itself(at) { 0 <= at < joins.size }

  claim if succeeds { is_greedy(result.pairs(), reaching(joins, minimum)) }
  claim if succeeds {
    every pair in result.pairs() { pair.score >= minimum }
  }

  claim never panics
  claim terminates

  // The matcher checks the joins as it goes, but only tells that one is bad, and not which.
  matching.find(sherd_count, joins, minimum) catch Senseless(_) {
    fail pairing_refusals.first_bad_join(sherd_count, joins)
  }
}

// `End { sherd, edge }` is one of a sherd's broken edges, which are numbered from 0. Ends are
// ordered by sherd, and then by edge.
pub type End = ends.End

// `EdgeJoin { a, b, score }` says that two ends might fit. It doesn't matter which of them is `a`.
pub type EdgeJoin = ends.EdgeJoin

// The most sherds that a vessel may have, which is at least 1.
pub type Limit = ends.Limit

// Has the joins that were `kept` and `set_aside`, and the vessels that they make.
pub type Assembly = assembly.Assembly

// `:too_large`, `:bad_glued(position, flaw)` or `:bad_candidate(position, flaw)`.
pub type Refusal = assembly_refusals.Refusal

// The first that applies of `:unknown_sherd`, `:joined_to_itself`, `:unknown_edge` and
// `:already_glued`.
pub type Flaw = assembly_refusals.Flaw

// Assembles vessels from sherds that have these counts of broken edges.
//
// The glued joins take their edges first, and are always kept. Then the candidates are ranked by
// higher score, lower end and higher end, and each is chosen if its edges are both still free. In
// that order, a chosen one is kept unless it would merge two vessels into one that exceeds the
// limit. In that case it's set aside, and its edges stay out of use.
//
// Candidates that score less than the minimum are skipped, but a bad one is refused whatever it
// scores. Glued joins need no score.
pub fn assemble(
  edge_counts: [u8],
  candidates: [EdgeJoin],
  glued: [EdgeJoin],
  limit: Limit,
  minimum: Score = 0,
) -> Assembly fails Refusal {
  claim succeeds == assembly_refusals.are_acceptable(edge_counts, candidates, glued)
  claim if fails Refusal(refusal) {
    assembly_refusals.is_due(refusal, edge_counts, candidates, glued)
  }

  // For a caller's guards: see "What a caller's proofs need" in README.md.
  claim if succeeds { result.sherd_count() == edge_counts.size }
  claim if fails Refusal.bad_glued(at, _) { 0 <= at < glued.size }
  claim if fails Refusal.bad_candidate(at, _) { 0 <= at < candidates.size }

  claim if succeeds { result.edge_counts() == edge_counts }
  claim if succeeds {
    result.is_made_of(chosen_from(ends.reaching(candidates, minimum), glued), glued, limit)
  }

  claim if succeeds { result.does_no_harm(glued, limit) }
  claim if succeeds { result.has_no_weak_candidate(glued, minimum) }
  claim never panics
  claim terminates

  assembly.build(edge_counts, candidates, glued, limit, minimum)
}
