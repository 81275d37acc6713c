// Pairs pottery sherds by how well their broken edges agree, or assembles whole vessels from them.
//
//     joins = [Join { a: 0, b: 1, score: 70 }, Join { a: 1, b: 2, score: 90 }]
//     matching = sherds.pair_up(3, joins)
//     expect matching.partner(1) == 2 and matching.partner(0) is none

pub module

must only panic explicitly

import parallel
import ./assembly
import ./choice_rule { chosen_from }
import ./ends
import ./greedy_rule { is_greedy }
import ./matching
import ./ranking { is_known, is_sensible, reaching }
import ./refusals

// Sherds are numbered from 0.
pub type Sherd = ranking.Sherd

// How well two broken edges agree. Higher is better.
pub type Score = ranking.Score

// `Join { a, b, score }` says that two sherds might fit. It doesn't matter which of them is `a`.
pub type Join = ranking.Join

// Says which sherd is paired with which, by `partner(sherd)` and `pairs()`.
pub type Matching = matching.Matching

// From 0 to 2^32 - 1.
pub type SherdCount = ranking.SherdCount

// Each case has the position of the first bad join in the caller's list.
pub type BadJoin = unknown_sherd(Int) | joined_to_itself(Int)

BadJoin is Shown {
  fn text(self) -> Text {
    match self {
      :unknown_sherd(at) => "join {at} names a sherd that isn't in the collection"
      :joined_to_itself(at) => "join {at} joins a sherd to itself"
    }
  }
}

// Pairs the sherds numbered `0..sherd_count`. The pairs are the ones that come from sorting all the
// joins and taking each one whose sherds are both still free. Joins with equal scores are ranked by
// their lower sherd and then their higher one, lowest first. The joins can be in any order, and two
// sherds can have several between them.
//
// Joins that score less than the minimum are skipped, but a bad one is refused whatever it scores.
pub fn pair_up(sherd_count: SherdCount, joins: [Join], minimum: Score = 0) -> Matching
    fails BadJoin {
  claim succeeds == every join in joins { is_sensible(sherd_count, join) }
  claim if fails BadJoin.unknown_sherd(at) {
    is_first_bad(sherd_count, joins, at) and not is_known(sherd_count, joins[at])
  }

  claim if fails BadJoin.joined_to_itself(at) {
    is_first_bad(sherd_count, joins, at)
      and is_known(sherd_count, joins[at])
      and joins[at].a == joins[at].b
  }

  // A caller's guards can use only claims that are quick to prove. So these three stand alone, as
  // do the claims that they rest on.
  claim if succeeds { result.sherd_count() == sherd_count }
  claim if fails BadJoin.unknown_sherd(at) { 0 <= at < joins.size }
  claim if fails BadJoin.joined_to_itself(at) { 0 <= at < joins.size }

  claim if succeeds { is_greedy(result.pairs(), reaching(joins, minimum)) }
  claim if succeeds {
    every pair in result.pairs() { pair.score >= minimum }
  }

  claim never panics
  claim terminates

  matching.find(sherd_count, joins, minimum) catch _ {
    check_joins(sherd_count, joins)
    never
  }
}

// Fails with the first bad join.
fn check_joins(sherd_count: SherdCount, joins: [Join]) fails BadJoin {
  claim if fails BadJoin.unknown_sherd(at) { 0 <= at < joins.size }
  claim if fails BadJoin.joined_to_itself(at) { 0 <= at < joins.size }

  at = parallel.find_where(joins, join => max(join.a, join.b) >= sherd_count or join.a == join.b)
    else return
  if max(joins[at].a, joins[at].b) >= sherd_count { fail :unknown_sherd(at) }
  fail :joined_to_itself(at)
}

spec fn is_first_bad(sherd_count: Int, joins: [Join], at: Int) -> Bool {
  0 <= at < joins.size
    and not is_sensible(sherd_count, joins[at])
    and every join in joins[..at] { is_sensible(sherd_count, join) }
}

// `End { sherd, edge }` is one of a sherd's broken edges, which are numbered from 0. Ends are
// ordered by sherd, and then by edge.
pub type End = ends.End

// `EdgeJoin { a, b, score }` says that two ends might fit. It doesn't matter which of them is `a`.
pub type EdgeJoin = ends.EdgeJoin

// The most sherds that a vessel may have, which is at least 1.
pub type Limit = ends.Limit

// Has the joins that were `kept` and `set_aside`, and the vessels that they make.
pub type Assembly = assembly.Assembly

// `:too_large`, `:bad_glued(position, flaw)` or `:bad_candidate(position, flaw)`.
pub type Refusal = refusals.Refusal

// The first that applies of `:unknown_sherd`, `:joined_to_itself`, `:unknown_edge` and
// `:already_glued`.
pub type Flaw = refusals.Flaw

// Assembles vessels from sherds that have these counts of broken edges.
//
// The glued joins take their edges first, and are always kept. Then the candidates are ranked by
// higher score, lower end and higher end, and each is chosen if its edges are both still free. In
// that order, a chosen one is kept unless it would merge two vessels into one that exceeds the
// limit. In that case it's set aside, and its edges stay out of use.
//
// Candidates that score less than the minimum are skipped, but a bad one is refused whatever it
// scores. Glued joins need no score.
pub fn assemble(
  edge_counts: [u8],
  candidates: [EdgeJoin],
  glued: [EdgeJoin],
  limit: Limit,
  minimum: Score = 0,
) -> Assembly fails Refusal {
  claim succeeds == refusals.are_acceptable(edge_counts, candidates, glued)
  claim if fails Refusal(refusal) { refusals.is_due(refusal, edge_counts, candidates, glued) }

  // As with `pair_up`, these stand alone so that a caller's guards can use them.
  claim if succeeds { result.sherd_count() == edge_counts.size }
  claim if fails Refusal.bad_glued(at, _) { 0 <= at < glued.size }
  claim if fails Refusal.bad_candidate(at, _) { 0 <= at < candidates.size }

  claim if succeeds { result.edge_counts() == edge_counts }
  claim if succeeds {
    result.is_made_of(chosen_from(ends.reaching(candidates, minimum), glued), glued, limit)
  }

  claim if succeeds { result.does_no_harm(glued, limit) }
  claim if succeeds { result.has_no_weak_candidate(glued, minimum) }
  claim never panics
  claim terminates

  assembly.build(edge_counts, candidates, glued, limit, minimum)
}
