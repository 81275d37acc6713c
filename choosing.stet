// Chooses among the candidates, by having the matcher pair edges as it otherwise pairs sherds.

part proofs/choosing

must only panic explicitly

import parallel
import ./assembly_refusals { marks }
import ./choice_rule {
  chosen_from, is_best_first, is_choice, is_free, is_offered, is_taken_or_beaten,
}
import ./edges { Edge, Edges }
import ./ends { EdgeJoin, are_apart, are_sensible, is_known, reaching, share_an_edge, upright }
import ./greedy_rule { is_greedy }
import ./matching
import ./ranking { Join, Score }
import ./sherd_set { SherdSet }

// Returns the candidates that the greedy method takes from those that reach the minimum, once the
// `used` edges are out of use. They come best first, each with its lower end as `a`.
pub fn choose(
  edges: Edges,
  candidates: [EdgeJoin],
  used: SherdSet,
  glued: ProofOnly<List<EdgeJoin>>,
  minimum: Score,
) -> List<EdgeJoin> {
  proved require are_sensible(edges.counts, candidates), marks(used, edges, glued)
  spec strong = reaching(candidates, minimum)
  claim result == chosen_from(strong, glued)
  claim is_choice(result, strong, glued) and is_best_first(result)

  eligible = eligible_joins(edges, candidates, used, glued, minimum)
  spec offered = eligible
  pairs = pair_edges(edges, eligible)
  var chosen = by_end(edges, pairs)
  proof the_pairs_make_a_choice(edges, strong, glued, offered, pairs, chosen)
  sort_best_first(edit chosen)
  proof choice_rule.there_is_only_one_choice(chosen, strong, glued)
  chosen
}

fn sort_best_first(edit chosen: [EdgeJoin]) {
  proved require are_apart(chosen)
  claim is_permutation(chosen, old chosen) and are_apart(chosen) and is_best_first(chosen)

  // No two of these have the same lower end, so their higher ends never have to break a tie.
  parallel.sort_with(edit chosen, (x, y) => {
    x.score > y.score or (x.score == y.score and x.a.place() < y.a.place())
  })
}

// It takes `eligible`, so that that's freed before the pairs are turned back into ends.
fn pair_edges(edges: Edges, take eligible: List<Join>) -> List<Join> {
  proved require ranking.are_sensible(edges.total, eligible)
  claim is_greedy(result, old eligible) and every pair in result { pair.a < pair.b < edges.total }

  // `eligible_joins` has dropped the weak candidates, and the bad ones were refused before that.
  found = matching.find(edges.total, eligible, minimum: 0) catch _ { never }
  found.pairs()
}

// Returns the candidates that reach the minimum and are free of glue, by their edges' numbers.
//
// This is where assembling applies the minimum. The list has to be filtered for glue anyway, and
// dropping the weak candidates too leaves the matcher a shorter one to hold and to pass through.
fn eligible_joins(
  edges: Edges,
  candidates: [EdgeJoin],
  used: SherdSet,
  glued: ProofOnly<List<EdgeJoin>>,
  minimum: Score,
) -> List<Join> {
  proved require are_sensible(edges.counts, candidates), marks(used, edges, glued)
  claim are_the_eligible(edges, reaching(candidates, minimum), glued, result)
  claim ranking.are_sensible(edges.total, result)

  numbered = by_number(edges, candidates)
  eligible = parallel.filter(
    numbered,
    join => join.score >= minimum and not is_in(used, join.a) and not is_in(used, join.b),
  )

  // This saves a long search: see "What a caller's proofs need" in README.md.
  proof the_eligible_are_left(edges, candidates, glued, used, minimum, numbered, eligible)
  eligible
}

// `parallel.filter` is proved for any list, so its test has to take any number.
inline fn is_in(used: SherdSet, edge: Edge) -> Bool { edge < used.room and used.has(edge) }

// It can't use `parallel.map`: see "What a caller's proofs need" in README.md.
fn by_number(edges: Edges, joins: [EdgeJoin]) -> List<Join> {
  proved require are_sensible(edges.counts, joins)
  claim all_stand_for(edges, result, joins) and ranking.are_sensible(edges.total, result)

  parallel.filled_by(joins.size, i => {
    join = joins[i]
    Join { a: edges.number_of(join.a), b: edges.number_of(join.b), score: join.score }
  })
}

fn by_end(edges: Edges, joins: [Join]) -> List<EdgeJoin> {
  proved require ranking.are_sensible(edges.total, joins)
  claim all_stand_for(edges, joins, result)

  all = edges.all_ends()
  parallel.filled_by(joins.size, i => {
    join = joins[i]
    EdgeJoin { a: all[join.a], b: all[join.b], score: join.score }
  })
}
