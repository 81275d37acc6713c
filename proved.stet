// Laws that compare a call that has a minimum with one that has none. This file is only here for
// its proofs.
import ./assembly_refusals
import ./assembly_rule { all_alone, with_joins }
import ./choice_rule { chosen_from, is_offered }
import ./ends
import ./greedy_rule
import ./ranking
import ./sherds { Assembly, EdgeJoin, Join, Limit, Matching, Score, SherdCount }

// A minimum takes away the pairs that score less, and changes no other.
pub fn pair_both_ways(
  sherd_count: SherdCount,
  joins: [Join],
  minimum: Score,
) -> (Matching, Matching) {
  claim succeeds == ranking.are_sensible(sherd_count, joins)
  claim if succeeds {
    every join: Join {
      result.1.pairs().has(join) == (result.0.pairs().has(join) and join.score >= minimum)
    }
  }

  all = sherds.pair_up(sherd_count, joins)
  strong = sherds.pair_up(sherd_count, joins, minimum)
  proof greedy_rule.only_weak_pairs_go(joins, minimum, all.pairs(), strong.pairs())
  (all, strong)
}

// A minimum takes away the candidates that score less. Any other is kept or set aside as it was.
pub fn assemble_both_ways(
  edge_counts: [u8],
  candidates: [EdgeJoin],
  glued: [EdgeJoin],
  limit: Limit,
  minimum: Score,
) -> (Assembly, Assembly) {
  claim succeeds == assembly_refusals.are_acceptable(edge_counts, candidates, glued)
  claim if succeeds {
    every join: EdgeJoin {
      result.1.kept.has(join)
        == (result.0.kept.has(join) and (join.score >= minimum or is_offered(join, glued)))
    }
  }

  claim if succeeds {
    result.1.set_aside == result.0.set_aside.filter(join => join.score >= minimum)
  }

  all = sherds.assemble(edge_counts, candidates, glued, limit)
  strong = sherds.assemble(edge_counts, candidates, glued, limit, minimum)
  spec start = with_joins(all_alone(edge_counts.size), glued)
  prove ends.reaching(candidates, 0) == candidates
  proof choice_rule.only_weak_choices_go(candidates, glued, minimum)
  proof assembly_rule.only_weak_joins_go(start, chosen_from(candidates, glued), limit, minimum)
  (all, strong)
}
