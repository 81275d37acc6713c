// Why the greedy pairs of the edges' numbers are the chosen candidates.
part of choosing

// Whether `numbered` is this join, written with its edges' numbers.
spec fn stands_for(edges: Edges, numbered: Join, join: EdgeJoin) -> Bool {
  is_known(edges.counts, join.a)
    and is_known(edges.counts, join.b)
    and numbered.a == edges.number(join.a)
    and numbered.b == edges.number(join.b)
    and numbered.score == join.score
}

spec fn all_stand_for(edges: Edges, numbered: [Join], joins: [EdgeJoin]) -> Bool {
  numbered.size == joins.size
    and every i in 0..joins.size { stands_for(edges, numbered[i], joins[i]) }
}

// Whether `eligible` stands for just the candidates that are free of glue.
spec fn are_the_eligible(
  edges: Edges,
  candidates: [EdgeJoin],
  glued: [EdgeJoin],
  eligible: [Join],
) -> Bool {
  (every numbered in eligible {
    any join in candidates { stands_for(edges, numbered, join) and is_free(join, glued) }
  })
    and every join in candidates {
      if is_free(join, glued) {
        any numbered in eligible { stands_for(edges, numbered, join) }
      }
    }
}

proof fn the_eligible_are_left(
  edges: Edges,
  candidates: [EdgeJoin],
  glued: [EdgeJoin],
  used: SherdSet,
  minimum: Score,
  all: [Join],
  eligible: [Join],
) {
  require all_stand_for(edges, all, candidates), marks(used, edges, glued)
  require every join: Join {
    eligible.has(join)
      == (all.has(join)
        and join.score >= minimum
        and not used.contains(join.a)
        and not used.contains(join.b))
  }

  claim are_the_eligible(edges, reaching(candidates, minimum), glued, eligible)

  prove every i, join in candidates {
    eligible.has(all[i]) == (join.score >= minimum and is_free(join, glued))
  }
}

proof fn the_pairs_make_a_choice(
  edges: Edges,
  candidates: [EdgeJoin],
  glued: [EdgeJoin],
  eligible: [Join],
  pairs: [Join],
  chosen: [EdgeJoin],
) {
  require are_the_eligible(edges, candidates, glued, eligible), is_greedy(pairs, eligible)
  require every pair in pairs { pair.a < pair.b }
  require all_stand_for(edges, pairs, chosen)

  claim is_choice(chosen, candidates, glued)

  prove every join in candidates {
    if is_free(join, glued) { is_taken_or_beaten(upright(join), chosen) }
  } by {
    if eligible.first_where(numbered => stands_for(edges, numbered, join)) is some(numbered) {
      a_loser_loses_by_its_ends_too(edges, pairs, chosen, numbered, join)
    }
  }
}

proof fn a_loser_loses_by_its_ends_too(
  edges: Edges,
  pairs: [Join],
  chosen: [EdgeJoin],
  numbered: Join,
  join: EdgeJoin,
) {
  require all_stand_for(edges, pairs, chosen), every pair in pairs { pair.a < pair.b }
  require stands_for(edges, numbered, join), greedy_rule.is_taken_or_beaten(numbered, pairs)

  claim is_taken_or_beaten(upright(join), chosen)

  // The pair that beat it by number beats it by its ends too.
  prove every i in 0..pairs.size {
    if greedy_rule.share_a_sherd(pairs[i], numbered) and not ranking.outranks(numbered, pairs[i]) {
      share_an_edge(chosen[i], upright(join)) and not choice_rule.outranks(upright(join), chosen[i])
    }
  } by {
    the_rankings_agree(edges, numbered, join, pairs[i], chosen[i])
  }
}

// Numbers are in the order of their ends, so the matcher's ranking is the one for ends.
proof fn the_rankings_agree(
  edges: Edges,
  numbered: Join,
  join: EdgeJoin,
  pair: Join,
  taken: EdgeJoin,
) {
  require stands_for(edges, numbered, join), stands_for(edges, pair, taken), pair.a < pair.b

  claim greedy_rule.share_a_sherd(pair, numbered) == share_an_edge(taken, upright(join))
  claim ranking.outranks(numbered, pair) == choice_rule.outranks(upright(join), taken)
}
