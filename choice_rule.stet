// Which candidates are chosen, in the owner's words, and how to recognize them.
import ./ends { EdgeJoin, are_apart, is_below, is_used, reaching, share_an_edge, upright }
import ./ranking { Score }

// The ranking of upright joins: by score, then by the lower end, and then by the higher one.
pub spec fn outranks(x: EdgeJoin, y: EdgeJoin) -> Bool {
  if x.score != y.score { return x.score > y.score }
  if x.a != y.a { is_below(x.a, y.a) } else { is_below(x.b, y.b) }
}

pub spec fn is_best_first(joins: [EdgeJoin]) -> Bool {
  every j in 0..joins.size {
    every i in 0..j { outranks(joins[i], joins[j]) }
  }
}

// Whether this upright join is among the candidates, either way round.
pub spec fn is_offered(join: EdgeJoin, candidates: [EdgeJoin]) -> Bool {
  any candidate in candidates { upright(candidate) == join }
}

// The candidates, upright and best first, without repeats.
pub spec fn ranked(candidates: [EdgeJoin]) -> [EdgeJoin] {
  claim is_best_first(result)
  claim every join: EdgeJoin { result.has(join) == is_offered(join, candidates) }

  last = candidates.last() else return []
  inserted(ranked(candidates[..candidates.size - 1]), upright(last))
}

spec fn inserted(joins: [EdgeJoin], newest: EdgeJoin) -> [EdgeJoin] {
  claim every join: EdgeJoin { result.has(join) == (join == newest or joins.has(join)) }
  claim if is_best_first(joins) { is_best_first(result) }

  last = joins.last() else return [newest]
  if last == newest { return joins }
  if outranks(last, newest) { return joins + [newest] }
  inserted(joins[..joins.size - 1], newest) + [last]
}

pub spec fn is_free(join: EdgeJoin, others: [EdgeJoin]) -> Bool {
  not is_used(join.a, others) and not is_used(join.b, others)
}

// Goes down the joins, and takes each whose two edges are both free.
pub spec fn taken_from(joins: [EdgeJoin], glued: [EdgeJoin]) -> [EdgeJoin] {
  claim every join in result { joins.has(join) }
  claim if is_best_first(joins) { is_best_first(result) }

  last = joins.last() else return []
  earlier = taken_from(joins[..joins.size - 1], glued)
  if is_free(last, glued) and is_free(last, earlier) { earlier + [last] } else { earlier }
}

pub spec fn chosen_from(candidates: [EdgeJoin], glued: [EdgeJoin]) -> [EdgeJoin] {
  opaque
  taken_from(ranked(candidates), glued)
}

// Every chosen join is a candidate that's free of glue, no two share an edge, and every other
// candidate lost one of its edges to glue or to a better join.
pub spec fn is_choice(chosen: [EdgeJoin], candidates: [EdgeJoin], glued: [EdgeJoin]) -> Bool {
  (every join in chosen { is_offered(join, candidates) and is_free(join, glued) })
    and are_apart(chosen)
    and every join in candidates {
      if is_free(join, glued) { is_taken_or_beaten(upright(join), chosen) }
    }
}

pub spec fn is_taken_or_beaten(join: EdgeJoin, chosen: [EdgeJoin]) -> Bool {
  any taken in chosen { share_an_edge(taken, join) and not outranks(join, taken) }
}

pub proof fn there_is_only_one_choice(
  chosen: [EdgeJoin],
  candidates: [EdgeJoin],
  glued: [EdgeJoin],
) {
  require is_choice(chosen, candidates, glued), is_best_first(chosen)

  claim chosen == chosen_from(candidates, glued)

  spec all = ranked(candidates)
  the_chosen_are_taken_in_turn(chosen, all, glued, all.size)
  the_ranking_gives_one_order(chosen, taken_from(all, glued))
}

// The same as `is_choice`, for candidates that have been ranked.
spec fn is_choice_among(chosen: [EdgeJoin], all: [EdgeJoin], glued: [EdgeJoin]) -> Bool {
  is_best_first(all)
    and (every join in chosen { all.has(join) and is_free(join, glued) })
    and are_apart(chosen)
    and every join in all {
      if is_free(join, glued) { is_taken_or_beaten(join, chosen) }
    }
}

proof fn the_chosen_are_taken_in_turn(
  chosen: [EdgeJoin],
  all: [EdgeJoin],
  glued: [EdgeJoin],
  done: Int,
) {
  require is_choice_among(chosen, all, glued), 0 <= done <= all.size

  claim every join: EdgeJoin {
    taken_from(all[..done], glued).has(join) == (chosen.has(join) and all[..done].has(join))
  }

  if done > 0 {
    the_chosen_are_taken_in_turn(chosen, all, glued, done - 1)
    only_a_chosen_join_is_still_free(
      chosen,
      all,
      glued,
      done - 1,
      taken_from(all[..done - 1], glued),
    )
  }
}

proof fn only_a_chosen_join_is_still_free(
  chosen: [EdgeJoin],
  all: [EdgeJoin],
  glued: [EdgeJoin],
  at: Int,
  taken: [EdgeJoin],
) {
  require is_choice_among(chosen, all, glued), 0 <= at < all.size
  require every join: EdgeJoin {
    taken.has(join) == (chosen.has(join) and all[..at].has(join))
  }

  claim if chosen.has(all[at]) { is_free(all[at], glued) and is_free(all[at], taken) }
  claim if is_free(all[at], glued) and is_free(all[at], taken) { chosen.has(all[at]) }
}

proof fn the_ranking_gives_one_order(x: [EdgeJoin], y: [EdgeJoin]) {
  require is_best_first(x), is_best_first(y), every join: EdgeJoin { x.has(join) == y.has(join) }

  claim x == y

  same_members_sorted(x, y, (first, second) => outranks(first, second))
}

// Neither the candidates' order, nor which way round they are, nor repeats change the choice.
pub proof fn only_what_is_offered_matters(x: [EdgeJoin], y: [EdgeJoin], glued: [EdgeJoin]) {
  require every join: EdgeJoin { is_offered(join, x) == is_offered(join, y) }

  claim chosen_from(x, glued) == chosen_from(y, glued)

  the_ranking_gives_one_order(ranked(x), ranked(y))
}

// Weak candidates are ranked after all the others, so they never stand in their way.
pub proof fn only_weak_choices_go(candidates: [EdgeJoin], glued: [EdgeJoin], minimum: Score) {
  spec chosen = chosen_from(candidates, glued)
  claim chosen_from(reaching(candidates, minimum), glued) == reaching(chosen, minimum)
  claim is_best_first(chosen)

  the_ranking_gives_one_order(
    ranked(reaching(candidates, minimum)),
    reaching(ranked(candidates), minimum),
  )
  the_strong_are_taken_first(ranked(candidates), glued, minimum)
}

proof fn the_strong_are_taken_first(joins: [EdgeJoin], glued: [EdgeJoin], minimum: Score) {
  require is_best_first(joins)

  claim taken_from(reaching(joins, minimum), glued) == reaching(taken_from(joins, glued), minimum)

  if joins.last() is some(last) {
    if last.score >= minimum {
      prove reaching(joins, minimum) == joins
    } else {
      the_strong_are_taken_first(joins[..joins.size - 1], glued, minimum)
    }
  }
}
