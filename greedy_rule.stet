// What it means for pairs to be the greedy method's, and why.
import ./ranking { Join, Score, lists, outranks, reaching, turned_around }

// Every pair is one of the joins, no two pairs share a sherd, and every other join lost one of its
// sherds to a better pair.
pub spec fn is_greedy(pairs: [Join], joins: [Join]) -> Bool {
  (every pair in pairs { lists(joins, pair) })
    and (every j in 0..pairs.size {
      every i in 0..j { not share_a_sherd(pairs[i], pairs[j]) }
    })
    and every join in joins { is_taken_or_beaten(join, pairs) }
}

pub spec fn is_taken_or_beaten(join: Join, pairs: [Join]) -> Bool {
  any pair in pairs { share_a_sherd(pair, join) and not outranks(join, pair) }
}

pub spec fn share_a_sherd(x: Join, y: Join) -> Bool {
  x.a == y.a or x.a == y.b or x.b == y.a or x.b == y.b
}

pub spec fn is_best_first(joins: [Join]) -> Bool {
  every j in 0..joins.size {
    every i in 0..j { not outranks(joins[j], joins[i]) }
  }
}

// The greedy method goes through the joins in order, and takes each whose sherds are both free.
pub spec fn greedily_taken(ranked: [Join]) -> [Join] {
  last = ranked.last() else return []
  earlier = greedily_taken(ranked[..ranked.size - 1])
  if earlier.any(pair => share_a_sherd(pair, last)) { earlier } else { earlier + [last] }
}

// Pairs that satisfy `is_greedy` are just the ones that the greedy method takes from the sorted
// joins.
pub proof fn only_the_greedy_pairs_are_greedy(pairs: [Join], joins: [Join], ranked: [Join]) {
  require is_greedy(pairs, joins), is_permutation(ranked, joins), is_best_first(ranked)

  claim every join: Join { lists(pairs, join) == lists(greedily_taken(ranked), join) }

  the_pairs_are_taken_in_turn(pairs, ranked, ranked.size)
}

proof fn the_pairs_are_taken_in_turn(pairs: [Join], ranked: [Join], done: Int) {
  require is_greedy(pairs, ranked), is_best_first(ranked), 0 <= done <= ranked.size

  claim every join: Join {
    lists(greedily_taken(ranked[..done]), join)
      == (lists(pairs, join) and lists(ranked[..done], join))
  }

  if done > 0 {
    the_pairs_are_taken_in_turn(pairs, ranked, done - 1)
    only_a_pair_is_still_free(pairs, ranked, done - 1, greedily_taken(ranked[..done - 1]))
  }
}

proof fn only_a_pair_is_still_free(pairs: [Join], ranked: [Join], at: Int, taken: [Join]) {
  require is_greedy(pairs, ranked), is_best_first(ranked), 0 <= at < ranked.size
  require every join: Join {
    lists(taken, join) == (lists(pairs, join) and lists(ranked[..at], join))
  }

  claim lists(pairs, ranked[at]) and not lists(taken, ranked[at])
    or taken.any(pair => share_a_sherd(pair, ranked[at]))
  claim if lists(pairs, ranked[at]) and not lists(taken, ranked[at]) {
    every pair in taken { not share_a_sherd(pair, ranked[at]) }
  }
}

// No weak pair ever beat a join that reaches the minimum, so the other pairs are greedy without
// them.
pub proof fn only_weak_pairs_go(joins: [Join], minimum: Score, all: [Join], strong: [Join]) {
  require is_greedy(all, joins), is_greedy(strong, reaching(joins, minimum))

  claim every join: Join {
    lists(strong, join) == (lists(all, join) and join.score >= minimum)
  }

  there_is_only_one_pairing(reaching(all, minimum), strong, reaching(joins, minimum))
}

proof fn there_is_only_one_pairing(x: [Join], y: [Join], joins: [Join]) {
  require is_greedy(x, joins), is_greedy(y, joins)

  claim every join: Join { lists(x, join) == lists(y, join) }

  spec ranked =
    joins.sorted_by(join => (-Int(join.score), min(join.a, join.b), max(join.a, join.b)))
  only_the_greedy_pairs_are_greedy(x, joins, ranked)
  only_the_greedy_pairs_are_greedy(y, joins, ranked)
}
