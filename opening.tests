import random
import ./dealing { Deal }
import ./graphs { random_graph }
import ./tiers

fn first_choice(joins: [Join], sherd: Int) -> Bid {
  var best = no_bid
  for join in joins {
    if join.a == sherd { best = max(best, bid(join.score, join.b)) }
    if join.b == sherd { best = max(best, bid(join.score, join.a)) }
  }

  best
}

test "just the sherds that are each other's first choice are paired" (seed: Int) {
  var rng = random.new(seed)
  graph = random_graph(edit rng, 150)
  layout = Layout { sherd_count: graph.sherd_count, share_bits: rng.between(2, 8) }
  var offers = List.filled(graph.sherd_count, no_bid), paired = SherdSet.new(graph.sherd_count)
  dealt = Deal.first(layout, graph.joins, tiers.all_from(0))
  pair_first_choices(dealt, edit offers, edit paired)

  choices = List.filled_by(graph.sherd_count, sherd => first_choice(graph.joins, sherd))
  for sherd, choice in choices {
    is_mutual = choice != no_bid and other_of(choices[other_of(choice)]) == sherd
    expect paired.has(u32(sherd)) == is_mutual
    expect offers[sherd] == if is_mutual { choice } else { no_bid }
  }
}
