import random
import ./graphs { random_graph }
import ./matching
import ./reference/greedy

test "shares of any size give the greedy method's pairs" (seed: Int) {
  var rng = random.new(seed)
  graph = random_graph(edit rng, 60)
  layout = Layout { sherd_count: graph.sherd_count, share_bits: rng.below(7) }
  offers = final_offers(layout, graph.joins)
  expect matching.from_offers(offers).pairs() == greedy.pairs(graph.joins)
}
