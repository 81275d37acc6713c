import random
import ./graphs { random_graph, random_minimum }
import ./matching
import ./reference/greedy

// A limit of 0 does everything in rounds, and a high one does everything on one thread.
test "shares of any size, and any number of rounds and tiers, give the greedy method's pairs" (
  seed: Int,
) {
  var rng = random.new(seed)
  graph = random_graph(edit rng, 60)
  layout = Layout { sherd_count: graph.sherd_count, share_bits: rng.below(7) }
  offers = final_offers(
    layout,
    graph.joins,
    minimum: 0,
    solo_limit: each(0, 3, 60),
    least_tier: each(0, 1000),
  )
  expect matching.from_offers(offers).pairs() == greedy.pairs(graph.joins)
}

test "a minimum gives the greedy method's pairs, wherever it falls among the tiers" (seed: Int) {
  var rng = random.new(seed)
  graph = random_graph(edit rng, 60)
  layout = Layout { sherd_count: graph.sherd_count, share_bits: rng.below(7) }
  minimum = random_minimum(edit rng, graph.joins.map(join => join.score))
  offers = final_offers(layout, graph.joins, minimum, least_tier: 0)
  expect matching.from_offers(offers).pairs() == greedy.pairs(graph.joins, minimum)
}

// A test runs parallel loops in order, and rounds are only one of the possible timings. So this one
// drives each tier's steps itself: shares act in any order, batches are split, delayed and
// overtaken, and suitors go by offers that are out of date.
test "any timing gives the greedy method's pairs" (seed: Int) {
  var rng = random.new(seed)
  graph = random_graph(edit rng, 40)
  layout = Layout { sherd_count: graph.sherd_count, share_bits: rng.below(5) }

  var planner = Planner.new(graph.sherd_count, graph.joins, minimum: 0, least_tier: each(0, 1000))
  has_opening = each(true, false)
  var dealt = Deal.first(layout, graph.joins, planner.first())
  var offers = no_offers(graph.sherd_count), paired = SherdSet.new(graph.sherd_count)
  loop {
    if has_opening {
      opening.open_in_any_order(edit rng, dealt, edit offers, edit paired)
    }

    var all = candidates_of(layout, open_arcs(dealt, paired), proof_only([]))
    court_in_any_order(edit rng, layout, edit all, edit offers)
    add_winners(layout, all, offers, edit paired, proof_only([]))
    tier = planner.next(paired) else break
    dealt = Deal.later(layout, graph.joins, tier, paired)
  }

  expect matching.from_offers(offers).pairs() == greedy.pairs(graph.joins)
}

fn court_in_any_order(
  edit rng: random.Rng,
  layout: Layout,
  edit all: [Candidates],
  edit offers: [Bid],
) {
  var free = all.flat_map(own => own.sherds), in_transit = List<proposals.Proposal>()
  var last_seen = offers.list()
  while free.size + in_transit.size > 0 {
    share = rng.below(layout.share_count())
    match rng.below(3) {
      0 => {
        batch = take_some(edit rng, edit free, sherd => layout.share_of(sherd) == share)
        in_transit.append(
          proposals.propose(edit all[share], batch, last_seen, false, proof_only([]))
        )
      }
      1 => {
        batch = take_some(edit rng, edit in_transit, each => layout.share_of(each.to) == share)
        edit own = offers.chunk_up_to(share, layout.share_size())
        free.append(proposals.receive(layout, batch, edit own, proof_only(share), proof_only([])))
      }
      else => {
        sherd = rng.below(offers.size)
        last_seen[sherd] = offers[sherd]
      }
    }
  }
}

// Removes about half of the wanted items, and returns them in a random order.
fn take_some<T: Plain>(
  edit rng: random.Rng,
  edit items: List<T>,
  is_wanted: fn(T) -> Bool,
) -> List<T> {
  var taken = List<T>()
  for i in reverse 0..items.size {
    if is_wanted(items[i]) and rng.chance(0.5) { taken.push(items.swap_remove(i)) }
  }

  rng.shuffle(edit taken)
  taken
}
