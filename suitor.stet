// The suitor algorithm (Manne and Halappanavar, 2014), on all cores.
//
// Each sherd holds the best offer that it has had. A sherd proposes to the best partner whose offer
// it can beat, and the suitor that it displaces goes off to propose again. Offers only get better,
// so a sherd never needs to try a candidate twice. When nobody has a proposal left to make, the
// offers are mutual, and they're the greedy method's pairs.
//
// The joins are let in by tiers (tiers.stet), and the algorithm runs to its end on each. A tier's
// first round has a faster form of its own (opening.stet), and court.stet plays the others.

must only panic explicitly

import parallel
import ./candidates { Candidates }
import ./court
import ./dealing { Deal }
import ./opening
import ./offer_terms { are_open, is_paired_by, is_settled, mirrors, only_adds_pairs }
import ./pairing_refusals { Senseless }
import ./planning { Planner, default_least_tier }
import ./proposals { prefetch_distance }
import ./ranking {
  Arc, Bid, Join, Score, Sherd, are_sensible, bid, join_of, lists, no_bid, reaching, turned_around,
}
import ./shares { Layout }
import ./sherd_set { SherdSet }
import ./tiers { Tier, level_of }

// A round has a fixed cost, and a chain of displacements moves only one link in each. Millions of
// sherds can form one chain, so once there are this few free suitors, one thread follows them all.
const default_solo_limit = 8192

// Returns the offer that each sherd ends up with, from the joins that reach the minimum. It fails
// if any join makes no sense. Only tests change the last two settings, which never change the
// answer.
pub fn final_offers(
  layout: Layout,
  joins: [Join],
  minimum: Score,
  solo_limit: Size = default_solo_limit,
  least_tier: Size = default_least_tier,
) -> List<Bid> fails Senseless {
  claim succeeds == are_sensible(layout.sherd_count, joins)
  claim if succeeds { result.size == layout.sherd_count }
  claim if succeeds { offer_terms.are_final(reaching(joins, minimum), result) }

  // A bad list is refused before any memory is set aside for the sherds.
  var planner = Planner.new(layout.sherd_count, joins, minimum, least_tier)
  var tier = planner.first()
  var dealt = Deal.first(layout, joins, tier)

  var offers = no_offers(layout.sherd_count), paired = SherdSet.new(layout.sherd_count)
  loop {
    // The better tiers are final, and just this one's open joins have been dealt.
    invariant are_final_down_to(tier.highest + 1, joins, offers)
      and are_let_in(tier, joins, offers, dealt.joins)
    invariant tier.lowest == planner.levels_left() and are_sensible(paired.room, planner.sample)
    decreases tier.lowest

    spec (before, open) = (offers, dealt.joins)
    match_tier(dealt, edit offers, edit paired, solo_limit)
    proof a_tier_is_final(tier, joins, open, before, offers)
    tier = planner.next(paired) else return offers
    dealt = Deal.later(layout, joins, tier, paired)
  }
}

fn no_offers(count: Size) -> List<Bid> {
  claim result.size == count and every offer in result { offer == no_bid }

  parallel.filled_by(count, _ => no_bid)
}

// Whether the joins from this level up are settled, and no lower one has been taken.
spec fn are_final_down_to(level: Int, joins: [Join], offers: [Bid]) -> Bool {
  (every join in joins { level_of(join) < level or is_settled(join, offers) })
    and every sherd: Sherd {
      if sherd < offers.size and offers[sherd] != no_bid {
        is_paired_by(joins, offers, sherd) and level_of(join_of(sherd, offers[sherd])) >= level
      }
    }
}

// Whether `open` has just those of a tier's joins that are between two singles.
spec fn are_let_in(tier: Tier, joins: [Join], offers: [Bid], open: [Join]) -> Bool {
  every join: Join {
    open.has(join)
      == (joins.has(join)
        and tier.has(join)
        and offers.get(join.a) == no_bid
        and offers.get(join.b) == no_bid)
  }
}

// Runs the suitor algorithm on the joins that were dealt, and adds those that it pairs to `paired`.
fn match_tier(take dealt: Deal, edit offers: [Bid], edit paired: SherdSet, solo_limit: Size) {
  proved require offers.size == dealt.layout.sherd_count,
    mirrors(paired, offers),
    are_open(dealt.joins, offers)
  claim mirrors(paired, offers) and only_adds_pairs(old offers, offers, (old dealt).joins)
  claim every join in (old dealt).joins { is_settled(join, offers) }

  layout = dealt.layout
  opening.pair_first_choices(dealt, edit offers, edit paired)

  spec (joins, opened, left) = (dealt.joins, offers, those_open(dealt.joins, paired))
  var all = candidates_of(layout, open_arcs(dealt, paired), proof_only(left))
  court.run(layout, edit all, edit offers, solo_limit, proof_only(left))
  proof both_parts_settle_a_tier(joins, old offers, opened, offers, paired)
  add_winners(layout, all, offers, edit paired, proof_only(left))
}

spec fn those_open(joins: [Join], paired: SherdSet) -> [Join] {
  claim every join: Join {
    lists(result, join)
      == (lists(joins, join) and not paired.contains(join.a) and not paired.contains(join.b))
  }

  joins.filter(join => not paired.contains(join.a) and not paired.contains(join.b))
}

spec fn are_the_arcs(layout: Layout, joins: [Join], arcs: [List<Arc>]) -> Bool {
  arcs.size == layout.share_count() and every share in 0..arcs.size {
    every arc: Arc {
      arcs[share].has(arc) == (layout.share_of(arc.a) == share and lists(joins, arc))
    }
  }
}

// Returns each share's arcs after the opening round. It takes `dealt`, so that that doesn't take
// up memory together with the rows.
fn open_arcs(take dealt: Deal, paired: SherdSet) -> List<List<Arc>> {
  proved require paired.room == dealt.layout.sherd_count
  claim are_the_arcs(dealt.layout, those_open(dealt.joins, paired), result)

  parallel.filled_by(dealt.layout.share_count(), share => dealt.still_open(share, paired))
}

fn candidates_of(
  layout: Layout,
  take arcs: List<List<Arc>>,
  joins: ProofOnly<List<Join>>,
) -> List<Candidates> {
  proved require are_sensible(layout.sherd_count, joins), are_the_arcs(layout, joins, arcs)
  claim court.are_for(layout, joins, result) and every own in result { own.is_new() }

  parallel.filled_by(arcs.size, share => Candidates.new(layout, share, arcs[share]))
}

// Adds the suitors that have ended up with a partner to `paired`.
fn add_winners(
  layout: Layout,
  all: [Candidates],
  offers: [Bid],
  edit paired: SherdSet,
  joins: ProofOnly<List<Join>>,
) {
  proved require court.are_for(layout, joins, all),
    offers.size == layout.sherd_count,
    paired.room == offers.size
  proved require every sherd: Sherd {
    if sherd < offers.size and paired.contains(sherd) != (offers[sherd] != no_bid) {
      offers[sherd] != no_bid and lists(joins, join_of(sherd, offers[sherd]))
    }
  }

  claim mirrors(paired, offers)

  winners = parallel.filled_by(all.size, share => winners_among(all[share], offers))
  prove every share in 0..all.size { are_the_winners(all[share], offers, winners[share]) }
  prove every sherd: Sherd {
    if sherd < offers.size and not paired.contains(sherd) {
      winners[layout.share_of(sherd)].contains(layout.index_of(sherd)) == (offers[sherd] != no_bid)
    }
  }

  shares.add_all(layout, winners, edit paired)
}

spec fn are_the_winners(own: Candidates, offers: [Bid], set: SherdSet) -> Bool {
  set.room == own.layout.size_of(own.share) and every sherd: Sherd {
    if own.layout.owns(own.share, sherd) {
      set.contains(own.layout.index_of(sherd))
        == (own.sherds.has(sherd) and offers.get(sherd) != no_bid)
    }
  }
}

fn winners_among(own: Candidates, offers: [Bid]) -> SherdSet {
  proved require offers.size == own.layout.sherd_count
  claim are_the_winners(own, offers, result)

  layout = own.layout
  var winners = SherdSet.new(layout.size_of(own.share))
  for i, suitor in own.sherds {
    invariant every sherd: Sherd {
      if layout.owns(own.share, sherd) {
        winners.contains(layout.index_of(sherd))
          == (own.sherds[..i].has(sherd) and offers[sherd] != no_bid)
      }
    }

    if own.sherds.get(i + prefetch_distance) is some(later) { offers.prefetch(later) }
    winners.add_if(layout.index_of(suitor), offers[suitor] != no_bid)
  }

  winners
}

proof fn both_parts_settle_a_tier(
  joins: [Join],
  before: [Bid],
  opened: [Bid],
  after: [Bid],
  paired: SherdSet,
) {
  require are_open(joins, before), mirrors(paired, opened), only_adds_pairs(before, opened, joins)
  require every join: Join {
    if lists(joins, join) and opened[join.a] != no_bid { opened[join.a] >= bid(join.score, join.b) }
  }

  require only_adds_pairs(opened, after, those_open(joins, paired))
  require every join in those_open(joins, paired) { is_settled(join, after) }
  claim only_adds_pairs(before, after, joins)
  claim every join in joins { is_settled(join, after) } by {
    prove lists(joins, turned_around(join))
  }
}

// No worse join can undo a pair, so a join that wasn't let in has lost already.
proof fn a_tier_is_final(tier: Tier, joins: [Join], open: [Join], before: [Bid], after: [Bid]) {
  require before.size <= ranking.nobody,
    are_sensible(before.size, joins),
    are_final_down_to(tier.highest + 1, joins, before)
  require are_let_in(tier, joins, before, open), only_adds_pairs(before, after, open)
  require every join in open { is_settled(join, after) }
  claim are_final_down_to(tier.lowest, joins, after)
}
