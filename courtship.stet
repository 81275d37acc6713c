// Why the suitor algorithm ends with mutual offers, and the greedy method's pairs.
import ./offer_terms { are_open, is_settled, only_adds_pairs }
import ./ranking {
  Bid, Join, Sherd, bid, join_of, lists, no_bid, nobody, other_of, score_of, turned_around,
}

// A sherd's aim is the candidate that it proposed to last. That's none before its first proposal,
// and `no_bid` once it has run out of candidates.
pub type Aim = Bid?

// The offer that a suitor makes to the candidate that it wants.
pub inline fn offer_for(suitor: Sherd, wanted: Bid) -> Bid { bid(score_of(wanted), suitor) }

// The offer that's held by the candidate that a suitor wants.
pub spec fn rival(offers: [Bid], wanted: Bid) -> Bid { offers.get(other_of(wanted)) else no_bid }

// Whether a suitor has to propose, because it never has, or its last offer has been beaten.
pub spec fn is_free(offers: [Bid], suitor: Sherd, aim: Aim) -> Bool {
  wanted = aim else return true
  wanted != no_bid and rival(offers, wanted) > offer_for(suitor, wanted)
}

// Whether a suitor's last offer is better than its candidate's, and so can't have arrived yet.
pub spec fn is_on_its_way(offers: [Bid], suitor: Sherd, aim: Aim) -> Bool {
  aim is some(wanted) and wanted != no_bid and rival(offers, wanted) < offer_for(suitor, wanted)
}

// Whether a suitor aims at one of its joins, and has been beaten on each better one.
pub spec fn is_a_fair_aim(joins: [Join], offers: [Bid], suitor: Sherd, aim: Aim) -> Bool {
  wanted = aim else return true
  (wanted == no_bid or lists(joins, join_of(suitor, wanted))) and every better: Bid {
    if better > wanted and lists(joins, join_of(suitor, better)) {
      rival(offers, better) > offer_for(suitor, better)
    }
  }
}

// Whether the offer that a sherd holds is its suitor's last one.
pub spec fn is_current(aims: [Aim], sherd: Sherd, offer: Bid) -> Bool {
  other_of(offer) < aims.size and aims[other_of(offer)] == offer_for(sherd, offer)
}

// A tier's open joins, and the offers that there were before any of them was tried.
pub spec data Start { joins: List<Join>, offers: List<Bid> }

// What stays true, in whatever order the proposals are made and considered.
pub spec fn holds(start: Start, aims: [Aim], offers: [Bid]) -> Bool {
  offers.size <= nobody
    and aims.size == offers.size
    and start.offers.size == offers.size
    and are_open(start.joins, start.offers)
    and (every suitor: Sherd {
      if suitor < aims.size { is_a_fair_aim(start.joins, offers, suitor, aims[suitor]) }
    })
    and every sherd: Sherd {
      if sherd < offers.size and offers[sherd] != start.offers[sherd] {
        is_current(aims, sherd, offers[sherd])
      }
    }
}

// Whether every proposal that was made has been considered.
pub spec fn have_arrived(aims: [Aim], offers: [Bid]) -> Bool {
  every suitor: Sherd {
    if suitor < aims.size { not is_on_its_way(offers, suitor, aims[suitor]) }
  }
}

pub spec fn is_over(start: Start, aims: [Aim], offers: [Bid]) -> Bool {
  holds(start, aims, offers) and have_arrived(aims, offers) and every suitor: Sherd {
    if suitor < aims.size { not is_free(offers, suitor, aims[suitor]) }
  }
}

pub proof fn the_offers_end_as_greedy_pairs(start: Start, aims: [Aim], offers: [Bid]) {
  require is_over(start, aims, offers)
  claim only_adds_pairs(start.offers, offers, start.joins)
  claim every join in start.joins { is_settled(join, offers) } by {
    a_join_ends_settled(start, aims, offers, join)
  }

  prove every sherd: Sherd {
    if sherd < offers.size and offers[sherd] != start.offers[sherd] {
      start.offers[sherd] == no_bid and offer_terms.is_paired_by(start.joins, offers, sherd)
    }
  } by {
    an_offer_is_returned(start, aims, offers, sherd)
  }
}

// A suitor only aims at a sherd of the collection, whose offer, if it has one, is current.
pub proof fn an_aim_is_open(start: Start, aims: [Aim], offers: [Bid], suitor: Sherd, wanted: Bid) {
  require holds(start, aims, offers), suitor < aims.size, aims[suitor] == wanted, wanted != no_bid

  spec sherd = other_of(wanted)
  claim sherd < offers.size and start.offers[sherd] == no_bid and start.offers[suitor] == no_bid
  claim lists(start.joins, join_of(sherd, offer_for(suitor, wanted)))
}

// A join's place in the ranking, from 0 for the best that there could be.
spec fn place_of(sherd: Sherd, offer: Bid) -> Int {
  ((nobody - score_of(offer)) * (1 << 32) + min(sherd, other_of(offer))) * (1 << 32)
    + max(sherd, other_of(offer))
}

proof fn a_better_bid_has_a_better_place(sherd: Sherd, worse: Bid, better: Bid) {
  require better > worse
  claim place_of(sherd, better) < place_of(sherd, worse)
  claim place_of(other_of(better), offer_for(sherd, better)) == place_of(sherd, better)
}

// If an offer weren't returned, a better one wouldn't be either, and that can't go on for ever.
proof fn an_offer_is_returned(start: Start, aims: [Aim], offers: [Bid], sherd: Sherd) {
  require is_over(start, aims, offers), sherd < offers.size, offers[sherd] != start.offers[sherd]
  decreases place_of(sherd, offers[sherd])
  claim start.offers[sherd] == no_bid and offer_terms.is_paired_by(start.joins, offers, sherd)

  offer = offers[sherd]
  suitor = other_of(offer)
  an_aim_is_open(start, aims, offers, suitor, offer_for(sherd, offer))
  wanted = aims[sherd] else no_bid
  if wanted > offer {
    // The sherd's own offer is held by a better partner, who would then be its suitor.
    an_aim_is_open(start, aims, offers, sherd, wanted)

    // That join has a better place, which is why the argument ends.
    a_better_bid_has_a_better_place(sherd, offer, wanted)
    an_offer_is_returned(start, aims, offers, other_of(wanted))
  } else if wanted < offer {
    // The suitor has a better suitor of its own, whom it would then not have passed over.
    prove offers[suitor] > offer_for(sherd, offer)

    // This join has a better place too.
    a_better_bid_has_a_better_place(suitor, offer_for(sherd, offer), offers[suitor])
    an_offer_is_returned(start, aims, offers, suitor)
  }
}

proof fn a_join_ends_settled(start: Start, aims: [Aim], offers: [Bid], join: Join) {
  require is_over(start, aims, offers), start.joins.has(join)
  claim is_settled(join, offers)

  wanted = aims[join.a] else no_bid
  if wanted >= bid(join.score, join.b) {
    an_offer_is_returned(start, aims, offers, other_of(wanted))
  }
}
