// The suitor algorithm (Manne and Halappanavar, 2014).
//
// Each sherd holds the best offer that it has had. A sherd proposes to the best partner whose offer
// it can beat, and the suitor that it displaces goes off to propose again. Offers only get better,
// so a sherd never needs to try a candidate twice. When nobody has a proposal left to make, the
// offers are mutual, and they're the greedy method's pairs.
import ./candidates { Candidates }
import ./ranking { Bid, Join, Sherd, bid, no_bid, nobody, other_of, score_of }
import ./shares { Layout }

// Returns the offer that each sherd ends up with.
pub fn final_offers(layout: Layout, joins: [Join]) -> List<Bid> {
  var rows = candidates.by_share(layout, joins), offers = List.filled(layout.sherd_count, no_bid)
  for sherd in 0..layout.sherd_count { follow_chain(layout, u32(sherd), edit rows, edit offers) }
  offers
}

// Has a sherd propose, then the one that it displaces, and so on until nobody is displaced.
fn follow_chain(layout: Layout, first: Sherd, edit rows: [Candidates], edit offers: [Bid]) {
  var suitor = first
  while suitor != nobody {
    wanted = rows[layout.share_of(suitor)].take_best(layout.index_of(suitor)) else return
    suitor = consider(edit offers[other_of(wanted)], bid(score_of(wanted), suitor))
  }
}

// Keeps the better of two offers, and returns the suitor who made the other, which may be `nobody`.
inline fn consider(edit held: Bid, offer: Bid) -> Sherd {
  claim held == max(old held, offer)
  claim result == other_of(min(old held, offer))

  loser = min(held, offer)
  held = max(held, offer)
  other_of(loser)
}
