// Terms for proofs, in which the matcher's parts claim what they do to the sherds' offers.
import ./ranking { Bid, Join, Sherd, bid, join_of, lists, no_bid, nobody, other_of, score_of }
import ./sherd_set { SherdSet }

// Whether a set has just the sherds that hold an offer.
pub spec fn mirrors(paired: SherdSet, offers: [Bid]) -> Bool {
  paired.room == offers.size
    and every sherd in 0..offers.size { paired.contains(sherd) == (offers[sherd] != no_bid) }
}

// Whether each join is between two different sherds of the collection, which are both single.
pub spec fn are_open(joins: [Join], offers: [Bid]) -> Bool {
  every join in joins {
    ranking.is_sensible(offers.size, join) and offers[join.a] == no_bid and offers[join.b] == no_bid
  }
}

// Whether a sherd and its suitor hold each other's offers, for one of the joins.
pub spec fn is_paired_by(joins: [Join], offers: [Bid], sherd: Sherd) -> Bool {
  sherd < offers.size
    and lists(joins, join_of(sherd, offers[sherd]))
    and other_of(offers[sherd]) < offers.size
    and offers[other_of(offers[sherd])] == bid(score_of(offers[sherd]), sherd)
}

// Whether all that has changed is that some singles have been paired by these joins.
pub spec fn only_adds_pairs(before: [Bid], after: [Bid], joins: [Join]) -> Bool {
  after.size == before.size and every sherd: Sherd {
    if sherd < after.size and after[sherd] != before[sherd] {
      before[sherd] == no_bid and is_paired_by(joins, after, sherd)
    }
  }
}

// Whether a join was taken, or lost one of its sherds to a better one.
pub spec fn is_settled(join: Join, offers: [Bid]) -> Bool {
  ranking.is_known(offers.size, join)
    and (offers[join.a] >= bid(join.score, join.b) or offers[join.b] >= bid(join.score, join.a))
}

// Whether the sherds that hold offers are paired by these joins, and all of those are settled.
pub spec fn are_final(joins: [Join], offers: [Bid]) -> Bool {
  (every join in joins { is_settled(join, offers) }) and every sherd: Sherd {
    if sherd < offers.size and offers[sherd] != no_bid { is_paired_by(joins, offers, sherd) }
  }
}
