// The two steps that a share takes in each round: making proposals, and considering them.

must only panic explicitly

import ./candidates { Candidates, is_next }
import ./courtship { Aim, is_a_fair_aim, is_current, is_free, is_on_its_way }
import ./mailing { has_no_repeats }
import ./ranking {
  Arc, Bid, Join, Sherd, are_sensible, bid, join_of, lists, no_bid, nobody, other_of, score_of,
}
import ./shares { Layout }

// How many items ahead a loop starts to fetch memory that it will read at random.
pub const prefetch_distance = 24

pub data Proposal { to: Sherd, from: Sherd, score: u32 }

pub inline fn Proposal.new(suitor: Sherd, wanted: Bid) -> Proposal {
  claim result.from == suitor and result.wanted() == wanted

  Proposal { to: other_of(wanted), from: suitor, score: score_of(wanted) }
}

pub inline fn Proposal.offer(self) -> Bid { bid(@score, @from) }

pub spec fn Proposal.wanted(self) -> Bid { bid(@score, @to) }

// Whether a share has its sherds' arcs for these joins, and their aims are fair.
pub spec fn plays_fair(own: Candidates, joins: [Join], offers: [Bid]) -> Bool {
  offers.size == own.layout.sherd_count
    and are_sensible(offers.size, joins)
    and covers(own, joins)
    and every suitor: Sherd {
      if own.layout.owns(own.share, suitor) {
        is_a_fair_aim(joins, offers, suitor, own.aim(suitor))
      }
    }
}

pub spec fn covers(own: Candidates, joins: [Join]) -> Bool {
  every arc: Arc {
    own.arcs.has(arc) == (own.layout.share_of(arc.a) == own.share and lists(joins, arc))
  }
}

pub spec fn are_the_free(own: Candidates, offers: [Bid], free: [Sherd]) -> Bool {
  has_no_repeats(free)
    and every suitor: Sherd { free.has(suitor) == is_free(offers, suitor, own.aim(suitor)) }
}

// Whether this is a suitor's last proposal, and it hasn't been considered yet.
pub spec fn is_pending(offers: [Bid], aim: Aim, proposal: Proposal) -> Bool {
  aim == proposal.wanted() and is_on_its_way(offers, proposal.from, aim)
}

pub spec fn are_the_pending(own: Candidates, offers: [Bid], proposals: [Proposal]) -> Bool {
  has_no_repeats(proposals) and every proposal: Proposal {
    proposals.has(proposal) == is_pending(offers, own.aim(proposal.from), proposal)
  }
}

// Whether only free suitors have moved on to other candidates.
pub spec fn only_moves_the_free(before: Candidates, after: Candidates, offers: [Bid]) -> Bool {
  after.is_for_the_same_joins(before) and every suitor: Sherd {
    is_free(offers, suitor, before.aim(suitor)) or after.aim(suitor) == before.aim(suitor)
  }
}

// Whether none of a share's free suitors has an offer that's still held.
pub spec fn hold_nothing(own: Candidates, offers: [Bid]) -> Bool {
  every arc in own.arcs {
    if is_free(offers, arc.a, own.aim(arc.a)) { offers.get(arc.b) != bid(arc.score, arc.a) }
  }
}

pub spec fn can_propose(
  own: Candidates,
  joins: [Join],
  offers: [Bid],
  free: [Sherd],
  is_first_round: Bool,
) -> Bool {
  plays_fair(own, joins, offers)
    and hold_nothing(own, offers)
    and are_the_free(own, offers, free)
    and are_the_pending(own, offers, [])
    and if is_first_round {
      every arc in own.arcs { offers.get(arc.b) == no_bid }
    }
}

// Returns each free suitor's proposal to the best partner whose offer it can beat. A suitor with no
// such partner drops out. An offer may have improved by the time that the proposal arrives, which
// only means that the suitor is sent back. In the first round, no candidate holds an offer yet.
pub fn propose(
  edit own: Candidates,
  take free: List<Sherd>,
  offers: [Bid],
  is_first_round: Bool,
  joins: ProofOnly<List<Join>>,
) -> List<Proposal> {
  proved require can_propose(own, joins, offers, free, is_first_round)
  claim plays_fair(own, joins, offers) and only_moves_the_free(old own, own, offers)
  claim are_the_free(own, offers, []) and are_the_pending(own, offers, result)
  claim every proposal in result { proposal.to < offers.size }
  claim own.steps_left() <= (old own).steps_left() - Int((old free).size > 0)

  // Each pass tries one candidate of every suitor that's left, so their cache misses overlap.
  var proposals = List<Proposal>()
  while not free.is_empty() {
    invariant are_the_free(own, offers, free) and are_the_pending(own, offers, proposals)
    invariant every proposal in proposals { proposal.to < offers.size }
    invariant own.steps_left() <= (old own).steps_left() - Int(free.size != (old free).size)
    decreases own.steps_left()

    spec (before, were_free, earlier) = (own, free, proposals)
    hopes = take_each_best(edit own, free)
    proof hopes_are_fair(joins, offers, before, own, free, hopes)
    free = split_by_offer(hopes, offers, is_first_round, edit proposals)
    proof a_pass_loses_nobody(offers, before, own, were_free, hopes, earlier, free, proposals)
  }

  proposals
}

// Whether each free suitor has taken its next candidate, and `hopes` has the proposals to those.
spec fn have_moved_on(
  before: Candidates,
  after: Candidates,
  free: [Sherd],
  hopes: [Proposal],
) -> Bool {
  after.is_for_the_same_joins(before)
    and has_no_repeats(hopes)
    and (every suitor: Sherd {
      if free.has(suitor) {
        after.aim(suitor) is some(next) and is_next(before.arcs, suitor, before.aim(suitor), next)
      } else {
        after.aim(suitor) == before.aim(suitor)
      }
    })
    and every hope: Proposal {
      hopes.has(hope)
        == (free.has(hope.from)
          and after.aim(hope.from) == hope.wanted()
          and hope.wanted() != no_bid)
    }
}

simd fn take_each_best(edit own: Candidates, free: [Sherd]) -> List<Proposal> {
  proved require has_no_repeats(free), every suitor in free { own.aim(suitor) != no_bid }
  claim have_moved_on(old own, own, free, result)
  claim own.steps_left() <= (old own).steps_left() - free.size

  var hopes = List<Proposal>()
  hopes.reserve_exact(free.size)
  for i, suitor in free {
    invariant have_moved_on(old own, own, free[..i], hopes)
    invariant every j in i..free.size { own.aim(free[j]) != no_bid }

    if free.get(i + 2 * prefetch_distance) is some(later) { own.prefetch_cursor(later) }
    if free.get(i + prefetch_distance) is some(later) { own.prefetch_row(later) }
    prove not free[..i].has(suitor)
    wanted = own.take_best(suitor)
    if wanted != no_bid { hopes.push(Proposal.new(suitor, wanted)) }
  }

  hopes
}

spec fn beats(offers: [Bid], hope: Proposal) -> Bool {
  offers.get(hope.to) is some(held) and hope.offer() > held
}

spec fn are_split_by_offer(
  offers: [Bid],
  hopes: [Proposal],
  earlier: [Proposal],
  free: [Sherd],
  proposals: [Proposal],
) -> Bool {
  has_no_repeats(free)
    and has_no_repeats(proposals)
    and (every hope: Proposal {
      proposals.has(hope) == (earlier.has(hope) or (hopes.has(hope) and beats(offers, hope)))
    })
    and every suitor: Sherd {
      free.has(suitor) == any hope in hopes { hope.from == suitor and not beats(offers, hope) }
    }
}

spec fn have_different_suitors(hopes: [Proposal]) -> Bool {
  every j in 0..hopes.size {
    every i in 0..j { hopes[i].from != hopes[j].from }
  }
}

// Adds the hopes that beat an offer to `proposals`, and returns the suitors of the others.
inline fn split_by_offer(
  hopes: [Proposal],
  offers: [Bid],
  is_first_round: Bool,
  edit proposals: List<Proposal>,
) -> List<Sherd> {
  proved require have_different_suitors(hopes), has_no_repeats(proposals)
  proved require every hope in hopes {
    hope.to < offers.size
      and not proposals.has(hope)
      and (beats(offers, hope) or not is_first_round)
  }

  claim are_split_by_offer(offers, hopes, old proposals, result, proposals)

  var free = List<Sherd>()
  proposals.reserve(hopes.size)
  for i, hope in hopes {
    if not is_first_round and hopes.get(i + prefetch_distance) is some(later) {
      offers.prefetch(later.to)
    }

    if is_first_round or hope.offer() > offers[hope.to] {
      proposals.push(hope)
    } else {
      free.push(hope.from)
    }
  }

  free
}

// Whether each of these is its suitor's last proposal, to a sherd of this share that doesn't hold
// it yet. That sherd's own offer, if it has one, has to be current too.
pub spec fn can_be_received(
  layout: Layout,
  share: Int,
  aims: [Aim],
  batch: [Proposal],
  own_offers: [Bid],
) -> Bool {
  aims.size == layout.sherd_count
    and has_no_repeats(batch)
    and every proposal in batch { can_be_considered(layout, share, aims, proposal, own_offers) }
}

pub spec fn can_be_considered(
  layout: Layout,
  share: Int,
  aims: [Aim],
  proposal: Proposal,
  own_offers: [Bid],
) -> Bool {
  held = own_offers.get(layout.index_of(proposal.to)) else return false
  layout.owns(share, proposal.to)
    and is_current(aims, proposal.to, proposal.offer())
    and held != proposal.offer()
    and (held == no_bid or is_current(aims, proposal.to, held))
}

// Whether a suitor's last offer was in this batch or was held in this share, and is now beaten.
pub spec fn has_lost(
  layout: Layout,
  share: Int,
  aims: [Aim],
  batch: [Proposal],
  before: [Bid],
  after: [Bid],
  suitor: Sherd,
) -> Bool {
  if suitor >= aims.size { return false }
  last = Proposal.new(suitor, aims[suitor] else no_bid)
  index = layout.index_of(last.to)
  layout.owns(share, last.to)
    and index < after.size
    and after[index] > last.offer()
    and (batch.has(last) or before.get(index) == last.offer())
}

// Whether each of a share's sherds holds the best of its old offer and those in the batch.
pub spec fn keeps_the_best(layout: Layout, batch: [Proposal], before: [Bid], after: [Bid]) -> Bool {
  before.size == after.size
    and (every proposal in batch {
      after.get(layout.index_of(proposal.to)) is some(held) and held >= proposal.offer()
    })
    and every index in 0..after.size {
      after[index] == before[index]
        or (after[index] > before[index] and any proposal in batch {
          layout.index_of(proposal.to) == index and proposal.offer() == after[index]
        })
    }
}

pub spec fn has_received(
  layout: Layout,
  share: Int,
  aims: [Aim],
  batch: [Proposal],
  before: [Bid],
  after: [Bid],
  losers: [Sherd],
) -> Bool {
  keeps_the_best(layout, batch, before, after) and has_no_repeats(losers) and every suitor: Sherd {
    losers.has(suitor) == has_lost(layout, share, aims, batch, before, after, suitor)
  }
}

// Considers a batch of proposals to one share, and returns whoever is refused or displaced.
pub fn receive(
  layout: Layout,
  batch: [Proposal],
  edit own_offers: [Bid],
  share: ProofOnly<Int>,
  aims: ProofOnly<List<Aim>>,
) -> List<Sherd> {
  proved require can_be_received(layout, share, aims, batch, own_offers)
  claim has_received(layout, share, aims, batch, old own_offers, own_offers, result)

  var losers = List.filled(batch.size, nobody), count = 0
  for i, proposal in batch {
    if batch.get(i + prefetch_distance) is some(later) {
      own_offers.prefetch(layout.index_of(later.to))
    }

    proof one_more_is_received(
      layout,
      share,
      aims,
      batch,
      i,
      old own_offers,
      own_offers,
      losers[..count],
    )
    loser = consider(edit own_offers[layout.index_of(proposal.to)], proposal.offer())
    losers[count] = loser
    count += Int(loser != nobody)
  }

  losers.truncate(count)
  losers
}

pub spec fn and_loser(losers: [Sherd], loser: Sherd) -> [Sherd] {
  if loser == nobody { losers } else { losers + [loser] }
}

// Keeps the better of two offers, and returns the suitor who made the other, which may be `nobody`.
pub inline fn consider(edit held: Bid, offer: Bid) -> Sherd {
  claim held == max(old held, offer)
  claim result == other_of(min(old held, offer))

  loser = min(held, offer)
  held = max(held, offer)
  other_of(loser)
}

// A free suitor has been beaten on all that it tried, so its next candidate is a fair aim too.
pub proof fn the_next_aim_is_fair(
  joins: [Join],
  offers: [Bid],
  own: Candidates,
  suitor: Sherd,
  next: Bid,
) {
  require covers(own, joins), own.layout.share_of(suitor) == own.share
  require is_a_fair_aim(joins, offers, suitor, own.aim(suitor)),
    is_free(offers, suitor, own.aim(suitor))
  require is_next(own.arcs, suitor, own.aim(suitor), next)
  claim is_a_fair_aim(joins, offers, suitor, next)
}

proof fn hopes_are_fair(
  joins: [Join],
  offers: [Bid],
  before: Candidates,
  after: Candidates,
  free: [Sherd],
  hopes: [Proposal],
) {
  require plays_fair(before, joins, offers),
    are_the_free(before, offers, free),
    have_moved_on(before, after, free, hopes)
  claim plays_fair(after, joins, offers) and have_different_suitors(hopes)
  claim every hope in hopes {
    before.arcs.has(Arc { a: hope.from, b: hope.to, score: hope.score })
      and hope.to < offers.size
      and hope.offer() > no_bid
  }

  prove every suitor: Sherd {
    if after.layout.owns(after.share, suitor) {
      is_a_fair_aim(joins, offers, suitor, after.aim(suitor))
    }
  } by {
    if free.has(suitor) {
      the_next_aim_is_fair(joins, offers, before, suitor, after.aim(suitor) else no_bid)
    }
  }
}

proof fn a_pass_loses_nobody(
  offers: [Bid],
  before: Candidates,
  after: Candidates,
  were_free: [Sherd],
  hopes: [Proposal],
  earlier: [Proposal],
  free: [Sherd],
  proposals: [Proposal],
) {
  require hold_nothing(before, offers),
    are_the_free(before, offers, were_free),
    are_the_pending(before, offers, earlier)
  require have_moved_on(before, after, were_free, hopes),
    are_split_by_offer(offers, hopes, earlier, free, proposals)
  require every hope in hopes {
    before.arcs.has(Arc { a: hope.from, b: hope.to, score: hope.score }) and hope.to < offers.size
  }

  claim hold_nothing(after, offers)
    and are_the_free(after, offers, free)
    and are_the_pending(after, offers, proposals)

  prove every suitor: Sherd {
    free.has(suitor) == is_free(offers, suitor, after.aim(suitor))
  } by {
    wanted = after.aim(suitor) else no_bid
    prove hopes.has(Proposal.new(suitor, wanted)) == (were_free.has(suitor) and wanted != no_bid)
  }
}

proof fn one_more_is_received(
  layout: Layout,
  share: Int,
  aims: [Aim],
  batch: [Proposal],
  i: Int,
  before: [Bid],
  now: [Bid],
  losers: [Sherd],
) {
  require 0 <= i < batch.size, can_be_received(layout, share, aims, batch, before)
  require has_received(layout, share, aims, batch[..i], before, now, losers)

  spec index = layout.index_of(batch[i].to)
  spec after = now.with_item_at(index, max(now[index], batch[i].offer()))
  spec loser = other_of(min(now[index], batch[i].offer()))
  claim has_received(layout, share, aims, batch[..i + 1], before, after, and_loser(losers, loser))

  prove not batch[..i].has(batch[i])
  prove can_be_considered(layout, share, aims, batch[i], now)
  prove keeps_the_best(layout, batch[..i + 1], before, after)
  prove loser == nobody or has_lost(layout, share, aims, batch[..i + 1], before, after, loser)
  prove every suitor: Sherd {
    suitor == loser
      or has_lost(layout, share, aims, batch[..i + 1], before, after, suitor)
        == has_lost(layout, share, aims, batch[..i], before, now, suitor)
  }
}
