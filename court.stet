// Has a tier's suitors propose until none of them has a proposal left to make.
//
// The work goes in rounds of two steps. First every share sends out proposals for its free suitors.
// Then every share considers the proposals to its own sherds, and sends the losers back. In each
// step a thread writes only what belongs to its share, so there are no locks. Between rounds every
// free suitor is on its share's list, so counting those tells whether any work is left.

must only panic explicitly

import parallel
import ./candidates { Candidates }
import ./courtship { Aim, Start, have_arrived, holds, is_free, offer_for }
import ./mailing { Outbox, has_no_repeats, inbox }
import ./offer_terms { are_open, is_settled, only_adds_pairs }
import ./proposals { Proposal, are_the_free, are_the_pending, covers, is_pending, plays_fair }
import ./ranking { Bid, Join, Sherd, no_bid, nobody, other_of }
import ./shares { Layout }

part proofs/court

// Whether these are the shares' candidates for the joins.
pub spec fn are_for(layout: Layout, joins: [Join], all: [Candidates]) -> Bool {
  all.size == layout.share_count() and every share, own in all {
    own.layout == layout and own.share == share and covers(own, joins)
  }
}

// Once no more than `solo_limit` suitors are free, one thread follows them all.
pub fn run(
  layout: Layout,
  edit all: [Candidates],
  edit offers: [Bid],
  solo_limit: Size,
  joins: ProofOnly<List<Join>>,
) {
  proved require offers.size == layout.sherd_count, are_open(joins, offers)
  proved require are_for(layout, joins, all), every own in all { own.is_new() }
  claim only_adds_pairs(old offers, offers, joins)
  claim every join in joins { is_settled(join, offers) }
  claim are_for(layout, joins, all)

  start: ProofOnly<Start> = proof_only(Start { joins, offers })
  var free = all.map(own => own.sherds), is_first_round = true
  proof all_start_free(layout, start, all)
  while are_more_than(solo_limit, free) {
    // Between rounds no proposal is on its way, and every free suitor is listed.
    invariant is_at_rest(layout, start, all, offers) and lists_the_free(all, offers, free)
    decreases steps_left(all)

    free = play_round(layout, edit all, edit offers, free, is_first_round, start)
    is_first_round = false
  }

  proof the_lists_join_up(layout, start, all, offers, free, free.size)
  follow_chains(layout, free.flat_map(own => own), edit all, edit offers, start)
  proof courtship.the_offers_end_as_greedy_pairs(start, aims_of(layout, all), offers)
}

fn are_more_than(limit: Size, free: [List<Sherd>]) -> Bool {
  claim if result {
    any own in free { own.size > 0 }
  }

  var count = 0
  for own in free {
    invariant 0 <= count <= limit

    count += own.size
    if count > limit { return true }
  }

  false
}

spec fn aim_of(layout: Layout, all: [Candidates], sherd: Sherd) -> Aim {
  if all.get(layout.share_of(sherd)) is some(own) { own.aim(sherd) } else { no_bid }
}

spec fn aims_of(layout: Layout, all: [Candidates]) -> [Aim] {
  opaque

  claim result.size == layout.sherd_count
  claim every sherd: Sherd {
    if sherd < result.size { result[sherd] == aim_of(layout, all, sherd) }
  }

  range_list(0, layout.sherd_count).map(sherd => aim_of(layout, all, u32.wrap(sherd)))
}

spec fn steps_left(all: [Candidates]) -> Int {
  claim result >= 0

  all.sum(own => own.steps_left())
}

// What's true whenever no proposal is on its way.
spec fn is_at_rest(layout: Layout, start: Start, all: [Candidates], offers: [Bid]) -> Bool {
  are_for(layout, start.joins, all)
    and holds(start, aims_of(layout, all), offers)
    and have_arrived(aims_of(layout, all), offers)
}

spec fn lists_the_free(all: [Candidates], offers: [Bid], free: [List<Sherd>]) -> Bool {
  free.size == all.size
    and every share in 0..all.size { are_the_free(all[share], offers, free[share]) }
}

// Returns each share's suitors that are free after one more round.
fn play_round(
  layout: Layout,
  edit all: [Candidates],
  edit offers: [Bid],
  free: [List<Sherd>],
  is_first_round: Bool,
  start: ProofOnly<Start>,
) -> List<List<Sherd>> {
  proved require is_at_rest(layout, start, all, offers), lists_the_free(all, offers, free)
  proved require any own in free { own.size > 0 }
  proved require if is_first_round { offers == start.offers }
  claim is_at_rest(layout, start, all, offers) and lists_the_free(all, offers, result)
  claim steps_left(all) < steps_left(old all)

  prove every share in 0..all.size {
    proposals.can_propose(all[share], start.joins, offers, free[share], is_first_round)
  } by {
    a_share_can_propose(layout, start, all, offers, free, is_first_round, share)
  }

  sent = all_propose(edit all, free, offers, is_first_round, start)
  spec aims = aims_of(layout, all)
  proof all_have_proposed(layout, start, old all, all, offers, free, sent)
  proof a_round_takes_a_step(old all, all, free)
  prove every share in 0..all.size {
    proposals.can_be_received(layout, share, aims, inbox(sent, share), layout.part(offers, share))
  } by {
    a_share_can_receive(layout, start, aims, offers, sent, share)
  }

  rejections = all_receive(layout, sent, edit offers, proof_only(aims))
  proof all_have_received(layout, start, aims, old offers, offers, sent, rejections)
  prove every share in 0..all.size {
    are_the_free(all[share], offers, inbox(rejections, share))
  } by {
    the_losers_come_home(layout, start, all, offers, rejections, share)
  }

  all_gather(rejections)
}

fn all_gather(rejections: [Outbox<Sherd>]) -> List<List<Sherd>> {
  proved require every outbox in rejections { outbox.share_count() == rejections.size }
  claim result.size == rejections.size
    and every share in 0..result.size { result[share] == inbox(rejections, share) }

  parallel.filled_by(rejections.size, share => mailing.gather(rejections, share))
}

spec fn has_proposed(
  joins: [Join],
  offers: [Bid],
  before: Candidates,
  after: Candidates,
  free: [Sherd],
  outbox: Outbox<Proposal>,
) -> Bool {
  plays_fair(after, joins, offers)
    and proposals.only_moves_the_free(before, after, offers)
    and are_the_free(after, offers, [])
    and after.steps_left() <= before.steps_left() - Int(free.size > 0)
    and carries_the_pending(outbox, after.layout, after, offers)
}

spec fn carries_the_pending(
  outbox: Outbox<Proposal>,
  layout: Layout,
  own: Candidates,
  offers: [Bid],
) -> Bool {
  outbox.carries(
    layout,
    proposal => proposal.to,
    proposal => is_pending(offers, own.aim(proposal.from), proposal),
  )
}

fn all_propose(
  edit all: [Candidates],
  free: [List<Sherd>],
  offers: [Bid],
  is_first_round: Bool,
  start: ProofOnly<Start>,
) -> List<Outbox<Proposal>> {
  proved require free.size == all.size
  proved require every share in 0..all.size {
    proposals.can_propose(all[share], start.joins, offers, free[share], is_first_round)
  }

  claim result.size == all.size
  claim every share in 0..all.size {
    has_proposed(start.joins, offers, (old all)[share], all[share], free[share], result[share])
  }

  var sent = List.filled(all.size, Outbox<Proposal>.unused())
  parallel.each_index(all.size, share => {
    sent[share] = post_proposals(edit all[share], free[share], offers, is_first_round, start)
  })

  sent
}

fn post_proposals(
  edit own: Candidates,
  free: [Sherd],
  offers: [Bid],
  is_first_round: Bool,
  start: ProofOnly<Start>,
) -> Outbox<Proposal> {
  proved require proposals.can_propose(own, start.joins, offers, free, is_first_round)
  claim has_proposed(start.joins, offers, old own, own, free, result)

  made = proposals.propose(edit own, free, offers, is_first_round, proof_only(start.joins))
  var outbox = Outbox<Proposal>.new(own.layout)
  outbox.fill(own.layout, made, proposal => proposal.to)
  outbox
}

spec fn has_answered(
  layout: Layout,
  share: Int,
  aims: [Aim],
  batch: [Proposal],
  before: [Bid],
  after: [Bid],
  outbox: Outbox<Sherd>,
) -> Bool {
  opaque

  proposals.keeps_the_best(layout, batch, before, after)
    and outbox.carries(
      layout,
      suitor => suitor,
      suitor => proposals.has_lost(layout, share, aims, batch, before, after, suitor),
    )
}

spec fn have_answered(
  layout: Layout,
  aims: [Aim],
  before: [Bid],
  after: [Bid],
  sent: [Outbox<Proposal>],
  rejections: [Outbox<Sherd>],
) -> Bool {
  before.size == layout.sherd_count
    and after.size == before.size
    and rejections.size == layout.share_count()
    and every share in 0..rejections.size {
      has_answered(
        layout,
        share,
        aims,
        inbox(sent, share),
        layout.part(before, share),
        layout.part(after, share),
        rejections[share],
      )
    }
}

fn all_receive(
  layout: Layout,
  sent: [Outbox<Proposal>],
  edit offers: [Bid],
  aims: ProofOnly<List<Aim>>,
) -> List<Outbox<Sherd>> {
  proved require offers.size == layout.sherd_count,
    every outbox in sent { outbox.share_count() == layout.share_count() }
  proved require every share in 0..layout.share_count() {
    proposals.can_be_received(layout, share, aims, inbox(sent, share), layout.part(offers, share))
  }

  claim have_answered(layout, aims, old offers, offers, sent, result)

  share_size = layout.share_size()
  var rejections = List.filled(layout.share_count(), Outbox<Sherd>.unused())
  proof shares.each_share_has_a_sherd(layout)
  parallel.each_index(rejections.size, share => {
    invariant every sherd in share * share_size..offers.size {
      offers[sherd] == (old offers)[sherd]
    }

    invariant every done in 0..share {
      has_answered(
        layout,
        done,
        aims,
        inbox(sent, done),
        layout.part(old offers, done),
        layout.part(offers, done),
        rejections[done],
      )
    }

    edit own = offers.chunk_up_to(share, share_size)
    prove own == layout.part(old offers, share)
    prove proposals.can_be_received(
      layout,
      share,
      aims,
      inbox(sent, share),
      layout.part(old offers, share),
    )
    rejections[share] = answer(layout, share, sent, edit own, aims)
  })

  rejections
}

// Considers the proposals to one share, and posts the losers back to theirs.
fn answer(
  layout: Layout,
  share: Int,
  sent: [Outbox<Proposal>],
  edit own_offers: [Bid],
  aims: ProofOnly<List<Aim>>,
) -> Outbox<Sherd> {
  proved require mailing.all_reach(sent, share)
  proved require proposals.can_be_received(layout, share, aims, inbox(sent, share), own_offers)
  claim has_answered(layout, share, aims, inbox(sent, share), old own_offers, own_offers, result)

  losers =
    proposals.receive(layout, mailing.gather(sent, share), edit own_offers, proof_only(share), aims)
  var outbox = Outbox<Sherd>.new(layout)
  outbox.fill(layout, losers, suitor => suitor)
  outbox
}

spec fn are_all_the_free(aims: [Aim], offers: [Bid], free: [Sherd]) -> Bool {
  has_no_repeats(free)
    and every suitor: Sherd { free.has(suitor) == is_among_the_free(aims, offers, suitor) }
}

spec fn is_among_the_free(aims: [Aim], offers: [Bid], suitor: Sherd) -> Bool {
  suitor < aims.size and is_free(offers, suitor, aims[suitor])
}

// Has each free suitor propose, then the one that it displaces, and so on until nobody is
// displaced.
simd fn follow_chains(
  layout: Layout,
  take free: List<Sherd>,
  edit all: [Candidates],
  edit offers: [Bid],
  start: ProofOnly<Start>,
) {
  proved require is_at_rest(layout, start, all, offers),
    are_all_the_free(aims_of(layout, all), offers, free)
  claim is_at_rest(layout, start, all, offers)
    and are_all_the_free(aims_of(layout, all), offers, [])

  // The chains take turns to move on by one link, so their cache misses overlap.
  var turn = 0
  while not free.is_empty() {
    invariant is_at_rest(layout, start, all, offers)
      and are_all_the_free(aims_of(layout, all), offers, free)
    decreases steps_left(all)

    if turn >= free.size { turn = 0 }
    spec (aims, before) = (aims_of(layout, all), offers)
    loser = propose_directly(layout, free[turn], edit all, edit offers, start)
    proof the_loser_takes_the_turn(aims, before, aims_of(layout, all), offers, free, turn, loser)
    if loser == nobody { _ = free.swap_remove(turn) } else { free[turn] = loser }
    turn += 1
  }
}

// Whether the only change in who's free is that `loser`, who may be `nobody`, replaces `suitor`.
spec fn frees_only(
  aims: [Aim],
  offers: [Bid],
  new_aims: [Aim],
  new_offers: [Bid],
  suitor: Sherd,
  loser: Sherd,
) -> Bool {
  (loser == suitor or not is_among_the_free(aims, offers, loser)) and every sherd: Sherd {
    is_among_the_free(new_aims, new_offers, sherd)
      == ((sherd == loser and loser != nobody)
        or (sherd != suitor and is_among_the_free(aims, offers, sherd)))
  }
}

// Has a suitor try its next candidate, and returns who is free as a result, which may be `nobody`.
inline fn propose_directly(
  layout: Layout,
  suitor: Sherd,
  edit all: [Candidates],
  edit offers: [Bid],
  start: ProofOnly<Start>,
) -> Sherd {
  proved require is_at_rest(layout, start, all, offers),
    is_among_the_free(aims_of(layout, all), offers, suitor)
  claim is_at_rest(layout, start, all, offers) and steps_left(all) < steps_left(old all)
  claim frees_only(
    aims_of(layout, old all),
    old offers,
    aims_of(layout, all),
    offers,
    suitor,
    result,
  )

  wanted = all[layout.share_of(suitor)].take_best(suitor)
  proof one_aim_moves(layout, start, old all, all, offers, suitor, wanted)
  proof one_proposal_is_made(
    start,
    aims_of(layout, old all),
    aims_of(layout, all),
    offers,
    suitor,
    wanted,
  )
  if wanted == no_bid { return nobody }
  proposals.consider(edit offers[other_of(wanted)], offer_for(suitor, wanted))
}
