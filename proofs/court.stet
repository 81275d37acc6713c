// How each step of a round, or of a chain, keeps true what courtship.stet needs.
part of court

proof fn all_start_free(layout: Layout, start: Start, all: [Candidates]) {
  require start.offers.size == layout.sherd_count, are_open(start.joins, start.offers)
  require are_for(layout, start.joins, all), every own in all { own.is_new() }
  claim is_at_rest(layout, start, all, start.offers)
  claim every own in all { are_the_free(own, start.offers, own.sherds) }
}

proof fn the_lists_join_up(
  layout: Layout,
  start: Start,
  all: [Candidates],
  offers: [Bid],
  free: [List<Sherd>],
  count: Int,
) {
  require are_for(layout, start.joins, all),
    lists_the_free(all, offers, free),
    0 <= count <= free.size

  spec joined = free[..count].flat_map(own => own)
  claim has_no_repeats(joined)
  claim every suitor: Sherd {
    joined.has(suitor)
      == (layout.share_of(suitor) < count
        and is_among_the_free(aims_of(layout, all), offers, suitor))
  }

  if count > 0 {
    the_lists_join_up(layout, start, all, offers, free, count - 1)
    earlier = free[..count - 1].flat_map(own => own)
    prove joined == earlier + free[count - 1]
    prove every suitor in free[count - 1] { layout.share_of(suitor) == count - 1 }
    separate_lists_repeat_nothing(earlier, free[count - 1])
  }
}

proof fn separate_lists_repeat_nothing(first: [Sherd], second: [Sherd]) {
  require has_no_repeats(first), has_no_repeats(second)
  require every sherd in second { not first.has(sherd) }
  claim has_no_repeats(first + second)
}

proof fn a_share_can_propose(
  layout: Layout,
  start: Start,
  all: [Candidates],
  offers: [Bid],
  free: [List<Sherd>],
  is_first_round: Bool,
  share: Int,
) {
  require is_at_rest(layout, start, all, offers),
    lists_the_free(all, offers, free),
    0 <= share < all.size
  require if is_first_round { offers == start.offers }
  claim proposals.can_propose(all[share], start.joins, offers, free[share], is_first_round)

  prove every arc in all[share].arcs { start.offers.get(arc.b) == no_bid }
}

// What's true between the two steps of a round.
spec fn is_in_flight(
  layout: Layout,
  start: Start,
  aims: [Aim],
  offers: [Bid],
  sent: [Outbox<Proposal>],
) -> Bool {
  offers.size == layout.sherd_count
    and holds(start, aims, offers)
    and are_all_the_free(aims, offers, [])
    and every share in 0..layout.share_count() {
      is_the_mail(layout, aims, offers, share, inbox(sent, share))
    }
}

spec fn is_the_mail(
  layout: Layout,
  aims: [Aim],
  offers: [Bid],
  share: Int,
  mail: [Proposal],
) -> Bool {
  has_no_repeats(mail) and every proposal: Proposal {
    mail.has(proposal)
      == (layout.share_of(proposal.to) == share and is_sent(aims, offers, proposal))
  }
}

spec fn is_sent(aims: [Aim], offers: [Bid], proposal: Proposal) -> Bool {
  proposal.from < aims.size and is_pending(offers, aims[proposal.from], proposal)
}

proof fn all_have_proposed(
  layout: Layout,
  start: Start,
  before: [Candidates],
  all: [Candidates],
  offers: [Bid],
  free: [List<Sherd>],
  sent: [Outbox<Proposal>],
) {
  require is_at_rest(layout, start, before, offers),
    all.size == before.size,
    free.size == all.size,
    sent.size == all.size
  require every share in 0..all.size {
    has_proposed(start.joins, offers, before[share], all[share], free[share], sent[share])
  }

  spec aims = aims_of(layout, all)
  claim are_for(layout, start.joins, all) and is_in_flight(layout, start, aims, offers, sent)
  claim every outbox in sent { outbox.share_count() == layout.share_count() }

  prove are_for(layout, start.joins, all)
  prove holds(start, aims, offers)

  prove every share in 0..layout.share_count() {
    is_the_mail(layout, aims, offers, share, inbox(sent, share))
  } by {
    the_proposals_arrive(layout, aims, all, offers, sent, share)
  }
}

proof fn the_proposals_arrive(
  layout: Layout,
  aims: [Aim],
  all: [Candidates],
  offers: [Bid],
  sent: [Outbox<Proposal>],
  to: Int,
) {
  require 0 <= to < sent.size,
    sent.size == layout.share_count(),
    all.size == sent.size,
    aims.size == layout.sherd_count
  require every share in 0..all.size {
    every proposal: Proposal {
      is_pending(offers, all[share].aim(proposal.from), proposal)
        == (is_sent(aims, offers, proposal) and layout.share_of(proposal.from) == share)
    }
  }

  require every share in 0..all.size {
    carries_the_pending(sent[share], layout, all[share], offers)
  }

  claim is_the_mail(layout, aims, offers, to, inbox(sent, to))

  mailing.all_mail_arrives_once(
    layout,
    sent,
    to,
    proposal => proposal.to,
    proposal => layout.share_of(proposal.from),
    proposal => is_sent(aims, offers, proposal),
  )
}

proof fn a_round_takes_a_step(before: [Candidates], all: [Candidates], free: [List<Sherd>]) {
  require all.size == before.size, free.size == all.size
  require every share in 0..all.size {
    all[share].steps_left() <= before[share].steps_left() - Int(free[share].size > 0)
  }

  claim steps_left(all) <= steps_left(before) - Int(any own in free { own.size > 0 })

  if all.size > 0 { a_round_takes_a_step(before[1..], all[1..], free[1..]) }
}

proof fn a_share_can_receive(
  layout: Layout,
  start: Start,
  aims: [Aim],
  offers: [Bid],
  sent: [Outbox<Proposal>],
  share: Int,
) {
  require is_in_flight(layout, start, aims, offers, sent), 0 <= share < layout.share_count()
  claim proposals.can_be_received(
    layout,
    share,
    aims,
    inbox(sent, share),
    layout.part(offers, share),
  )

  prove every proposal in inbox(sent, share) {
    proposals.can_be_considered(layout, share, aims, proposal, layout.part(offers, share))
  } by {
    courtship.an_aim_is_open(start, aims, offers, proposal.from, proposal.wanted())
    shares.a_sherd_is_in_its_part(layout, offers, proposal.to)
  }
}

// The share that a suitor's last proposal went to.
spec fn host_of(layout: Layout, aims: [Aim], suitor: Sherd) -> Int {
  if suitor < aims.size and aims[suitor] is some(wanted) {
    layout.share_of(other_of(wanted))
  } else {
    0
  }
}

spec fn send_the_free_home(
  layout: Layout,
  aims: [Aim],
  offers: [Bid],
  rejections: [Outbox<Sherd>],
) -> Bool {
  rejections.size == layout.share_count()
    and (every suitor: Sherd {
      if is_among_the_free(aims, offers, suitor) { host_of(layout, aims, suitor) < rejections.size }
    })
    and every share, outbox in rejections {
      outbox.carries(
        layout,
        suitor => suitor,
        suitor => is_among_the_free(aims, offers, suitor)
          and host_of(layout, aims, suitor) == share,
      )
    }
}

proof fn all_have_received(
  layout: Layout,
  start: Start,
  aims: [Aim],
  before: [Bid],
  offers: [Bid],
  sent: [Outbox<Proposal>],
  rejections: [Outbox<Sherd>],
) {
  require is_in_flight(layout, start, aims, before, sent),
    have_answered(layout, aims, before, offers, sent, rejections)
  claim holds(start, aims, offers) and have_arrived(aims, offers)
  claim send_the_free_home(layout, aims, offers, rejections)

  prove every sherd: Sherd {
    if sherd < offers.size { has_risen(aims, before, offers, sherd) }
  } by {
    an_offer_only_rises(layout, start, aims, before, offers, sent, rejections, sherd)
  }

  prove every suitor: Sherd {
    if suitor < aims.size { is_answered(layout, aims, before, offers, sent, suitor) }
  } by {
    a_suitor_is_answered(layout, start, aims, before, offers, sent, rejections, suitor)
  }
}

spec fn has_risen(aims: [Aim], before: [Bid], offers: [Bid], sherd: Sherd) -> Bool {
  sherd < before.size
    and sherd < offers.size
    and (offers[sherd] == before[sherd]
      or (offers[sherd] > before[sherd] and courtship.is_current(aims, sherd, offers[sherd])))
}

proof fn better_offers_keep_aims_fair(start: Start, aims: [Aim], before: [Bid], offers: [Bid]) {
  require holds(start, aims, before), offers.size == before.size
  require every sherd: Sherd {
    if sherd < offers.size { has_risen(aims, before, offers, sherd) }
  }

  claim holds(start, aims, offers)
}

proof fn an_offer_only_rises(
  layout: Layout,
  start: Start,
  aims: [Aim],
  before: [Bid],
  offers: [Bid],
  sent: [Outbox<Proposal>],
  rejections: [Outbox<Sherd>],
  sherd: Sherd,
) {
  require is_in_flight(layout, start, aims, before, sent),
    have_answered(layout, aims, before, offers, sent, rejections)
  require sherd < offers.size
  claim has_risen(aims, before, offers, sherd)

  shares.a_sherd_is_in_its_part(layout, before, sherd)
  shares.a_sherd_is_in_its_part(layout, offers, sherd)
}

// Whether a suitor's proposal has arrived, and it has lost just where it's been beaten.
spec fn is_answered(
  layout: Layout,
  aims: [Aim],
  before: [Bid],
  offers: [Bid],
  sent: [Outbox<Proposal>],
  suitor: Sherd,
) -> Bool {
  host = host_of(layout, aims, suitor)
  suitor < aims.size
    and before.size == layout.sherd_count
    and offers.size == before.size
    and not courtship.is_on_its_way(offers, suitor, aims[suitor])
    and (host < layout.share_count() or not is_among_the_free(aims, offers, suitor))
    and every share in 0..layout.share_count() {
      proposals.has_lost(
        layout,
        share,
        aims,
        inbox(sent, share),
        layout.part(before, share),
        layout.part(offers, share),
        suitor,
      ) == (is_among_the_free(aims, offers, suitor) and host == share)
    }
}

proof fn a_suitor_is_answered(
  layout: Layout,
  start: Start,
  aims: [Aim],
  before: [Bid],
  offers: [Bid],
  sent: [Outbox<Proposal>],
  rejections: [Outbox<Sherd>],
  suitor: Sherd,
) {
  require is_in_flight(layout, start, aims, before, sent),
    have_answered(layout, aims, before, offers, sent, rejections)
  require suitor < aims.size
  claim is_answered(layout, aims, before, offers, sent, suitor)

  prove not is_among_the_free(aims, before, suitor)

  if aims[suitor] is some(wanted) and wanted != no_bid {
    courtship.an_aim_is_open(start, aims, before, suitor, wanted)
    shares.a_sherd_is_in_its_part(layout, before, other_of(wanted))
    shares.a_sherd_is_in_its_part(layout, offers, other_of(wanted))
    prove inbox(sent, host_of(layout, aims, suitor)).has(Proposal.new(suitor, wanted))
      or before[other_of(wanted)] == offer_for(suitor, wanted)
    prove offers[other_of(wanted)] >= offer_for(suitor, wanted)
  }
}

proof fn the_losers_come_home(
  layout: Layout,
  start: Start,
  all: [Candidates],
  offers: [Bid],
  rejections: [Outbox<Sherd>],
  share: Int,
) {
  spec aims = aims_of(layout, all)

  require are_for(layout, start.joins, all),
    send_the_free_home(layout, aims, offers, rejections),
    0 <= share < all.size

  claim are_the_free(all[share], offers, inbox(rejections, share))

  mailing.all_mail_arrives_once(
    layout,
    rejections,
    share,
    suitor => suitor,
    suitor => host_of(layout, aims, suitor),
    suitor => is_among_the_free(aims, offers, suitor),
  )
}

proof fn one_aim_moves(
  layout: Layout,
  start: Start,
  before: [Candidates],
  all: [Candidates],
  offers: [Bid],
  suitor: Sherd,
  wanted: Bid,
) {
  spec home = layout.share_of(suitor)

  require is_at_rest(layout, start, before, offers),
    is_among_the_free(aims_of(layout, before), offers, suitor)
  require all.size == before.size,
    every share in 0..all.size { share == home or identical(all[share], before[share]) }
  require all[home].has_moved_on(before[home], suitor, wanted)

  claim are_for(layout, start.joins, all)
  claim aims_of(layout, all) == aims_of(layout, before).with_item_at(suitor, wanted)
  claim courtship.is_a_fair_aim(start.joins, offers, suitor, wanted)

  proposals.the_next_aim_is_fair(start.joins, offers, before[home], suitor, wanted)
}

proof fn one_proposal_is_made(
  start: Start,
  aims: [Aim],
  new_aims: [Aim],
  offers: [Bid],
  suitor: Sherd,
  wanted: Bid,
) {
  require holds(start, aims, offers),
    have_arrived(aims, offers),
    is_among_the_free(aims, offers, suitor)
  require new_aims == aims.with_item_at(suitor, wanted),
    courtship.is_a_fair_aim(start.joins, offers, suitor, wanted)

  spec after = after_proposing(offers, suitor, wanted)
  spec loser = other_of(min(courtship.rival(offers, wanted), offer_for(suitor, wanted)))
  claim wanted == no_bid or other_of(wanted) < offers.size
  claim holds(start, new_aims, after) and have_arrived(new_aims, after)
  claim frees_only(aims, offers, new_aims, after, suitor, loser)

  if wanted != no_bid {
    courtship.an_aim_is_open(start, new_aims, offers, suitor, wanted)
    better_offers_keep_aims_fair(start, new_aims, offers, after)
  }
}

spec fn after_proposing(offers: [Bid], suitor: Sherd, wanted: Bid) -> [Bid] {
  held = offers.get(other_of(wanted)) else return offers
  offers.with_item_at(other_of(wanted), max(held, offer_for(suitor, wanted)))
}

proof fn the_loser_takes_the_turn(
  aims: [Aim],
  offers: [Bid],
  new_aims: [Aim],
  new_offers: [Bid],
  free: [Sherd],
  turn: Int,
  loser: Sherd,
) {
  require 0 <= turn < free.size, are_all_the_free(aims, offers, free)
  require frees_only(aims, offers, new_aims, new_offers, free[turn], loser)

  spec last = free.size - 1
  claim are_all_the_free(
    new_aims,
    new_offers,
    if loser == nobody {
      free.with_item_at(turn, free[last])[..last]
    } else {
      free.with_item_at(turn, loser)
    },
  )
}
