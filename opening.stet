// A tier's first round of proposals, which needs no rows of candidates.
//
// Every sherd proposes to its first choice. When a sherd gets a proposal from its own first choice,
// it has the best offer that it could ever get, and so does its suitor. Neither can be displaced,
// so they're paired for good. Any other suitor is turned down, and proposes again in the next
// round.

must only panic explicitly

import parallel
import ./dealing { Deal }
import ./mailing { Outbox, inbox }
import ./offer_terms { are_open, mirrors, only_adds_pairs }
import ./ranking { Bid, Join, Sherd, bid, join_of, lists, no_bid, other_of, score_of }
import ./shares { Layout }
import ./sherd_set { SherdSet }

// It needs no score, since a sherd that accepts it has chosen the same join.
data Proposal { to: Sherd, from: Sherd }

// Pairs the sherds that are each other's first choice among the `dealt` joins. While that goes on,
// a single sherd's place in `offers` holds its first choice.
pub fn pair_first_choices(dealt: Deal, edit offers: [Bid], edit paired: SherdSet) {
  proved require offers.size == dealt.layout.sherd_count
  proved require mirrors(paired, offers), are_open(dealt.joins, offers)
  claim mirrors(paired, offers) and only_adds_pairs(old offers, offers, dealt.joins)

  // Whoever is paired has no better join.
  claim every join: Join {
    if lists(dealt.joins, join) and offers[join.a] != no_bid {
      offers[join.a] >= bid(join.score, join.b)
    }
  }

  spec before = offers
  winners = find_winners(dealt, edit offers, paired)
  proof winners_are_paired(dealt.joins, before, offers)
  shares.add_all(dealt.layout, winners, edit paired)
}

// A sherd's best bid among these joins.
spec fn best_bid(joins: [Join], sherd: Int) -> Bid {
  join = joins.last() else return no_bid
  earlier = best_bid(joins[..joins.size - 1], sherd)
  if join.a == sherd { return max(earlier, bid(join.score, join.b)) }
  if join.b == sherd { max(earlier, bid(join.score, join.a)) } else { earlier }
}

// Whether a sherd is its first choice's first choice.
spec fn wins(joins: [Join], sherd: Int) -> Bool {
  best_bid(joins, sherd) != no_bid
    and other_of(best_bid(joins, other_of(best_bid(joins, sherd)))) == sherd
}

spec fn is_outcome(joins: [Join], before: [Bid], after: [Bid]) -> Bool {
  after.size == before.size and every sherd in 0..after.size {
    after[sherd] == if wins(joins, sherd) { best_bid(joins, sherd) } else { before[sherd] }
  }
}

// Gives each winner its first choice, and returns the winners of each share.
fn find_winners(dealt: Deal, edit offers: [Bid], paired: SherdSet) -> List<SherdSet> {
  proved require offers.size == dealt.layout.sherd_count
  proved require mirrors(paired, offers), are_open(dealt.joins, offers)
  claim is_outcome(dealt.joins, old offers, offers)
  claim result.size == dealt.layout.share_count()
  claim every share in 0..result.size { are_the_winners(dealt, share, result[share]) }

  layout = dealt.layout
  spec before = offers
  prove every share in 0..layout.share_count() {
    is_untouched(dealt, share, paired, layout.part(before, share))
  } by {
    a_share_starts_untouched(dealt, share, paired, before)
  }

  var suitors = List.filled(layout.share_count(), SherdSet.new(0)), winners = copy suitors
  var sent = List.filled(layout.share_count(), Outbox<Proposal>.new(layout))
  all_propose(dealt, paired, edit offers, edit suitors, edit winners, edit sent)
  all_accept(dealt, suitors, sent, edit offers, edit winners)
  prove every sherd in 0..offers.size {
    offers[sherd]
      == if wins(dealt.joins, sherd) { best_bid(dealt.joins, sherd) } else { before[sherd] }
  } by {
    shares.a_sherd_is_in_its_part(layout, before, u32(sherd))
  }

  winners
}

fn all_propose(
  dealt: Deal,
  paired: SherdSet,
  edit offers: [Bid],
  edit suitors: [SherdSet],
  edit winners: [SherdSet],
  edit sent: [Outbox<Proposal>],
) {
  spec layout = dealt.layout
  proved require offers.size == layout.sherd_count
  proved require suitors.size == layout.share_count(),
    winners.size == suitors.size,
    sent.size == suitors.size
  proved require every share in 0..sent.size {
    is_untouched(dealt, share, paired, layout.part(offers, share))
  }

  claim every share in 0..sent.size {
    has_chosen(dealt, share, layout.part(old offers, share), layout.part(offers, share))
      and are_the_suitors(dealt, share, suitors[share])
      and are_the_local_winners(dealt, share, winners[share])
      and are_the_proposals(dealt, share, sent[share])
  }

  share_size = dealt.layout.share_size()
  proof shares.each_share_has_a_sherd(layout)
  parallel.each_index(sent.size, share => {
    invariant every sherd in share * share_size..offers.size {
      offers[sherd] == (old offers)[sherd]
    }

    edit choices = offers.chunk_up_to(share, share_size)
    prove choices == layout.part(old offers, share)
    suitors[share] = find_suitors(dealt, share, paired, edit choices)
    sent[share] = propose(dealt, share, choices, suitors[share], edit winners[share])
  })
}

fn all_accept(
  dealt: Deal,
  suitors: [SherdSet],
  sent: [Outbox<Proposal>],
  edit offers: [Bid],
  edit winners: [SherdSet],
) {
  spec layout = dealt.layout
  proved require offers.size == layout.sherd_count
  proved require suitors.size == layout.share_count(),
    winners.size == suitors.size,
    sent.size == suitors.size
  proved require every share in 0..sent.size {
    are_the_choices(dealt, share, layout.part(offers, share))
      and are_the_suitors(dealt, share, suitors[share])
      and are_the_local_winners(dealt, share, winners[share])
      and are_the_proposals(dealt, share, sent[share])
  }

  claim every share in 0..sent.size {
    are_the_winners(dealt, share, winners[share])
      and has_turned_down(
        suitors[share],
        winners[share],
        layout.part(old offers, share),
        layout.part(offers, share),
      )
  }

  share_size = dealt.layout.share_size()
  proof shares.each_share_has_a_sherd(layout)
  parallel.each_index(sent.size, share => {
    edit choices = offers.chunk_up_to(share, share_size)
    accept(dealt, share, sent, choices, edit winners[share])
    turn_down(suitors[share], winners[share], edit choices)
  })
}

// Whether just a share's paired sherds hold offers, and none of those was dealt a join.
spec fn is_untouched(dealt: Deal, share: Int, paired: SherdSet, offers: [Bid]) -> Bool {
  0 <= share < dealt.layout.share_count()
    and offers.size == dealt.layout.size_of(share)
    and paired.room == dealt.layout.sherd_count
    and every index in 0..offers.size {
      sherd = dealt.layout.first_of(share) + index
      paired.contains(sherd) == (offers[index] != no_bid)
        and (offers[index] == no_bid or best_bid(dealt.joins, sherd) == no_bid)
    }
}

spec fn has_chosen(dealt: Deal, share: Int, before: [Bid], after: [Bid]) -> Bool {
  are_the_choices(dealt, share, after)
    and before.size == after.size
    and every index in 0..after.size {
      after[index]
        == max(before[index], best_bid(dealt.joins, dealt.layout.first_of(share) + index))
    }
}

spec fn has_turned_down(suitors: SherdSet, winners: SherdSet, before: [Bid], after: [Bid]) -> Bool {
  before.size == after.size and every i in 0..after.size {
    after[i] == if suitors.contains(i) and not winners.contains(i) { no_bid } else { before[i] }
  }
}

// Whether the share's sherds that were dealt a join hold their first choices.
spec fn are_the_choices(dealt: Deal, share: Int, choices: [Bid]) -> Bool {
  0 <= share < dealt.layout.share_count()
    and choices.size == dealt.layout.size_of(share)
    and every index in 0..choices.size {
      best = best_bid(dealt.joins, dealt.layout.first_of(share) + index)
      best == no_bid or choices[index] == best
    }
}

spec fn are_the_suitors(dealt: Deal, share: Int, set: SherdSet) -> Bool {
  dealt.layout.picks(share, set, sherd => best_bid(dealt.joins, sherd) != no_bid)
}

spec fn are_the_winners(dealt: Deal, share: Int, set: SherdSet) -> Bool {
  dealt.layout.picks(share, set, sherd => wins(dealt.joins, sherd))
}

// The winners whose partners are in the same share.
spec fn are_the_local_winners(dealt: Deal, share: Int, set: SherdSet) -> Bool {
  dealt.layout.picks(share, set, sherd => wins_within(dealt, share, sherd))
}

spec fn wins_within(dealt: Deal, share: Int, sherd: Int) -> Bool {
  wins(dealt.joins, sherd)
    and dealt.layout.share_of(other_of(best_bid(dealt.joins, sherd))) == share
}

// Whether this is a proposal that one of the share's sherds has to send to another share.
spec fn is_sent_by(dealt: Deal, share: Int, proposal: Proposal) -> Bool {
  dealt.layout.owns(share, proposal.from)
    and best_bid(dealt.joins, proposal.from) != no_bid
    and proposal.to == other_of(best_bid(dealt.joins, proposal.from))
    and dealt.layout.share_of(proposal.to) != share
}

spec fn are_the_proposals(dealt: Deal, share: Int, outbox: Outbox<Proposal>) -> Bool {
  outbox.share_count() == dealt.layout.share_count() and every to in 0..outbox.share_count() {
    every proposal: Proposal {
      outbox.sent_to(to).has(proposal)
        == (is_sent_by(dealt, share, proposal) and dealt.layout.share_of(proposal.to) == to)
    }
  }
}

// Reading a share's offers in order is much faster than missing the cache for each at random.
inline fn warm_up(choices: [Bid]) {
  for index in 0..choices.size by 8 { choices.prefetch(index) }
}

// Gives each sherd that was dealt a join its first choice, and returns those sherds.
fn find_suitors(dealt: Deal, share: Int, paired: SherdSet, edit choices: [Bid]) -> SherdSet {
  proved require is_untouched(dealt, share, paired, choices)
  claim has_chosen(dealt, share, old choices, choices) and are_the_suitors(dealt, share, result)

  find_first_choices(dealt, share, edit choices)
  var suitors = with_a_choice(choices)
  suitors.remove_all(paired, first: dealt.layout.first_of(share))
  suitors
}

// Finds the first choice of each sherd that was dealt a join.
fn find_first_choices(dealt: Deal, share: Int, edit choices: [Bid]) {
  proved require 0 <= share < dealt.layout.share_count(),
    choices.size == dealt.layout.size_of(share)
  spec first = dealt.layout.first_of(share)
  claim every index in 0..choices.size {
    choices[index] == max((old choices)[index], best_bid(dealt.joins, first + index))
  }

  layout = dealt.layout
  spec mail = inbox(dealt.outboxes, share)
  warm_up(choices)
  for sender in 0..dealt.outboxes.size {
    // Each choice is the best in the mail that has been read so far.
    invariant are_raised(old choices, choices, first, inbox(dealt.outboxes[..sender], share))

    spec earlier = inbox(dealt.outboxes[..sender], share)
    (batch, next_batch) = mailing.batch_and_next(dealt.outboxes, share, sender)
    for i, join in batch {
      invariant are_raised(old choices, choices, first, earlier + batch[..i])

      next_batch.prefetch(i)
      prove mail.has(join)
        and layout.owns(share, join.a)
        and ranking.is_sensible(layout.sherd_count, join)
      raise(edit choices[layout.index_of(join.a)], bid(join.score, join.b))
      if layout.same_share(join.a, join.b) {
        raise(edit choices[layout.index_of(join.b)], bid(join.score, join.a))
      }
    }
  }

  prove every index in 0..choices.size {
    best_bid(mail, first + index) == best_bid(dealt.joins, first + index)
  } by {
    a_share_gets_its_best_bids(dealt, share, u32(first + index))
  }
}

// Whether each choice, from the `first` sherd's on, has been raised to its best bid among the
// joins.
spec fn are_raised(before: [Bid], after: [Bid], first: Int, joins: [Join]) -> Bool {
  before.size == after.size and every index in 0..after.size {
    after[index] == max(before[index], best_bid(joins, first + index))
  }
}

inline fn raise(edit choice: Bid, other: Bid) { choice = max(choice, other) }

simd fn with_a_choice(choices: [Bid]) -> SherdSet {
  proved require choices.size <= ranking.nobody
  claim result.room == choices.size
  claim every index in 0..choices.size { result.contains(index) == (choices[index] != no_bid) }

  SherdSet.of_items(choices, choice => choice != no_bid)
}

// Posts each suitor's proposal. One to the suitor's own share is answered on the spot.
fn propose(
  dealt: Deal,
  share: Int,
  choices: [Bid],
  suitors: SherdSet,
  edit winners: SherdSet,
) -> Outbox<Proposal> {
  proved require are_the_choices(dealt, share, choices), are_the_suitors(dealt, share, suitors)
  claim are_the_local_winners(dealt, share, winners) and are_the_proposals(dealt, share, result)

  layout = dealt.layout
  first = u32(layout.first_of(share))
  winners = SherdSet.new(choices.size)
  var proposals = List<Proposal>()
  proposals.reserve(suitors.size())
  proof shares.a_share_is_a_run(layout, share)
  indexes = suitors.members()
  for done, index in indexes {
    invariant winners.room == choices.size
    invariant every i in 0..choices.size {
      winners.contains(i) == (wins_within(dealt, share, first + i) and indexes[..done].has(u32(i)))
    }

    invariant every sent: Proposal {
      proposals.has(sent)
        == (is_sent_by(dealt, share, sent) and indexes[..done].has(u32(sent.from - first)))
    }

    invariant every sent in proposals { sent.to < layout.sherd_count }

    proof a_first_choice_has_a_choice(dealt, first + index)
    proposal = Proposal { to: other_of(choices[index]), from: first + index }
    if layout.share_of(proposal.to) == share {
      winners.add_if(index, is_welcome(layout, proposal, choices))
    } else {
      proposals.push(proposal)
    }
  }

  var outbox = Outbox<Proposal>.new(layout)
  outbox.fill(layout, proposals, proposal => proposal.to)
  outbox
}

// Considers the proposals that the other shares have sent to this one.
fn accept(
  dealt: Deal,
  share: Int,
  sent: [Outbox<Proposal>],
  choices: [Bid],
  edit winners: SherdSet,
) {
  proved require are_the_choices(dealt, share, choices),
    are_the_local_winners(dealt, share, winners)
  proved require sent.size == dealt.layout.share_count()
  proved require every sender in 0..sent.size { are_the_proposals(dealt, sender, sent[sender]) }
  claim are_the_winners(dealt, share, winners)

  layout = dealt.layout
  spec first = layout.first_of(share)
  spec mail = inbox(sent, share)
  proof shares.a_share_is_a_run(layout, share)
  prove every proposal: Proposal {
    mail.has(proposal)
      == (is_sent_by(dealt, layout.share_of(proposal.from), proposal)
        and layout.share_of(proposal.to) == share)
  }

  warm_up(choices)
  for sender in 0..sent.size {
    invariant are_the_winners_so_far(dealt, share, winners, inbox(sent[..sender], share))

    spec earlier = inbox(sent[..sender], share)
    (batch, next_batch) = mailing.batch_and_next(sent, share, sender)
    for i, proposal in batch {
      invariant are_the_winners_so_far(dealt, share, winners, earlier + batch[..i])

      next_batch.prefetch(i)
      prove mail.has(proposal)
      proof a_first_choice_has_a_choice(dealt, proposal.from)
      winners.add_if(layout.index_of(proposal.to), is_welcome(layout, proposal, choices))
    }
  }

  prove every index in 0..choices.size {
    winners.contains(index) == wins(dealt.joins, first + index)
  } by {
    a_first_choice_has_a_choice(dealt, first + index)
  }
}

spec fn are_the_winners_so_far(dealt: Deal, share: Int, set: SherdSet, mail: [Proposal]) -> Bool {
  dealt.layout.picks(
    share,
    set,
    sherd => wins_within(dealt, share, sherd) or mail.has(hoped_for(dealt.joins, u32.wrap(sherd))),
  )
}

// The proposal that a sherd would welcome.
spec fn hoped_for(joins: [Join], sherd: Sherd) -> Proposal {
  Proposal { to: sherd, from: other_of(best_bid(joins, sherd)) }
}

inline fn is_welcome(layout: Layout, proposal: Proposal, choices: [Bid]) -> Bool {
  other_of(choices[layout.index_of(proposal.to)]) == proposal.from
}

// Leaves the suitors that didn't win with no offer.
fn turn_down(take suitors: SherdSet, winners: SherdSet, edit choices: [Bid]) {
  proved require suitors.room == choices.size, winners.room == choices.size
  claim has_turned_down(old suitors, winners, old choices, choices)

  suitors.remove_all(winners)
  losers = suitors.members()
  for done, index in losers {
    invariant every i in 0..choices.size {
      choices[i] == if losers[..done].has(u32(i)) { no_bid } else { (old choices)[i] }
    }

    choices[index] = no_bid
  }
}

proof fn the_best_bid_is_best(joins: [Join], sherd: Sherd) {
  spec best = best_bid(joins, sherd)
  claim best == no_bid or lists(joins, join_of(sherd, best))
  claim every join: Join {
    if join.a == sherd and lists(joins, join) { bid(join.score, join.b) <= best }
  }

  if joins.size > 0 { the_best_bid_is_best(joins[..joins.size - 1], sherd) }
}

proof fn a_share_gets_its_best_bids(dealt: Deal, share: Int, sherd: Sherd) {
  require dealt.layout.owns(share, sherd)
  claim best_bid(inbox(dealt.outboxes, share), sherd) == best_bid(dealt.joins, sherd)

  the_best_bid_is_best(dealt.joins, sherd)
  the_best_bid_is_best(inbox(dealt.outboxes, share), sherd)
}

proof fn a_first_choice_has_a_choice(dealt: Deal, sherd: Int) {
  require 0 <= sherd < dealt.layout.sherd_count

  spec best = best_bid(dealt.joins, sherd)
  claim best == no_bid
    or (other_of(best) < dealt.layout.sherd_count
      and best_bid(dealt.joins, other_of(best)) != no_bid)

  the_best_bid_is_best(dealt.joins, u32(sherd))
  the_best_bid_is_best(dealt.joins, other_of(best))
}

proof fn a_winner_is_paired(joins: [Join], sherd: Sherd) {
  require wins(joins, sherd), sherd != ranking.nobody

  spec best = best_bid(joins, sherd)
  claim lists(joins, join_of(sherd, best))
    and best_bid(joins, other_of(best)) == bid(score_of(best), sherd)
  claim wins(joins, other_of(best))

  other = other_of(best)
  the_best_bid_is_best(joins, sherd)
  the_best_bid_is_best(joins, other)
  prove lists(joins, ranking.turned_around(join_of(sherd, best)))
}

proof fn winners_are_paired(joins: [Join], before: [Bid], after: [Bid]) {
  require before.size <= ranking.nobody, are_open(joins, before), is_outcome(joins, before, after)
  claim only_adds_pairs(before, after, joins)
  claim every join: Join {
    if lists(joins, join) and after[join.a] != no_bid { after[join.a] >= bid(join.score, join.b) }
  } by {
    the_best_bid_is_best(joins, join.a)
  }

  prove every sherd: Sherd {
    if sherd < after.size and wins(joins, sherd) {
      before[sherd] == no_bid and offer_terms.is_paired_by(joins, after, sherd)
    }
  } by {
    a_winner_is_paired(joins, sherd)
  }
}

proof fn a_share_starts_untouched(dealt: Deal, share: Int, paired: SherdSet, offers: [Bid]) {
  require 0 <= share < dealt.layout.share_count(), offers.size == dealt.layout.sherd_count
  require mirrors(paired, offers), are_open(dealt.joins, offers)
  claim is_untouched(dealt, share, paired, dealt.layout.part(offers, share))

  prove every sherd in 0..offers.size {
    offers[sherd] == no_bid or best_bid(dealt.joins, sherd) == no_bid
  } by {
    the_best_bid_is_best(dealt.joins, u32(sherd))
  }
}
