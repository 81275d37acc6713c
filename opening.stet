// A tier's first round of proposals, which needs no rows of candidates.
//
// Every sherd proposes to its first choice. When a sherd gets a proposal from its own first choice,
// it has the best offer that it could ever get, and so does its suitor. Neither can be displaced,
// so they're paired for good. Any other suitor is turned down, and proposes again in the next
// round.
import parallel
import ./ranking { Bid, Join, Sherd, bid, no_bid, other_of }
import ./shares { Layout, Outbox }
import ./sherd_set { SherdSet }

// It needs no score, since a sherd that accepts it has chosen the same join.
data Proposal { to: Sherd, from: Sherd }

// Pairs the sherds that are each other's first choice among the `dealt` joins. While that goes on,
// a single sherd's place in `offers` holds its first choice.
pub fn pair_first_choices(
  layout: Layout,
  dealt: [Outbox<Join>],
  edit offers: [Bid],
  edit paired: SherdSet,
) {
  share_size = layout.share_size()
  var suitors = List.filled(layout.share_count(), SherdSet.new(0)), winners = copy suitors
  var sent = List.filled(layout.share_count(), Outbox<Proposal>.new(layout))
  parallel.each_index(layout.share_count(), share => {
    edit choices = offers.chunk_up_to(share, share_size)
    choose(layout, share, dealt, edit choices)
    suitors[share] = with_a_choice(choices)
    suitors[share].remove_all(paired, first: layout.first_of(share))
    winners[share] = SherdSet.new(choices.size)
    sent[share] = propose(layout, share, choices, suitors[share], edit winners[share])
  })

  parallel.each_index(layout.share_count(), share => {
    edit choices = offers.chunk_up_to(share, share_size)
    accept(layout, share, sent, choices, edit winners[share])
    suitors[share].remove_all(winners[share])
    suitors[share].each_member((_, index) => { choices[index] = no_bid })
  })

  for share, members in winners { paired.add_share(layout.first_of(share), members) }
}

// Reading a share's offers in order is much faster than missing the cache for each at random.
inline fn warm_up(choices: [Bid]) {
  for index in 0..choices.size by 8 { choices.prefetch(index) }
}

// Finds the first choice of each sherd that was dealt a join.
fn choose(layout: Layout, share: Int, dealt: [Outbox<Join>], edit choices: [Bid]) {
  warm_up(choices)
  shares.each_item(dealt, share, (_, join) => {
    raise(edit choices[layout.index_of(join.a)], bid(join.score, join.b))
    if layout.same_share(join.a, join.b) {
      raise(edit choices[layout.index_of(join.b)], bid(join.score, join.a))
    }
  })
}

inline fn raise(edit choice: Bid, other: Bid) { choice = max(choice, other) }

simd fn with_a_choice(choices: [Bid]) -> SherdSet {
  SherdSet.of_items(choices, choice => choice != no_bid)
}

// Posts each suitor's proposal. One to the suitor's own share is answered on the spot.
fn propose(
  layout: Layout,
  share: Int,
  choices: [Bid],
  suitors: SherdSet,
  edit winners: SherdSet,
) -> Outbox<Proposal> {
  first = u32(layout.first_of(share))
  var proposals = List<Proposal>()
  proposals.reserve(suitors.size())
  suitors.each_member((_, index) => {
    proposal = Proposal { to: other_of(choices[index]), from: first + index }
    if layout.share_of(proposal.to) == share {
      winners.add_if(index, is_welcome(layout, proposal, choices))
    } else {
      proposals.push(proposal)
    }
  })

  var outbox = Outbox<Proposal>.new(layout)
  outbox.fill(layout, proposals, proposal => proposal.to)
  outbox
}

// Considers the proposals that the other shares have sent to this one.
fn accept(
  layout: Layout,
  share: Int,
  sent: [Outbox<Proposal>],
  choices: [Bid],
  edit winners: SherdSet,
) {
  warm_up(choices)
  shares.each_item(sent, share, (_, proposal) => {
    winners.add_if(layout.index_of(proposal.to), is_welcome(layout, proposal, choices))
  })
}

inline fn is_welcome(layout: Layout, proposal: Proposal, choices: [Bid]) -> Bool {
  other_of(choices[layout.index_of(proposal.to)]) == proposal.from
}
