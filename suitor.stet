// The suitor algorithm (Manne and Halappanavar, 2014), on all cores.
//
// Each sherd holds the best offer that it has had. A sherd proposes to the best partner whose offer
// it can beat, and the suitor that it displaces goes off to propose again. Offers only get better,
// so a sherd never needs to try a candidate twice. When nobody has a proposal left to make, the
// offers are mutual, and they're the greedy method's pairs.
//
// The work goes in rounds of two steps. First every share sends out proposals for its free suitors.
// Then every share considers the proposals to its own sherds, and sends the losers back. In each
// step a thread writes only what belongs to its share, so there are no locks. Between rounds every
// free suitor is in an outbox of rejections, so counting those tells whether any work is left.
import parallel
import ./candidates { Candidates }
import ./ranking { Bid, Join, Sherd, bid, no_bid, nobody, other_of, score_of }
import ./shares { Layout, Outbox }

// A round has a fixed cost, and a chain of displacements moves only one link in each. Millions of
// sherds can form one chain, so once there are this few free suitors, one thread follows them all.
const default_solo_limit = 2048

// How many items ahead a loop starts to fetch memory that it will read at random.
const prefetch_distance = 16

data Proposal { to: Sherd, from: Sherd, score: u32 }

inline fn Proposal.offer(self) -> Bid { bid(@score, @from) }

// The side of a share that makes proposals.
type Suitors { candidates: Candidates, proposals: Outbox<Proposal> }

// Returns the offer that each sherd ends up with.
pub fn final_offers(
  layout: Layout,
  joins: [Join],
  solo_limit: Size = default_solo_limit,
) -> List<Bid> {
  var suitors = List<Suitors>(), rejections = List<Outbox<Sherd>>()
  for rows in take candidates.by_share(layout, joins) {
    suitors.push(Suitors { candidates: rows, proposals: Outbox.new(layout) })
    rejections.push(Outbox.new(layout))
  }

  // Everybody starts out free, as if just rejected.
  rejections.parallel_each((share, edit outbox) => {
    outbox.fill(layout, layout.size_of(share), i => u32(layout.first_of(share) + i), sherd => sherd)
  })

  share_size = layout.share_size()
  var offers = List.filled(layout.sherd_count, no_bid)
  while rejections.sum(outbox => outbox.size()) > solo_limit {
    suitors.parallel_each((share, edit own) => {
      var free = List<Sherd>()
      for outbox in rejections { free.extend(outbox.batch_for(share)) }
      own.propose(layout, free, offers)
    })

    parallel.each_index(layout.share_count(), share => {
      edit own = offers.chunk_up_to(share, share_size)
      var losers = List<Sherd>()
      for sender in suitors {
        receive(layout, sender.proposals.batch_for(share), edit own, edit losers)
      }

      rejections[share].fill(layout, losers.size, i => losers[i], sherd => sherd)
    })
  }

  for outbox in rejections {
    for suitor in outbox.all() { follow_chain(layout, suitor, edit suitors, edit offers) }
  }

  offers
}

// Finds each free suitor's best partner whose offer it can beat, and posts those proposals. A
// suitor with no such partner drops out. An offer may have improved by the time that the proposal
// arrives, which only means that the suitor is sent back.
fn Suitors.propose(edit self, layout: Layout, take free: List<Sherd>, offers: [Bid]) {
  // Each pass tries one candidate of every suitor that's left, so their cache misses overlap.
  var hopes = List<Proposal>(), proposals = List<Proposal>()
  while not free.is_empty() {
    hopes.clear()
    for i, suitor in free {
      if free.get(i + 2 * prefetch_distance) is some(later) {
        @candidates.prefetch_position(layout.index_of(later))
      }

      if free.get(i + prefetch_distance) is some(later) {
        @candidates.prefetch_best(layout.index_of(later))
      }

      wanted = @candidates.take_best(layout.index_of(suitor)) else continue
      hopes.push(Proposal { to: other_of(wanted), from: suitor, score: score_of(wanted) })
    }

    free.clear()
    for i, hope in hopes {
      if hopes.get(i + prefetch_distance) is some(later) { offers.prefetch(later.to) }
      if hope.offer() > offers[hope.to] { proposals.push(hope) } else { free.push(hope.from) }
    }
  }

  @proposals.fill(layout, proposals.size, i => proposals[i], proposal => proposal.to)
}

// Considers a batch of proposals to one share, and adds whoever is refused or displaced to
// `losers`.
fn receive(layout: Layout, batch: [Proposal], edit own_offers: [Bid], edit losers: List<Sherd>) {
  for proposal in batch {
    loser = consider(edit own_offers[layout.index_of(proposal.to)], proposal.offer())
    if loser != nobody { losers.push(loser) }
  }
}

// Has a sherd propose, then the one that it displaces, and so on until nobody is displaced.
fn follow_chain(layout: Layout, first: Sherd, edit suitors: [Suitors], edit offers: [Bid]) {
  var suitor = first
  while suitor != nobody {
    edit own = suitors[layout.share_of(suitor)]
    wanted = own.candidates.take_best(layout.index_of(suitor)) else return
    suitor = consider(edit offers[other_of(wanted)], bid(score_of(wanted), suitor))
  }
}

// Keeps the better of two offers, and returns the suitor who made the other, which may be `nobody`.
inline fn consider(edit held: Bid, offer: Bid) -> Sherd {
  claim held == max(old held, offer)
  claim result == other_of(min(old held, offer))

  loser = min(held, offer)
  held = max(held, offer)
  other_of(loser)
}
