// The suitor algorithm (Manne and Halappanavar, 2014), on all cores.
//
// Each sherd holds the best offer that it has had. A sherd proposes to the best partner whose offer
// it can beat, and the suitor that it displaces goes off to propose again. Offers only get better,
// so a sherd never needs to try a candidate twice. When nobody has a proposal left to make, the
// offers are mutual, and they're the greedy method's pairs.
//
// The joins are let in by tiers (tiers.stet), and the algorithm runs to its end on each. A tier's
// first round has a faster form of its own (opening.stet).
//
// The work goes in rounds of two steps. First every share sends out proposals for its free suitors.
// Then every share considers the proposals to its own sherds, and sends the losers back. In each
// step a thread writes only what belongs to its share, so there are no locks. Between rounds every
// free suitor is in an outbox of rejections, so counting those tells whether any work is left.
import parallel
import ./candidates { Candidates }
import ./dealing { Deal }
import ./opening
import ./ranking { Bid, Join, Sherd, bid, no_bid, nobody, other_of, score_of }
import ./shares { Layout, Outbox }
import ./sherd_set { SherdSet }
import ./tiers

// A round has a fixed cost, and a chain of displacements moves only one link in each. Millions of
// sherds can form one chain, so once there are this few free suitors, one thread follows them all.
const default_solo_limit = 8192

// How many items ahead a loop starts to fetch memory that it will read at random.
const prefetch_distance = 24

data Proposal { to: Sherd, from: Sherd, score: u32 }

inline fn Proposal.new(suitor: Sherd, wanted: Bid) -> Proposal {
  Proposal { to: other_of(wanted), from: suitor, score: score_of(wanted) }
}

inline fn Proposal.offer(self) -> Bid { bid(@score, @from) }

// The side of a share that makes proposals.
type Suitors { candidates: Candidates, proposals: Outbox<Proposal> }

// Returns the offer that each sherd ends up with, unless some join makes no sense.
pub fn final_offers(
  layout: Layout,
  joins: [Join],
  solo_limit: Size = default_solo_limit,
  least_tier: Size = tiers.default_least_tier,
) -> List<Bid> fails tiers.Senseless {
  claim succeeds == ranking.are_sensible(layout.sherd_count, joins)
  claim if succeeds { result.size == layout.sherd_count }

  // A bad list is refused before any memory is set aside for the sherds.
  var planner = tiers.Planner.new(layout.sherd_count, joins, least_tier)
  var dealt = Deal.first(layout, joins, planner.first())

  var offers = parallel.filled_by(layout.sherd_count, _ => no_bid)
  var paired = SherdSet.new(layout.sherd_count)
  loop {
    match_tier(dealt, edit offers, edit paired, solo_limit)
    tier = planner.next(paired) else return offers
    dealt = Deal.later(layout, joins, tier, paired)
  }
}

// Runs the suitor algorithm on the joins that were dealt, and adds those that it pairs to `paired`.
fn match_tier(take dealt: Deal, edit offers: [Bid], edit paired: SherdSet, solo_limit: Size) {
  layout = dealt.layout
  opening.pair_first_choices(dealt, edit offers, edit paired)
  var suitors = suitors_of(layout, open_ends(dealt, paired))
  court(layout, edit suitors, edit offers, solo_limit)
  winners = parallel.filled_by(suitors.size, share => suitors[share].winners(layout, share, offers))
  for share, members in winners { paired.add_share(layout.first_of(share), members) }
}

// Returns each share's joins after the opening round. It takes `dealt`, so that that doesn't take
// up memory together with the rows.
fn open_ends(take dealt: Deal, paired: SherdSet) -> List<List<Join>> {
  parallel.filled_by(dealt.layout.share_count(), share => dealt.still_open(share, paired))
}

fn suitors_of(layout: Layout, take ends: List<List<Join>>) -> List<Suitors> {
  parallel.filled_by(ends.size, share => Suitors.new(layout, share, ends[share]))
}

fn Suitors.new(layout: Layout, share: Int, ends: [Join]) -> Suitors {
  Suitors { candidates: Candidates.new(layout, share, ends), proposals: Outbox.new(layout) }
}

// Returns those of the share's suitors that have ended up with a partner.
fn Suitors.winners(self, layout: Layout, share: Int, offers: [Bid]) -> SherdSet {
  var winners = SherdSet.new(layout.size_of(share))
  for i, sherd in @candidates.sherds {
    if @candidates.sherds.get(i + prefetch_distance) is some(later) { offers.prefetch(later) }
    winners.add_if(layout.index_of(sherd), offers[sherd] != no_bid)
  }

  winners
}

// Has the suitors propose until none of them has a proposal left to make.
fn court(layout: Layout, edit suitors: [Suitors], edit offers: [Bid], solo_limit: Size) {
  if suitors.sum(own => own.candidates.sherds.size) <= solo_limit {
    follow_chains(layout, suitors.flat_map(own => own.candidates.sherds), edit suitors, edit offers)
    return
  }

  suitors.parallel_each((_, edit own) => own.propose_first(layout))

  share_size = layout.share_size()
  var rejections = List.filled(layout.share_count(), Outbox<Sherd>.new(layout))
  loop {
    parallel.each_index(layout.share_count(), share => {
      edit own = offers.chunk_up_to(share, share_size)
      var arrived = List<Proposal>()
      for sender in suitors { arrived.extend(sender.proposals.batch_for(share)) }
      rejections[share].fill(layout, receive(layout, arrived, edit own), sherd => sherd)
    })

    if rejections.sum(outbox => outbox.size()) <= solo_limit { break }
    suitors.parallel_each((share, edit own) => {
      own.propose(layout, shares.gather(rejections, share), offers)
    })
  }

  follow_chains(
    layout,
    rejections.flat_map(outbox => outbox.all().list()),
    edit suitors,
    edit offers,
  )
}

// Posts every suitor's proposal to its best candidate. None of those holds an offer yet.
fn Suitors.propose_first(edit self, layout: Layout) {
  var proposals = List<Proposal>()
  proposals.reserve(@candidates.sherds.size)
  for suitor in copy @candidates.sherds {
    proposals.push(Proposal.new(suitor, @candidates.take_best(suitor)))
  }

  @proposals.fill(layout, proposals, proposal => proposal.to)
}

// Finds each free suitor's best partner whose offer it can beat, and posts those proposals. A
// suitor with no such partner drops out. An offer may have improved by the time that the proposal
// arrives, which only means that the suitor is sent back.
fn Suitors.propose(edit self, layout: Layout, take free: List<Sherd>, offers: [Bid]) {
  // Each pass tries one candidate of every suitor that's left, so their cache misses overlap.
  var hopes = List<Proposal>(), proposals = List<Proposal>()
  while not free.is_empty() {
    hopes.clear()
    for i, suitor in free {
      if free.get(i + 2 * prefetch_distance) is some(later) { @candidates.prefetch_cursor(later) }

      if free.get(i + prefetch_distance) is some(later) { @candidates.prefetch_row(later) }

      wanted = @candidates.take_best(suitor)
      if wanted == no_bid { continue }
      hopes.push(Proposal.new(suitor, wanted))
    }

    free.clear()
    for i, hope in hopes {
      if hopes.get(i + prefetch_distance) is some(later) { offers.prefetch(later.to) }
      if hope.offer() > offers[hope.to] { proposals.push(hope) } else { free.push(hope.from) }
    }
  }

  @proposals.fill(layout, proposals, proposal => proposal.to)
}

// Considers a batch of proposals to one share, and returns whoever is refused or displaced.
fn receive(layout: Layout, batch: [Proposal], edit own_offers: [Bid]) -> List<Sherd> {
  var losers = List.filled(batch.size, nobody), count = 0
  for i, proposal in batch {
    if batch.get(i + prefetch_distance) is some(later) {
      own_offers.prefetch(layout.index_of(later.to))
    }

    loser = consider(edit own_offers[layout.index_of(proposal.to)], proposal.offer())
    losers[count] = loser
    count += Int(loser != nobody)
  }

  losers.truncate(count)
  losers
}

// Has each free suitor propose, then the one that it displaces, and so on until nobody is
// displaced.
fn follow_chains(
  layout: Layout,
  take free: List<Sherd>,
  edit suitors: [Suitors],
  edit offers: [Bid],
) {
  // Each pass moves every chain on by one link, so their cache misses overlap.
  while free.size > 1 {
    var count = 0
    for i in 0..free.size {
      loser = propose_directly(layout, free[i], edit suitors, edit offers)
      free[count] = loser
      count += Int(loser != nobody)
    }

    free.truncate(count)
  }

  var last = free.first() else nobody
  while last != nobody {
    last = propose_directly(layout, last, edit suitors, edit offers)
  }
}

// Has a suitor try its next candidate, and returns who is free as a result, which may be `nobody`.
inline fn propose_directly(
  layout: Layout,
  suitor: Sherd,
  edit suitors: [Suitors],
  edit offers: [Bid],
) -> Sherd {
  edit own = suitors[layout.share_of(suitor)]
  wanted = own.candidates.take_best(suitor)
  if wanted == no_bid { return nobody }
  consider(edit offers[other_of(wanted)], bid(score_of(wanted), suitor))
}

// Keeps the better of two offers, and returns the suitor who made the other, which may be `nobody`.
inline fn consider(edit held: Bid, offer: Bid) -> Sherd {
  claim held == max(old held, offer)
  claim result == other_of(min(old held, offer))

  loser = min(held, offer)
  held = max(held, offer)
  other_of(loser)
}
