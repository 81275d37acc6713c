// Deals a tier's joins out to the shares of both their sherds, so that no thread has to write to
// another's rows.

must only panic explicitly

import parallel
import ./mailing { Outbox, inbox }
import ./pairing_refusals { Senseless }
import ./ranking { Arc, Join, are_sensible, is_sensible, lists, turned_around }
import ./shares { Layout }
import ./sherd_set { SherdSet }
import ./sieve
import ./tiers { Tier }

// A dealer takes at least this many joins, unless there are more shares than that makes dealers.
const least_hand = 1 << 16
const most_dealers = 256

// In each copy of a join, `a` is the sherd that it was sent to. A join within one share is sent
// only once.
pub type Deal {
  pub readonly layout: Layout,
  pub readonly outboxes: List<Outbox<Join>>,
  pub readonly joins: ProofOnly<List<Join>>,
}
  claim are_sensible(@layout.sherd_count, @joins)
  claim every outbox in @outboxes { outbox.share_count() == @layout.share_count() }
  claim every share in 0..@layout.share_count() {
    is_mail_for(@layout, share, inbox(@outboxes, share), @joins)
  }

pub spec fn is_mail_for(layout: Layout, share: Int, mail: [Join], joins: [Join]) -> Bool {
  every join: Join {
    is_a_second_copy = layout.share_of(join.b) != share and joins.has(turned_around(join))
    mail.has(join) == (layout.share_of(join.a) == share and (joins.has(join) or is_a_second_copy))
  }
}

// Deals the first tier, and checks the joins of all of them.
pub fn Deal.first(layout: Layout, joins: [Join], tier: Tier) -> Deal fails Senseless {
  claim succeeds == are_sensible(layout.sherd_count, joins)
  claim if succeeds {
    result.layout == layout and result.joins == tier.members(joins)
  }

  hands = Hands.new(layout, joins.size)
  outboxes = parallel.filled_by(hands.count, dealer => {
    post(layout, sieve.checked_joins(tier, hands.of(joins, dealer), u32(layout.sherd_count)))
  })

  proof hands_add_up(layout, outboxes, hands, joins, join => tier.has(join))
  Deal { layout, outboxes, joins: proof_only(tier.members(joins)) }
}

// Deals the joins of a later tier that are still open.
pub fn Deal.later(layout: Layout, joins: [Join], tier: Tier, paired: SherdSet) -> Deal {
  proved require are_sensible(layout.sherd_count, joins), paired.room == layout.sherd_count
  claim result.layout == layout and result.joins == tier.open_members(joins, paired)

  hands = Hands.new(layout, joins.size)
  outboxes = parallel.filled_by(hands.count, dealer => {
    post(layout, sieve.open_joins(tier, hands.of(joins, dealer), paired))
  })

  proof hands_add_up(layout, outboxes, hands, joins, join => tier.lets_in(join, paired))
  Deal { layout, outboxes, joins: proof_only(tier.open_members(joins, paired)) }
}

// How a list of joins is divided among the dealers.
data Hands { count: Size, size: Size } where count * size <= 1 << 57

fn Hands.new(layout: Layout, join_count: Size) -> Hands {
  claim result.count * result.size >= join_count

  count = max(layout.share_count(), (join_count / least_hand).clamp(1, most_dealers))
  Hands { count, size: join_count.ceil_div(count) }
}

fn Hands.start(self, joins: [Join], dealer: Int) -> Size {
  require 0 <= dealer <= @count

  min(dealer * @size, joins.size)
}

fn Hands.of(self, joins: [Join], dealer: Int) -> [Join] {
  require 0 <= dealer < @count

  joins[@start(joins, dealer)..@start(joins, dealer + 1)]
}

spec fn is_posted(layout: Layout, outbox: Outbox<Join>, joins: [Join]) -> Bool {
  outbox.share_count() == layout.share_count() and every share in 0..layout.share_count() {
    is_mail_for(layout, share, outbox.sent_to(share), joins)
  }
}

inline fn post(layout: Layout, joins: [Join]) -> Outbox<Join> {
  proved require are_sensible(layout.sherd_count, joins)
  claim is_posted(layout, result, joins)

  var outbox = Outbox<Join>.new(layout)
  outbox.fill_with_copies(
    layout,
    joins,
    join => join.a,
    join => if layout.same_share(join.a, join.b) { none } else { turned_around(join) },
  )

  outbox
}

// Whether a join was dealt, either way round, and both its sherds are still single.
pub spec fn Deal.is_open(self, join: Join, paired: SherdSet) -> Bool {
  lists(@joins, join) and not paired.contains(join.a) and not paired.contains(join.b)
}

// Returns the arcs that start in a share, for the joins that were dealt and are still open.
pub fn Deal.still_open(self, share: Int, paired: SherdSet) -> List<Arc> {
  proved require 0 <= share < @layout.share_count(), paired.room == @layout.sherd_count
  claim every arc: Arc {
    result.has(arc) == (@layout.share_of(arc.a) == share and @is_open(arc, paired))
  }

  var joins = half_open(@outboxes, share, paired)
  count = sieve.keep_open(edit joins, paired)
  prove every join: Join {
    joins[..count].has(join)
      == (inbox(@outboxes, share).has(join)
        and not paired.contains(join.a)
        and not paired.contains(join.b))
  }

  with_both_arcs(@layout, joins[..count])
}

inline fn half_open(outboxes: [Outbox<Join>], share: Int, paired: SherdSet) -> List<Join> {
  proved require mailing.all_reach(outboxes, share),
    are_sensible(paired.room, inbox(outboxes, share))
  claim result == sieve.those_half_open(inbox(outboxes, share), paired)

  var kept = mailing.room_for(outboxes, share)
  for sender in 0..outboxes.size {
    invariant kept == sieve.those_half_open(inbox(outboxes[..sender], share), paired)

    // No branch could guess this test, so each join is stored, and only counted if it passes.
    (batch, next_batch) = mailing.batch_and_next(outboxes, share, sender)
    spec earlier = kept
    var count: Int = kept.size
    kept.grow_by(batch.size, Join { a: 0, b: 0, score: 0 })
    for i, join in batch {
      invariant kept[..count] == earlier + sieve.those_half_open(batch[..i], paired)

      next_batch.prefetch(i)
      kept[count] = join
      count += Int(not paired.has(join.a))
    }

    kept.truncate(count)
  }

  kept
}

// A join within one share was sent only once, so this adds its other arc.
inline fn with_both_arcs(layout: Layout, joins: [Join]) -> List<Arc> {
  claim every join: Join {
    result.has(join)
      == (joins.has(join) or (layout.same_share(join.a, join.b) and joins.has(turned_around(join))))
  }

  var arcs = List<Arc>()
  arcs.reserve_exact(joins.size + joins.count(join => layout.same_share(join.a, join.b)))
  arcs.extend(joins)
  for done, next in joins {
    invariant every join: Join {
      arcs.has(join)
        == (joins.has(join)
          or (layout.same_share(join.a, join.b) and joins[..done].has(turned_around(join))))
    }

    if layout.same_share(next.a, next.b) { arcs.push(turned_around(next)) }
  }

  arcs
}

proof fn hands_add_up(
  layout: Layout,
  outboxes: [Outbox<Join>],
  hands: Hands,
  joins: [Join],
  is_picked: fn(Join) -> Bool,
) {
  require outboxes.size <= hands.count
  require every dealer, outbox in outboxes {
    is_posted(layout, outbox, hands.of(joins, dealer).filter(is_picked))
  }

  claim every share in 0..layout.share_count() {
    is_mail_for(
      layout,
      share,
      inbox(outboxes, share),
      joins[..hands.start(joins, outboxes.size)].filter(is_picked),
    )
  }

  if outboxes.size > 0 {
    last = outboxes.size - 1
    hands_add_up(layout, outboxes[..last], hands, joins, is_picked)
    prove joins[..hands.start(joins, last + 1)].filter(is_picked)
      == joins[..hands.start(joins, last)].filter(is_picked)
        + hands.of(joins, last).filter(is_picked)
    prove every share in 0..layout.share_count() {
      inbox(outboxes, share) == inbox(outboxes[..last], share) + outboxes[last].sent_to(share)
    }
  }
}
