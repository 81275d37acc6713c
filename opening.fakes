import random

// Plays the opening round with the shares acting in any order. A batch arrives at any time after
// both its shares have chosen, and a share turns its suitors down once it has had all of its mail.
pub fn open_in_any_order(
  edit rng: random.Rng,
  dealt: Deal,
  edit offers: [Bid],
  edit paired: SherdSet,
) {
  layout = dealt.layout
  count = layout.share_count()
  var suitors = List<SherdSet?>.filled(count, none), winners = List.filled(count, SherdSet.new(0))
  var sent = List.filled(count, Outbox<Proposal>.new(layout)), awaited = List.filled(count, count)
  var deliveries = List.filled_by(count * count, i => (i / count, i % count))
  rng.shuffle(edit deliveries)
  for (from, to) in deliveries {
    for share in [from, to] {
      if suitors[share] is not none { continue }
      edit choices = offers.chunk_up_to(share, layout.share_size())
      found = find_suitors(dealt, share, paired, edit choices)
      sent[share] = propose(dealt, share, choices, found, edit winners[share])
      suitors[share] = found
    }

    edit choices = offers.chunk_up_to(to, layout.share_size())
    accept(dealt, to, sent[from..from + 1], choices, edit winners[to])
    awaited[to] -= 1
    if awaited[to] == 0 and suitors[to] is some(own) { turn_down(own, winners[to], edit choices) }
  }

  shares.add_all(layout, winners, edit paired)
}
