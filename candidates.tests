import ./dealing { Deal }
import ./ranking { Join }
import ./tiers

fn Candidates.take_all(edit self, sherd: Sherd) -> List<Bid> {
  var row = List<Bid>()
  loop {
    best = @take_best(sherd)
    if best == no_bid { return row }
    row.push(best)
  }
}

test "a join is a candidate of both its sherds, and the best comes first" {
  joins = [
    Join { a: 0, b: 3, score: 5 },
    Join { a: 2, b: 0, score: 5 },
    Join { a: 3, b: 2, score: 9 },
  ]

  layout = Layout { sherd_count: 4, share_bits: 1 }
  dealt = Deal.first(layout, joins, tiers.all_from(0))
  var by_share = List.filled_by(
    2,
    share => Candidates.new(layout, share, dealt.still_open(share, SherdSet.new(4))),
  )
  expect by_share[0].take_all(0) == [bid(5, 2), bid(5, 3)]
  expect by_share[0].sherds == [0]
  expect by_share[1].take_all(2) == [bid(9, 3), bid(5, 0)]
  expect by_share[1].take_all(3) == [bid(9, 2), bid(5, 0)]
  expect by_share[0].take_best(0) == no_bid
}
