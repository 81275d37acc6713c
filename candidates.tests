import random
import ./dealing { Deal }
import ./tiers

fn Candidates.take_all(edit self, index: u32) -> List<Bid> {
  var row = List<Bid>()
  while @take_best(index) is some(best) { row.push(best) }
  row
}

test "a join is a candidate of both its sherds, and the best comes first" {
  joins = [
    Join { a: 0, b: 3, score: 5 },
    Join { a: 2, b: 0, score: 5 },
    Join { a: 3, b: 2, score: 9 },
  ]

  layout = Layout { sherd_count: 4, share_bits: 1 }
  dealt = Deal.first(layout, joins, tiers.all_joins)
  var by_share = List.filled_by(
    2,
    share => Candidates.new(layout, share, dealt.still_open(share, SherdSet.new(4))),
  )
  expect by_share[0].take_all(0) == [bid(5, 2), bid(5, 3)]
  expect by_share[0].sherds == [0]
  expect by_share[1].take_all(0) == [bid(9, 3), bid(5, 0)]
  expect by_share[1].take_all(1) == [bid(9, 2), bid(5, 0)]
  expect by_share[0].take_best(0) is none
}

test "a row of any length is sorted best first" (seed: Int) {
  var rng = random.new(seed)
  for size in 0..20 {
    var row = List.filled_by(size, _ => if rng.chance(0.3) { bid(0, 1) } else { rng.next() })
    expected = row.sorted().reversed()
    sort_best_first(edit row)
    expect row == expected
  }
}
