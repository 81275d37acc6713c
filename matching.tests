import ./ranking { bid }

test "offers that don't agree aren't mutual" {
  expect is_mutual([bid(5, 1), bid(5, 0)], 0)
  expect not is_mutual([bid(5, 1), no_bid], 0)
  expect not is_mutual([bid(5, 1), bid(6, 0)], 0)
  expect not is_mutual([bid(5, 1), bid(5, 2), bid(5, 1)], 0)
  expect not is_mutual([bid(5, 0)], 0)
  expect not is_mutual([bid(5, 1)], 0)
}

test "pairs are listed in order, across several parts" {
  // The second part has only higher sherds and singles, and the last is short.
  size = 2 * part_size + 5
  pairs = [(0, part_size), (1, 2), (part_size - 1, size - 1), (size - 4, size - 2)].map(
    ((a, b)) => Join { a: u32(a), b: u32(b), score: u32(a % 3) }
  )

  var offers = List.filled(size, no_bid)
  for pair in pairs {
    (offers[pair.a], offers[pair.b]) = (bid(pair.score, pair.b), bid(pair.score, pair.a))
  }

  expect from_offers(offers).pairs() == pairs
}
