import ./ranking { bid }

test "offers that don't agree aren't mutual" {
  expect is_mutual([bid(5, 1), bid(5, 0)], 0)
  expect not is_mutual([bid(5, 1), no_bid], 0)
  expect not is_mutual([bid(5, 1), bid(6, 0)], 0)
  expect not is_mutual([bid(5, 1), bid(5, 2), bid(5, 1)], 0)
  expect not is_mutual([bid(5, 0)], 0)
  expect not is_mutual([bid(5, 1)], 0)
}
