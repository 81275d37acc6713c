// For tests that drive the matcher's parts themselves. It panics unless the offers are mutual.
pub fn from_offers(take offers: List<Bid>) -> Matching {
  for sherd in 0..offers.size {
    if not is_mutual(offers, sherd) { panic("the matcher ended with an offer that isn't mutual") }
  }

  Matching { offers }
}
