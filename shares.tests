test "the shares cover every sherd once" {
  layout = Layout { sherd_count: each(0..20), share_bits: each(0..6) }
  var sherd = 0
  for share in 0..layout.share_count() {
    expect layout.size_of(share) > 0 and layout.first_of(share) == sherd
    for index in 0..layout.size_of(share) {
      expect layout.share_of(u32(sherd)) == share and layout.index_of(u32(sherd)) == index
      sherd += 1
    }
  }

  expect sherd == layout.sherd_count
}

test "no collection has too many shares" (sherd_count: SherdCount) {
  expect Layout.new(sherd_count).share_count() <= 1 << share_count_bits
}
