test "each share gets just what was last sent to it" (sendings: List<List<u8>>) {
  layout = Layout { sherd_count: 256, share_bits: 6 }
  var outbox = Outbox<u8>.new(layout)
  for sent in sendings {
    outbox.fill(layout, sent, sherd => u32(sherd))
    expect outbox.size() == sent.size
    for share in 0..4 {
      expect outbox.batch_for(share).sorted() == sent.filter(sherd => sherd / 64 == share).sorted()
    }
  }
}

test "an item's second copy goes to its own addressee" {
  layout = Layout { sherd_count: 8, share_bits: 2 }
  var outbox = Outbox<u32>.new(layout)
  outbox.fill_with_copies(
    layout,
    [1, 6, 2],
    sherd => sherd,
    sherd => if sherd == 1 { 7 } else { none },
  )
  expect gather([outbox], 0).sorted() == [1, 2] and gather([outbox], 1).sorted() == [6, 7]
}
