test "a set has just what was added, and numbers it in order" (added: List<u8>) {
  var set = SherdSet.new(256)
  for sherd in added { set.add(sherd) }

  expected = Set.of(added.map(sherd => u32(sherd))).keys().sorted()
  expect set.members() == expected and set.size() == expected.size
  for sherd in 0..256 { expect set.has(u32(sherd)) == expected.has(u32(sherd)) }

  numbering = Numbering.new(set)
  for number, sherd in expected { expect numbering.of(sherd) == number }
}

test "shares of any size add up to the whole set" (added: List<u8>) {
  share_size = 1 << each(0..9)
  var whole = SherdSet.new(256)
  for first in 0..256 by share_size {
    var members = SherdSet.new(share_size)
    for sherd in added {
      if first <= sherd < first + share_size { members.add(u32(sherd - first)) }
    }

    whole.add_share(first, members)
  }

  expect whole.members() == Set.of(added.map(sherd => u32(sherd))).keys().sorted()
}

test "a share's members can be found by a test, and another set's removed" (added: List<u8>) {
  var others = SherdSet.new(256)
  for sherd in added { others.add(sherd) }

  (first, size) = each((0, 200), (128, 128), (72, 8), (255, 1))
  var set = SherdSet.of_items(List.filled_by(size, i => i), i => i % 3 != 1)
  set.remove_all(others, first)
  expect set.members()
    == List.filled_by(size, i => u32(i)).filter(i => i % 3 != 1 and not added.has(u8(first + i)))
}
