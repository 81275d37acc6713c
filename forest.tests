import ./finds { joins }

test "a vessel may reach the limit, and not exceed it" {
  var forest = Forest.new(5)
  sifted =
    forest.add_within_limit(joins("3.0-4.0 (9), 1.0-2.0 (8), 2.1-4.1 (7), 0.0-4.2 (6)"), limit: 3)
  expect sifted.kept == joins("3.0-4.0 (9), 1.0-2.0 (8), 0.0-4.2 (6)")
  expect sifted.set_aside == joins("2.1-4.1 (7)")
  expect forest.lowest_sherds() == [0, 1, 1, 0, 0]
}

test "a vessel that's glued beyond the limit takes more joins, but no more sherds" {
  var forest = Forest.new(4)
  forest.glue(joins("2.0-3.0 (0), 1.0-2.1 (0)"))
  sifted = forest.add_within_limit(joins("0.0-3.1 (9), 1.1-3.2 (8)"), limit: 2)
  expect sifted.kept == joins("1.1-3.2 (8)") and sifted.set_aside == joins("0.0-3.1 (9)")
  expect forest.lowest_sherds() == [0, 1, 1, 1]
}

test "a glued ring counts each of its sherds once" {
  var forest = Forest.new(4)
  forest.glue(joins("0.0-1.0 (0), 1.1-2.0 (0), 2.1-0.1 (0)"))
  expect forest.add_within_limit(joins("2.2-3.0 (1)"), limit: 4).set_aside.is_empty()
}
