test "vessels are numbered by their lowest sherds, and list theirs in rising order" {
  vessels = Vessels.new([0, 1, 0, 3, 1, 0])
  expect vessels.count() == 3 and vessels.numbers == [0, 1, 0, 2, 1, 0]
  expect vessels.sherds_of(0) == [0, 2, 5]
  expect vessels.sherds_of(1) == [1, 4]
  expect vessels.sherds_of(2) == [3]
}

test "no sherds make no vessels" { expect Vessels.new([]).count() == 0 }
