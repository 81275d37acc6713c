import ../reference/greedy

test "each load gets the greedy method's pairs" {
  joins = each(Load.all).joins(1000)
  expect sherds.pair_up(1000, joins).pairs() == greedy.pairs(joins)
}
