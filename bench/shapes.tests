import ../reference/greedy

test "each shape gets the greedy method's pairs" {
  joins = each(Shape.all).joins(1000)
  expect not joins.is_empty()
  expect sherds.pair_up(1000, joins).pairs() == greedy.pairs(joins)
}
