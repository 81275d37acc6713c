test "a higher score wins, whatever the sherds' numbers" { expect bid(8, nobody - 1) > bid(7, 0) }

test "a tie goes to the lower number" { expect bid(7, 3) > bid(7, 4) }

test "the worst bid is better than none" { expect bid(0, nobody - 1) > no_bid }
