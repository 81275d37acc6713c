import random

test "a row of any length is sorted best first" (seed: Int) {
  var rng = random.new(seed)
  for size in 0..20 {
    var row = List.filled_by(size, _ => if rng.chance(0.3) { bid(0, 1) } else { rng.next() })
    expected = row.sorted().reversed()
    sort_best_first(edit row)
    expect row == expected
  }
}
