// Checks random graphs that are large enough for several shares, tiers and rounds, on real threads
// and with the vector code that `stet test` doesn't use.
import random
import ../reference/compare_pairing
import ../sherds { Join }

fn main() {
  var rng = random.new(1)
  for round in 0..150 {
    sherd_count = rng.between(2, 1 << rng.between(4, 18))
    reach = rng.between(1, min(sherd_count - 1, 1 << rng.below(24)))
    score_count = [1, 2, 100, 1 << 32][rng.below(4)]
    lowest = [0, (1 << 32) - score_count][rng.below(2)]
    joins = List.filled_by(rng.below(400_000), _ => {
      a = rng.below(sherd_count)
      b = (a + rng.between(1, reach)) % sherd_count
      Join { a: u32(a), b: u32(b), score: u32(lowest + rng.below(score_count)) }
    })

    compare_pairing.Expected.new(sherd_count, joins).check("graph {round}")
    if joins.first() is some(first) {
      compare_pairing.Expected.new(sherd_count, joins, minimum: first.score)
        .check("  with a minimum")
    }
  }
}
