// Matches ten million sherds on real threads, and compares every pair with the greedy method's.
import cores
import ../dig { Dig, perfect_score }
import ../reference/compare_pairing

const sherd_count = 10_000_000

fn main() {
  dig = Dig.new(sherd_count, 1)
  expected = compare_pairing.Expected.new(sherd_count, dig.joins)
  strong = compare_pairing.Expected.new(sherd_count, dig.joins, minimum: perfect_score / 100 * 95)

  // The limit can only be lowered, so the counts go down.
  for threads in [cores.count(), 3, 2, 1] {
    cores.at_most(threads)
    expected.check("a dig, on {cores.count()} threads")
    strong.check("  with a minimum")
  }
}
