// Matches ten million sherds on real threads, and compares every pair with the greedy method's.
import cores
import ../dig { Dig }
import ../reference/compare_pairing
import ./common/digs { full_size, high_minimum }

fn main() {
  dig = Dig.new(full_size, 1)
  expected = compare_pairing.Expected.new(full_size, dig.joins)
  strong = compare_pairing.Expected.new(full_size, dig.joins, high_minimum)

  // The limit can only be lowered, so the counts go down.
  for threads in [cores.count(), 3, 2, 1] {
    cores.at_most(threads)
    expected.check("a dig, on {cores.count()} threads")
    strong.check("  with a minimum")
  }
}
