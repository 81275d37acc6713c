// Matches the benchmark's loads of ten million sherds on real threads, and compares every pair with
// the greedy method's.
import cores
import ../bench/loads { Load }
import ../reference/compare_pairing { Expected }
import ./common/digs { full_size, high_minimum }

fn main() {
  for load in Load.all {
    if load is not :fine {
      Expected.new(full_size, load.joins(full_size)).check(load.name)
    }
  }

  // The limit on threads can only be lowered, so this comes last, and the counts go down.
  joins = Load.fine.joins(full_size)
  expected = Expected.new(full_size, joins)
  strong = Expected.new(full_size, joins, high_minimum)
  for threads in [cores.count(), 3, 2, 1] {
    cores.at_most(threads)
    expected.check("fine, on {cores.count()} threads")
    strong.check("  with a minimum")
  }
}
