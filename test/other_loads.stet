// Checks the benchmark's other two loads against the greedy method, at full size. The first is in
// full_size.stet.
import ../bench/loads { Load }
import ../reference/compare_pairing
import ./common/digs { full_size }

fn main() {
  for load in [Load.percent, Load.local] {
    compare_pairing.Expected.new(full_size, load.joins(full_size)).check(load.name)
  }
}
