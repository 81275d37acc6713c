// Checks the benchmark's other two loads against the greedy method, at full size. The first is in
// full_size.stet.
import ../bench/loads { Load }
import ../reference/compare_pairing

const sherd_count = 10_000_000

fn main() {
  for load in [Load.percent, Load.local] {
    compare_pairing.Expected.new(sherd_count, load.joins(sherd_count)).check(load.name)
  }
}
