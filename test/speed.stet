// Fails if a layout of ten million sherds has become much slower. Each limit is a multiple of the
// time that a sort takes on the same cores, so that it suits a slower machine too.
import cores
import parallel
import random
import ../bench/loads { Load }
import ../bench/shapes { Shape }
import ../dig { Dig }
import ../sherds { Join }
import ./common/digs { full_size, high_minimum, pot_size }

// The other scripts run beside this one, so a slow layout is tried again until they've finished.
const patience = 150s

type Verdict = too_slow

// These are percentages of the sort's time, at about 1.7 times what was measured.
table load_limit(load: Load) -> Int {
  :fine    => 430
  :percent => 430
  :local   => 280
}

table shape_limit(shape: Shape) -> Int {
  :one_chain     => 3570
  :some_chains   => 1310
  :many_chains   => 980
  :star          => 100
  :ties          => 1000
  :trays         => 770
  :rising_band   => 1850
  :shuffled_band => 6800
}

const assembly_limit = 5500

fn main() {
  cores.at_most(4)
  var sort_time = min(time_a_sort(), time_a_sort())
  for shape in Shape.all {
    check_pairing(shape.name, shape.joins(full_size), shape_limit(shape), edit sort_time)
  }

  for load in Load.all {
    check_pairing(load.name, load.joins(full_size), load_limit(load), edit sort_time)
  }

  dig = Dig.new(full_size, 1)
  (edge_counts, candidates) = (dig.edge_counts(), dig.edge_joins())
  check("vessels", assembly_limit, edit sort_time, () => {
    _ = sherds.assemble(edge_counts, candidates, [], pot_size)
  })

  check("pairs with a minimum", load_limit(:fine), edit sort_time, () => {
    _ = sherds.pair_up(full_size, dig.joins, high_minimum).pairs()
  })

  check("vessels with a minimum", assembly_limit, edit sort_time, () => {
    _ = sherds.assemble(edge_counts, candidates, [], pot_size, high_minimum)
  })
}

fn check_pairing(name: Str, joins: [Join], limit: Int, edit sort_time: Duration) {
  check(name, limit, edit sort_time, () => { _ = sherds.pair_up(full_size, joins).pairs() })
}

// `sort_time` is the best so far, so that one sort in a busy moment can't excuse a slow layout.
fn check<E>(name: Str, limit: Int, edit sort_time: Duration, work: fn() fails E) {
  deadline = Clock.monotonic() + patience
  while Clock.monotonic() < deadline {
    sort_time = min(sort_time, time_a_sort())
    start = Clock.monotonic()
    work()
    took = Clock.monotonic() - start
    percent = 100 * took.micros() / sort_time.micros()
    Console.print("{name}: {took.ms()} ms, which is {percent}% of a sort, and may be {limit}%")
    if percent <= limit { return }
  }

  fail Verdict.too_slow
}

fn time_a_sort() -> Duration {
  var rng = random.new(1), numbers = List.filled_by(full_size, _ => rng.next())
  start = Clock.monotonic()
  parallel.sort_with(edit numbers, (x, y) => x < y)
  Clock.monotonic() - start
}
