// What the scripts in test/ use to time the matcher and check its answer.
import ../sherds { Join, SherdCount }
import ./greedy

// This catches work that has blown up, and leaves room for a slow and busy machine.
const time_limit = 60s

type Mismatch = wrong_pairs | too_slow

pub type Expected { sherd_count: SherdCount, joins: [Join], pairs: List<Join> }

pub fn Expected.new(sherd_count: SherdCount, joins: [Join]) -> Expected {
  Expected { sherd_count, joins, pairs: greedy.pairs(joins) }
}

pub fn Expected.check(self, title: Str) {
  start = Clock.monotonic()
  matching = sherds.pair_up(@sherd_count, @joins)
  took = Clock.monotonic() - start
  Console.print("{title}: {@pairs.size.with_commas()} pairs in {took.ms()} ms")
  if matching.pairs() != @pairs { fail Mismatch.wrong_pairs }
  if took > time_limit { fail Mismatch.too_slow }
}
