// Times `pair_up`, and checks its answer against the greedy method's.
import ../sherds { Join, Matching, Score, SherdCount }
import ./greedy

// This catches work that has blown up, and leaves room for a slow and busy machine.
// test/speed.stet has a close limit for each layout.
pub const usual_time_limit = 20s

type Mismatch = wrong_pairs | wrong_partners | too_slow

pub type Expected { sherd_count: SherdCount, joins: [Join], minimum: Score, pairs: List<Join> }

pub fn Expected.new(sherd_count: SherdCount, joins: [Join], minimum: Score = 0) -> Expected {
  Expected { sherd_count, joins, minimum, pairs: greedy.pairs(joins, minimum) }
}

pub fn Expected.check(self, title: Str, time_limit: Duration = usual_time_limit) {
  start = Clock.monotonic()
  matching = sherds.pair_up(@sherd_count, @joins, @minimum)
  took = Clock.monotonic() - start
  Console.print("{title}: {@pairs.size.with_commas()} pairs in {took.ms()} ms")
  if matching.pairs() != @pairs { fail Mismatch.wrong_pairs }
  if not has_partners_of(matching, @pairs) { fail Mismatch.wrong_partners }
  if took > time_limit { fail Mismatch.too_slow }
}

// Whether both sherds of each pair name the other, and every other sherd is single.
fn has_partners_of(matching: Matching, pairs: [Join]) -> Bool {
  var paired = 0
  for sherd in 0..matching.sherd_count() { paired += Int(matching.partner(sherd) is not none) }
  paired == 2 * pairs.size
    and pairs.all(pair => matching.partner(pair.a) == pair.b and matching.partner(pair.b) == pair.a)
}
