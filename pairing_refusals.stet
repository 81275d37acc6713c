// Checks the joins that sherds are to be paired by.
//
// It takes two steps, since a pass through the list just to check it would slow every call. The
// matcher tests each join with `is_senseless` on a pass that it makes anyway (sieve.stet), and
// fails with `Senseless`. That tests many joins at once, and doesn't say which was bad. So
// `pair_up` then calls `first_bad_join`, and only a list that's refused pays for the search.

must only panic explicitly

import parallel
import ./ranking { Join, SherdCount, are_sensible, is_known, is_sensible }

// Each case has the position of the first bad join in the caller's list.
pub type BadJoin = unknown_sherd(Int) | joined_to_itself(Int)

pub BadJoin is Shown {
  fn text(self) -> Text {
    match self {
      :unknown_sherd(at) => "join {at} names a sherd that isn't in the collection"
      :joined_to_itself(at) => "join {at} joins a sherd to itself"
    }
  }
}

// Some join in the list is bad.
pub data Senseless {}

// Whether a join names a sherd that isn't in the collection, or the same sherd twice.
pub inline fn is_senseless(join: Join, sherd_count: u32) -> Bool {
  (max(join.a, join.b) >= sherd_count) | (join.a == join.b)
}

// Points out the first bad join of a list that's known to have one.
pub fn first_bad_join(sherd_count: SherdCount, joins: [Join]) -> BadJoin {
  proved require not are_sensible(sherd_count, joins)
  claim is_due(result, sherd_count, joins)

  // For a caller's guards: see "What a caller's proofs need" in README.md.
  claim if result is :unknown_sherd(at) { 0 <= at < joins.size }
  claim if result is :joined_to_itself(at) { 0 <= at < joins.size }

  at = parallel.find_where(joins, join => is_senseless(join, u32(sherd_count))) else never
  if max(joins[at].a, joins[at].b) >= sherd_count { return :unknown_sherd(at) }
  :joined_to_itself(at)
}

// Whether this is the refusal that's due, of all that might apply.
pub spec fn is_due(bad: BadJoin, sherd_count: Int, joins: [Join]) -> Bool {
  match bad {
    :unknown_sherd(at) =>
      is_first_bad(sherd_count, joins, at) and not is_known(sherd_count, joins[at])
    :joined_to_itself(at) => is_first_bad(sherd_count, joins, at)
      and is_known(sherd_count, joins[at])
      and joins[at].a == joins[at].b
  }
}

spec fn is_first_bad(sherd_count: Int, joins: [Join], at: Int) -> Bool {
  0 <= at < joins.size
    and not is_sensible(sherd_count, joins[at])
    and every join in joins[..at] { is_sensible(sherd_count, join) }
}
