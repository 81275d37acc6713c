// Pairs pottery sherds by how well their broken edges agree.
//
//     joins = [Join { a: 0, b: 1, score: 70 }, Join { a: 1, b: 2, score: 90 }]
//     matching = sherds.pair_up(3, joins)
//     expect matching.partner(1) == 2 and matching.partner(0) is none

pub module

import parallel
import ./matching
import ./ranking
import ./shares { Layout }
import ./suitor

// Sherds are numbered from 0.
pub type Sherd = ranking.Sherd

// How well two broken edges agree. Higher is better.
pub type Score = ranking.Score

// `Join { a, b, score }` says that two sherds might fit. It doesn't matter which of them is `a`.
pub type Join = ranking.Join

// Says which sherd is paired with which, by `partner(sherd)` and `pairs()`.
pub type Matching = matching.Matching

// From 0 to 2^32 - 1.
pub type SherdCount = ranking.SherdCount

// Each case has the position of the first bad join in the caller's list.
pub type BadJoin = unknown_sherd(Int) | joined_to_itself(Int)

BadJoin is Shown {
  fn text(self) -> Text {
    match self {
      :unknown_sherd(at) => "join {at} names a sherd that isn't in the collection"
      :joined_to_itself(at) => "join {at} joins a sherd to itself"
    }
  }
}

// Pairs the sherds numbered `0..sherd_count`. The pairs are the ones that come from sorting all the
// joins and taking each one whose sherds are both still free. Joins with equal scores are ranked by
// their lower sherd and then their higher one, lowest first. The joins can be in any order, and two
// sherds can have several between them.
pub fn pair_up(sherd_count: SherdCount, joins: [Join]) -> Matching fails BadJoin {
  check_joins(sherd_count, joins)
  matching.from_offers(suitor.final_offers(Layout.new(sherd_count), joins))
}

fn check_joins(sherd_count: SherdCount, joins: [Join]) fails BadJoin {
  claim succeeds == every join in joins {
    join.a < sherd_count and join.b < sherd_count and join.a != join.b
  }

  at = parallel.find_where(joins, join => max(join.a, join.b) >= sherd_count or join.a == join.b)
    else return
  if max(joins[at].a, joins[at].b) >= sherd_count { fail :unknown_sherd(at) }
  fail :joined_to_itself(at)
}
