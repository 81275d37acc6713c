// The collections that the matcher is timed on, and checked on at full size.
import random
import sherds { Join, SherdCount }
import ../dig { Dig, perfect_score }

pub type Load = fine | percent | local

pub fn Load.joins(self, sherd_count: SherdCount) -> List<Join> {
  match self {
    :fine => Dig.new(sherd_count, 1).joins
    :percent => in_whole_percentages(Dig.new(sherd_count, 1).joins)
    :local => numbered_by_find_spot(sherd_count)
  }
}

fn in_whole_percentages(take joins: List<Join>) -> List<Join> {
  for edit join in joins {
    join.score = (100 * join.score + perfect_score / 2) / perfect_score
  }

  joins
}

const reach = 300

// Most candidates are within `reach`, over half of those joins are listed both ways round, and one
// sherd in 50,000 is so plain that it has 4,000 candidates. There are about four joins to a sherd.
fn numbered_by_find_spot(sherd_count: SherdCount) -> List<Join> {
  var rng = random.new(1), joins = List<Join>()
  joins.reserve_exact(sherd_count * 41 / 10)

  // A join's second listing waits here until its higher sherd's turn.
  var waiting = List.filled(reach + 1, List<Join>())
  for a in 0..sherd_count {
    joins.append(waiting[a % waiting.size].take())
    is_plain = a % 50_000 == 25_000
    for _ in 0..if is_plain { 4000 } else { rng.between(1, 4) } {
      is_far = is_plain or rng.below(20) == 0
      b = if is_far { rng.below(sherd_count) } else { a + rng.between(1, reach) }
      if b == a or b >= sherd_count { continue }
      score = u32(rng.below(1_000_000))
      joins.push(Join { a: u32(a), b: u32(b), score })
      if not is_far and rng.chance(0.6) {
        waiting[b % waiting.size].push(Join { a: u32(b), b: u32(a), score })
      }
    }
  }

  joins
}
