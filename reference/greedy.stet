// The greedy method, written from SPEC.md's words. It's what the tests compare the matcher with, so
// it must share no logic with the matcher.
import ../ranking { Join, Score, Sherd }

// Sorts all the joins that reach the minimum, and takes each one whose sherds are both still free.
// Returns the joins that it took, with the lower sherd first, in the order of that sherd.
pub fn pairs(joins: [Join], minimum: Score = 0) -> List<Join> {
  var ranked =
    joins.map(join => Join { a: min(join.a, join.b), b: max(join.a, join.b), score: join.score })

  ranked.retain(join => join.score >= minimum)
  ranked.sort_by(join => (-Int(join.score), join.a, join.b))

  var used = Set<Sherd>(), taken = List<Join>()
  for join in ranked {
    if used.has(join.a) or used.has(join.b) { continue }
    used.add(join.a)
    used.add(join.b)
    taken.push(join)
  }

  taken.sorted_by(join => join.a)
}
