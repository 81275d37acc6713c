// The sizes, settings and digs that several scripts use.
import ../../dig { Dig, perfect_score }
import ../../reference/compare_assembly { Collection }
import ../../sherds { EdgeJoin, Limit, Score }

// SPEC.md asks for this many sherds.
pub const full_size = 10_000_000

// A dig's pots had this many sherds each, so it's the limit that a caller would give.
pub const pot_size: Limit = 48

// This skips the candidates that agree less than 95%.
pub const high_minimum: Score = perfect_score / 100 * 95

// A conservator has confirmed some of the real joins.
pub fn partly_glued_dig(count: Size) -> Collection {
  dig = Dig.new(count, 1)
  candidates = dig.edge_joins()
  var glued = List<EdgeJoin>()
  for at in 0..candidates.size by 37 {
    if at % 4 < 2 and dig.were_joined(candidates[at].a, candidates[at].b) {
      glued.push(candidates[at])
    }
  }

  Collection { edge_counts: dig.edge_counts(), candidates, glued }
}
