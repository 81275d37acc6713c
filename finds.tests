// Collections for the tests to assemble.
import random
import ./ends { EdgeJoin, End }

// Reads "2.1" as edge 1 of sherd 2.
pub fn end(text: Str) -> End {
  [sherd, edge] = text.split('.').list() else panic("not an end")
  End { sherd: u32(number(sherd)), edge: u8(number(edge)) }
}

// Reads joins such as "0.0-1.0 (90), 1.1-2.0 (80)".
pub fn joins(text: Str) -> List<EdgeJoin> {
  if text.is_empty() { return [] }
  text.split(',').map(join => {
    [a, b, score] = join.replace("-", " ").words().map(word => "{word}") else panic("not a join")
    EdgeJoin { a: end(a), b: end(b), score: u32(number(score[1..score.size - 1])) }
  })
}

fn number(text: Str) -> Int { text.to_int() else panic("not a number") }

pub data Find { edge_counts: List<u8>, candidates: List<EdgeJoin>, glued: List<EdgeJoin> }

// Returns up to `most_sherds` sherds with random joins that make sense. Ties, repeats, sherds with
// no edges and sherds that meet twice are common.
pub fn random_find(edit rng: random.Rng, most_sherds: Int) -> Find {
  most_edges = [1, 2, 4, 4, 255][rng.below(5)]
  edge_counts = List.filled_by(rng.between(2, most_sherds), _ => u8(rng.between(0, most_edges)))
  score_count = [1, 2, 10, 1 << 32][rng.below(4)]
  glue_chance = [0.0, 0.05, 0.3][rng.below(3)]

  var find = Find { edge_counts, candidates: [], glued: [] }, used = Set<End>()
  for _ in 0..rng.below(8 * edge_counts.size) {
    a = random_end(edit rng, edge_counts) else continue
    b = random_end(edit rng, edge_counts) else continue
    if a.sherd == b.sherd { continue }
    join = EdgeJoin { a, b, score: u32(rng.below(score_count)) }
    if rng.chance(glue_chance) and not used.has(a) and not used.has(b) {
      used.extend([a, b])
      find.glued.push(join)
    } else {
      find.candidates.push(join)
    }
  }

  find
}

fn random_end(edit rng: random.Rng, edge_counts: [u8]) -> End? {
  sherd = rng.below(edge_counts.size)
  if edge_counts[sherd] == 0 { return none }
  End { sherd: u32(sherd), edge: u8(rng.below(edge_counts[sherd])) }
}
