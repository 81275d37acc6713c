// Collections for the tests to match.
import random
import ./ranking { Join, Score }
import ./sherd_set { SherdSet }

pub fn join(a: Int, b: Int, score: Int) -> Join { Join { a: u32(a), b: u32(b), score: u32(score) } }

pub data Graph { sherd_count: Int, joins: List<Join> }

// Returns up to `most_sherds` sherds with random joins. Ties and repeated joins are common.
pub fn random_graph(edit rng: random.Rng, most_sherds: Int) -> Graph {
  sherd_count = rng.between(2, most_sherds)
  score_count = [1, 2, 10, 1 << 32][rng.below(4)]
  var joins = List<Join>()
  for _ in 0..rng.below(6 * sherd_count) {
    a = rng.below(sherd_count)
    joins.push(join(a, (a + rng.between(1, sherd_count - 1)) % sherd_count, rng.below(score_count)))
  }

  Graph { sherd_count, joins }
}

// Returns one of the scores or a number next to it, or else the lowest or highest that there can
// be.
pub fn random_minimum(edit rng: random.Rng, scores: [Score]) -> Score {
  if scores.is_empty() or rng.chance(0.1) { return [Score(0), 0xffff_ffff][rng.below(2)] }
  u32((Int(scores[rng.below(scores.size)]) + rng.between(-1, 1)).clamp(0, 0xffff_ffff))
}

// Marks up to a quarter of the sherds as paired.
pub fn pair_some(edit rng: random.Rng, sherd_count: Int, edit paired: SherdSet) {
  for _ in 0..sherd_count / 4 { paired.add(u32(rng.below(sherd_count))) }
}
