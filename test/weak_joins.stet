// Assembles ten million sherds with a minimum score, and checks that it only takes weak joins away.
import ../dig { Dig, perfect_score }
import ../sherds

type Mismatch = kept | set_aside

fn main() {
  dig = Dig.new(10_000_000, 1)
  (edge_counts, candidates) = (dig.edge_counts(), dig.edge_joins())
  whole = sherds.assemble(edge_counts, candidates, [], limit: 48)
  for minimum in [perfect_score / 100 * 95, perfect_score] {
    found = sherds.assemble(edge_counts, candidates, [], limit: 48, minimum: minimum)
    Console.print("minimum {minimum}: {found.kept.size} kept, {found.set_aside.size} set aside")
    if found.kept != whole.kept.filter(join => join.score >= minimum) { fail Mismatch.kept }
    if found.set_aside != whole.set_aside.filter(join => join.score >= minimum) {
      fail Mismatch.set_aside
    }
  }
}
