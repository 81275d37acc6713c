// Assembles ten million sherds with a minimum score, and checks that it only takes weak joins away.
import ../dig { Dig, perfect_score }
import ../sherds
import ./common/digs { full_size, high_minimum, pot_size }

type Mismatch = kept | set_aside

fn main() {
  dig = Dig.new(full_size, 1)
  (edge_counts, candidates) = (dig.edge_counts(), dig.edge_joins())
  whole = sherds.assemble(edge_counts, candidates, [], pot_size)
  for minimum in [high_minimum, perfect_score] {
    found = sherds.assemble(edge_counts, candidates, [], pot_size, minimum)
    Console.print("minimum {minimum}: {found.kept.size} kept, {found.set_aside.size} set aside")
    if found.kept != whole.kept.filter(join => join.score >= minimum) { fail Mismatch.kept }
    if found.set_aside != whole.set_aside.filter(join => join.score >= minimum) {
      fail Mismatch.set_aside
    }
  }
}
