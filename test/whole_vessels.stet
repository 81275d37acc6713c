// Assembles vessels on real threads, and compares each whole answer with the plain method's.
import cores
import random
import ../reference/compare_assembly { Collection, Expected }
import ../sherds { EdgeJoin, End }
import ./common/digs { full_size, partly_glued_dig, pot_size }

fn main() {
  Expected.new(falling_chain(), limit: full_size - 5).check("a falling chain")
  Expected.new(partly_glued_dig(full_size), pot_size).check("a dig")
  Expected.new(tied_dig(), pot_size, minimum: 10).check("a dig with ties and a minimum")

  // The limit on threads can only be lowered, so this comes last, and the counts go down.
  tied = Expected.new(tied_dig(), limit: 20)
  for threads in [cores.count(), 3, 2, 1] {
    cores.at_most(threads)
    tied.check("a dig with ties, on {cores.count()} threads")
  }
}

// A smaller dig, with coarse scores and its candidates in no order.
fn tied_dig() -> Collection {
  var given = partly_glued_dig(full_size / 10), rng = random.new(1)
  for edit join in given.candidates { join.score /= 50_000 }
  rng.shuffle(edit given.candidates)
  given
}

// The better half of the joins make one tree as deep as can be, and the rest search it from the
// foot.
fn falling_chain() -> Collection {
  half = full_size / 2
  candidates = List.filled_by(full_size - 1, i => {
    if i < half - 1 {
      EdgeJoin { a: end(i, 0), b: end(i + 1, 1), score: u32(1 + i) }
    } else {
      EdgeJoin { a: end(i + 1, 0), b: end(full_size - 2 - i, 2), score: 0 }
    }
  })

  Collection { edge_counts: List<u8>.filled(full_size, 3), candidates, glued: [] }
}

fn end(sherd: Int, edge: u8) -> End { End { sherd: u32(sherd), edge } }
