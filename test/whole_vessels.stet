// Assembles vessels on real threads, and compares each whole answer with the plain method's.
import cores
import random
import ../dig { Dig }
import ../reference/compare_assembly { Collection, Expected }
import ../sherds { EdgeJoin, End, Refusal }

const sherd_count = 10_000_000

type Verdict = wrong_refusal

fn main() {
  check_refusals()
  Expected.new(falling_chain(), limit: sherd_count - 5).check("a falling chain")
  Expected.new(partly_glued_dig(sherd_count), limit: 48).check("a dig")
  Expected.new(tied_dig(), limit: 48, minimum: 10).check("a dig with ties and a minimum")

  // The limit on threads can only be lowered, so this comes last, and the counts go down.
  tied = Expected.new(tied_dig(), limit: 20)
  for threads in [cores.count(), 3, 2, 1] {
    cores.at_most(threads)
    tied.check("a dig with ties, on {cores.count()} threads")
  }
}

// A conservator has confirmed some of the real joins.
fn partly_glued_dig(count: Size) -> Collection {
  dig = Dig.new(count, 1)
  candidates = dig.edge_joins()
  var glued = List<EdgeJoin>()
  for at in 0..candidates.size by 37 {
    if at % 4 < 2 and dig.were_joined(candidates[at].a, candidates[at].b) {
      glued.push(candidates[at])
    }
  }

  Collection { edge_counts: dig.edge_counts(), candidates, glued }
}

// A smaller dig, with coarse scores and its candidates in no order.
fn tied_dig() -> Collection {
  var given = partly_glued_dig(sherd_count / 10), rng = random.new(1)
  for edit join in given.candidates { join.score /= 50_000 }
  rng.shuffle(edit given.candidates)
  given
}

// The better half of the joins make one tree as deep as can be, and the rest search it from the
// foot.
fn falling_chain() -> Collection {
  half = sherd_count / 2
  candidates = List.filled_by(sherd_count - 1, i => {
    if i < half - 1 {
      EdgeJoin { a: end(i, 0), b: end(i + 1, 1), score: u32(1 + i) }
    } else {
      EdgeJoin { a: end(i + 1, 0), b: end(sherd_count - 2 - i, 2), score: 0 }
    }
  })

  Collection { edge_counts: List<u8>.filled(sherd_count, 3), candidates, glued: [] }
}

fn end(sherd: Int, edge: u8) -> End { End { sherd: u32(sherd), edge } }

// Several threads search a long list, and the first bad candidate is still the one reported.
fn check_refusals() {
  var given = partly_glued_dig(sherd_count / 20)
  for at in reverse 0..given.candidates.size by 99_991 {
    given.candidates[at].b.edge = 4
    if refusal(given) != Refusal.bad_candidate(at, :unknown_edge) { fail Verdict.wrong_refusal }
  }

  too_many = Collection { edge_counts: List<u8>.filled(1 << 32, 0), candidates: [], glued: [] }
  if refusal(too_many) != Refusal.too_large { fail Verdict.wrong_refusal }
}

fn refusal(given: Collection) -> Refusal? {
  _ = sherds.assemble(given.edge_counts, given.candidates, given.glued, limit: 48) catch refused {
    return refused
  }

  none
}
