// Has long lists refused by the vector code and on real threads, which `stet test` doesn't use.
import ../reference/compare_assembly { Collection }
import ../sherds { BadJoin, Join, Refusal }
import ./common/digs { partly_glued_dig, pot_size }

const sherd_count = 100_000

type Missed = join_at(Int) | too_large

fn main() {
  check_pairing()
  check_assembling()
}

fn check_pairing() {
  var joins = List.filled_by(1_000_003, i => {
    Join { a: u32(i % sherd_count), b: u32((i + 1) % sherd_count), score: u32(i + 1) }
  })

  // These take in every lane of a group, several dealers' hands, and the end of the last hand.
  for step in 0..130 {
    for at in [step, step * 7681, joins.size - 1 - step] {
      good = joins[at]
      for unknown in [u32(sherd_count), 0x8000_0000, 0xffff_ffff] {
        joins[at] = Join { a: unknown, b: 0, score: 0 }
        if bad_join(joins) != BadJoin.unknown_sherd(at) { fail Missed.join_at(at) }
        joins[at] = Join { a: 0, b: unknown, score: 0 }
        if bad_join(joins) != BadJoin.unknown_sherd(at) { fail Missed.join_at(at) }
      }

      joins[at] = Join { a: 7, b: 7, score: 0 }
      if bad_join(joins) != BadJoin.joined_to_itself(at) { fail Missed.join_at(at) }
      joins[at] = good
    }
  }

  _ = sherds.pair_up(sherd_count, joins)
}

fn bad_join(joins: [Join]) -> BadJoin? {
  _ = sherds.pair_up(sherd_count, joins) catch bad { return bad }
  none
}

// Several threads search a long list, and the first bad candidate is still the one reported.
fn check_assembling() {
  var given = partly_glued_dig(500_000)
  for at in reverse 0..given.candidates.size by 99_991 {
    given.candidates[at].b.edge = 4
    if refusal(given) != Refusal.bad_candidate(at, :unknown_edge) { fail Missed.join_at(at) }
  }

  too_many = Collection { edge_counts: List<u8>.filled(1 << 32, 0), candidates: [], glued: [] }
  if refusal(too_many) != Refusal.too_large { fail Missed.too_large }
}

fn refusal(given: Collection) -> Refusal? {
  _ = sherds.assemble(given.edge_counts, given.candidates, given.glued, pot_size) catch refused {
    return refused
  }

  none
}
