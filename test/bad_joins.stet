// Gives bad joins to the vector code that checks them, which `stet test` doesn't use.
import ../sherds { BadJoin, Join }

const sherd_count = 100_000

data Missed { at: Int }

fn main() {
  var joins = List.filled_by(1_000_003, i => {
    Join { a: u32(i % sherd_count), b: u32((i + 1) % sherd_count), score: u32(i + 1) }
  })

  // These take in every lane of a group, several dealers' hands, and the end of the last hand.
  for step in 0..130 {
    for at in [step, step * 7681, joins.size - 1 - step] {
      good = joins[at]
      for unknown in [u32(sherd_count), 0x8000_0000, 0xffff_ffff] {
        joins[at] = Join { a: unknown, b: 0, score: 0 }
        if refusal(joins) != BadJoin.unknown_sherd(at) { fail Missed { at } }
        joins[at] = Join { a: 0, b: unknown, score: 0 }
        if refusal(joins) != BadJoin.unknown_sherd(at) { fail Missed { at } }
      }

      joins[at] = Join { a: 7, b: 7, score: 0 }
      if refusal(joins) != BadJoin.joined_to_itself(at) { fail Missed { at } }
      joins[at] = good
    }
  }

  _ = sherds.pair_up(sherd_count, joins)
}

fn refusal(joins: [Join]) -> BadJoin? {
  _ = sherds.pair_up(sherd_count, joins) catch bad { return bad }
  none
}
