// Matches ten million sherds whose joins are laid out to make the suitor algorithm slow.
import random
import ../reference/compare
import ../sherds { Join }

const sherd_count = 10_000_000

fn check(title: Str, joins: [Join]) { compare.Expected.new(sherd_count, joins).check(title) }

fn main() {
  var rng = random.new(1), sherds = List.filled_by(sherd_count, sherd => u32(sherd))
  rng.shuffle(edit sherds)

  // Each displacement causes one more, five million times, and most go to another share.
  check("one chain of rising scores", List.filled_by(sherd_count - 1, i => {
    Join { a: sherds[i], b: sherds[i + 1], score: u32(i) }
  }))

  // One thread follows these side by side.
  chain_size = 4000
  check("2,500 chains", List.filled_by(sherd_count - 1, i => {
    Join { a: sherds[i], b: sherds[i + 1], score: u32((i + 1) % chain_size) }
  }))

  // There are just too many for one thread to take over, so this takes hundreds of rounds.
  check("10,000 chains", List.filled_by(sherd_count - 1, i => {
    Join { a: sherds[i], b: sherds[i + 1], score: u32((i + 1) % 1000) }
  }))

  // One sherd has ten million candidates, and one share gets all the proposals.
  check("one sherd that fits all the others", List.filled_by(sherd_count - 1, i => {
    Join { a: sherds[0], b: sherds[i + 1], score: u32(rng.below(1000)) }
  }))

  // Everybody wants the same low numbers.
  check("nothing but ties", List.filled_by(2 * (sherd_count - 2), i => {
    Join { a: u32(i / 2), b: u32(i / 2 + 1 + i % 2), score: 7 }
  }))
}
