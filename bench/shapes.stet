// Joins that are laid out to make the matcher slow.
import random
import sherds { Join, Sherd, SherdCount }

pub type Shape =
  | one_chain
  | some_chains
  | many_chains
  | star
  | ties
  | trays
  | rising_band
  | shuffled_band

// The widest band needs four sherds.
pub type EnoughSherds = SherdCount where it >= 4

pub fn Shape.joins(self, sherd_count: EnoughSherds) -> List<Join> {
  match self {
    // Each displacement causes one more, all the way down, and most go to another share.
    :one_chain => chains(sherd_count, sherd_count)
    // Ten million sherds make 2,500 of these, which one thread follows side by side.
    :some_chains => chains(sherd_count, 4000)
    // These are too many for one thread to take over, unless the tiers cut them up.
    :many_chains => chains(sherd_count, 1000)
    :star => star(sherd_count)
    // Everybody wants the same low numbers.
    :ties => band(sherd_count, 2, _ => 7)
    :trays => trays(sherd_count / 10)
    :rising_band => band(sherd_count, 4, sherd => sherd)
    // One thread has to follow this as it does one chain, with four times the joins.
    :shuffled_band => renumbered(sherd_count, band(sherd_count, 4, sherd => sherd))
  }
}

fn shuffled_sherds(edit rng: random.Rng, sherd_count: SherdCount) -> List<Sherd> {
  var sherds = List.filled_by(sherd_count, sherd => u32(sherd))
  rng.shuffle(edit sherds)
  sherds
}

fn renumbered(sherd_count: SherdCount, take joins: List<Join>) -> List<Join> {
  var rng = random.new(1)
  sherds = shuffled_sherds(edit rng, sherd_count)
  for edit join in joins { (join.a, join.b) = (sherds[join.a], sherds[join.b]) }
  joins
}

// The scores rise along each chain.
fn chains(sherd_count: SherdCount, chain_size: Int) -> List<Join> {
  var rng = random.new(1)
  sherds = shuffled_sherds(edit rng, sherd_count)
  List.filled_by(sherd_count - 1, i => {
    Join { a: sherds[i], b: sherds[i + 1], score: u32((i + 1) % chain_size) }
  })
}

// One sherd fits all the others, so one share gets all the proposals.
fn star(sherd_count: SherdCount) -> List<Join> {
  var rng = random.new(1)
  sherds = shuffled_sherds(edit rng, sherd_count)
  List.filled_by(sherd_count - 1, i => {
    Join { a: sherds[0], b: sherds[i + 1], score: u32(rng.below(1000)) }
  })
}

// Each sherd is joined to the next few.
fn band(sherd_count: SherdCount, width: Int, score: fn(Sherd) -> u32) -> List<Join> {
  List.filled_by(width * (sherd_count - width), i => {
    a = u32(i / width)
    Join { a, b: u32(a + 1 + i % width), score: score(a) }
  })
}

const tray_size = 40

// Each of the first sherds is joined to all the others in its tray, with one score. First choices
// then settle only one pair in a tray, and a few shares have all the work.
fn trays(in_trays: Int) -> List<Join> {
  var joins = List<Join>()
  for a in 0..in_trays {
    for b in a + 1..min(a - a % tray_size + tray_size, in_trays) {
      joins.push(Join { a: u32(a), b: u32(b), score: 7 })
    }
  }

  joins
}
