// The matcher's answer.
import parallel
import ./ranking { Bid, Join, Sherd, SherdCount, no_bid, nobody, other_of, score_of }
import ./shares { Layout }
import ./suitor
import ./tiers { Senseless }

// Says which sherd is paired with which.
pub type Matching { offers: List<Bid> }
  tested claim every sherd in 0..@offers.size { is_mutual(@offers, sherd) }

Matching is Equal

// Whether a sherd is single, or has a partner that names it in return, with the same score.
fn is_mutual(offers: [Bid], sherd: Int) -> Bool {
  offer = offers.get(sherd) else return false
  if offer == no_bid { return true }
  returned = offers.get(other_of(offer)) else return false
  other_of(offer) != sherd
    and returned != no_bid
    and other_of(returned) == sherd
    and score_of(returned) == score_of(offer)
}

// Runs the matcher, whose final offers are mutual.
pub fn find(sherd_count: SherdCount, joins: [Join]) -> Matching fails Senseless {
  Matching { offers: suitor.final_offers(Layout.new(sherd_count), joins) }
}

pub fn Matching.sherd_count(self) -> Size { @offers.size }

// Returns the sherd that this one is paired with, or none if it was left single.
pub fn Matching.partner(self, sherd: Int) -> Sherd? {
  require 0 <= sherd < @sherd_count()

  tested claim if result is some(other) { other != sherd and other < @sherd_count() }

  if @offers[sherd] == no_bid { none } else { other_of(@offers[sherd]) }
}

// Returns each pair once, with its lower sherd as `a`, in the order of `a`.
pub fn Matching.pairs(self) -> List<Join> {
  part_count = @offers.size.ceil_div(part_size)
  counts = parallel.filled_by(part_count, part => {
    count_pairs(@offers.chunk_up_to(part, part_size), part * part_size)
  })

  var bounds: List<Int> = [0]
  for part, count in counts { bounds.push(bounds[part] + count) }

  var pairs = parallel.filled_by(bounds[part_count], _ => Join { a: 0, b: 0, score: 0 })
  parallel.parts(edit pairs, bounds, (part, edit own) => {
    list_pairs(@offers.chunk_up_to(part, part_size), part * part_size, edit own)
  })

  pairs
}

// How many sherds' pairs a thread lists at a time.
const part_size = 1 << 15

// Whether a sherd is the lower one of a pair.
inline fn leads_a_pair(sherd: Sherd, offer: Bid) -> Bool {
  (offer != no_bid) & (sherd < other_of(offer))
}

// `offers` are those of the sherds from `first` on.
simd fn count_pairs(offers: [Bid], first: Size) -> Int {
  require first + offers.size <= nobody

  var count = 0
  for i, offer in offers { count += Int(leads_a_pair(u32(first + i), offer)) }
  count
}

fn list_pairs(offers: [Bid], first: Size, edit pairs: [Join]) {
  // No branch could guess who leads a pair, so each sherd is stored, and only counted if it does.
  var count = 0
  for i, offer in offers {
    if count == pairs.size { return }
    sherd = u32(first + i)
    pairs[count] = Join { a: sherd, b: other_of(offer), score: score_of(offer) }
    count += Int(leads_a_pair(sherd, offer))
  }
}

// These two have to require what Matching claims, for as long as that's only tested.
pub proof fn partners_are_mutual(matching: Matching, sherd: Int, other: Sherd) {
  require 0 <= sherd < matching.sherd_count(), matching.partner(sherd) == other
  require is_mutual(matching.offers, sherd)

  claim matching.partner(other) is some(back) and back == sherd
}

pub proof fn no_sherd_has_two_partners(matching: Matching, x: Int, y: Int, other: Sherd) {
  require 0 <= x < matching.sherd_count(), 0 <= y < matching.sherd_count()
  require matching.partner(x) == other, matching.partner(y) == other
  require is_mutual(matching.offers, x), is_mutual(matching.offers, y)

  claim x == y
}
