// The matcher's answer.
import parallel
import ./greedy_rule { is_greedy, is_taken_or_beaten }
import ./offer_terms
import ./pairing_refusals { Senseless }
import ./ranking {
  Arc, Bid, Join, Score, Sherd, SherdCount, join_of, no_bid, nobody, other_of, reaching, score_of,
}
import ./shares { Layout }
import ./suitor

// Says which sherd is paired with which.
pub type Matching { offers: List<Bid> } where offers.size <= nobody
  claim every sherd in 0..@offers.size { is_mutual(@offers, sherd) }

Matching is Equal

// Whether a sherd is single, or has a partner that names it in return, with the same score.
fn is_mutual(offers: [Bid], sherd: Int) -> Bool {
  offer = offers.get(sherd) else return false
  if offer == no_bid { return true }
  returned = offers.get(other_of(offer)) else return false
  other_of(offer) != sherd
    and returned != no_bid
    and other_of(returned) == sherd
    and score_of(returned) == score_of(offer)
}

// Runs the matcher on the joins that reach the minimum. Its final offers are mutual.
pub fn find(sherd_count: SherdCount, joins: [Join], minimum: Score) -> Matching fails Senseless {
  claim succeeds == ranking.are_sensible(sherd_count, joins)
  claim if succeeds { result.sherd_count() == sherd_count }
  claim if succeeds { is_greedy(result.pairs(), reaching(joins, minimum)) }

  offers = suitor.final_offers(Layout.new(sherd_count), joins, minimum)
  proof final_offers_are_greedy(reaching(joins, minimum), offers)
  Matching { offers }
}

pub fn Matching.sherd_count(self) -> Size { @offers.size }

// Returns the sherd that this one is paired with, or none if it was left single.
pub fn Matching.partner(self, sherd: Int) -> Sherd? {
  require 0 <= sherd < @sherd_count()

  claim if result is some(other) { other != sherd and other < @sherd_count() }

  if @offers[sherd] == no_bid { none } else { other_of(@offers[sherd]) }
}

// Whether this join was taken, whichever way round it's written.
pub spec fn Matching.has(self, join: Join) -> Bool {
  join.a < @offers.size and @partner(join.a) == join.b and score_of(@offers[join.a]) == join.score
}

// Returns each pair once, with its lower sherd as `a`, in the order of `a`.
pub fn Matching.pairs(self) -> List<Join> {
  claim every join: Join { result.has(join) == (join.a < join.b and @has(join)) }
  claim every j in 0..result.size {
    every i in 0..j { result[i].a < result[j].a }
  }

  claim never panics
  claim terminates

  proof lists_each_pair_in_order(@offers, @offers.size)
  all_pairs(@offers)
}

// How many sherds' pairs a thread lists at a time.
const part_size = 1 << 15

fn all_pairs(offers: [Bid]) -> List<Join> {
  require offers.size <= nobody
  claim result == pairs_led_by(offers, 0, offers.size)

  part_count = offers.size.ceil_div(part_size)
  counts = parallel.filled_by(part_count, part => {
    count_pairs(offers, part_start(offers, part), part_start(offers, part + 1))
  })

  var bounds: List<Int> = [0]
  for part, count in counts {
    invariant bounds.size == part + 1
    invariant every k in 0..=part {
      bounds[k] == pairs_led_by(offers, 0, part_start(offers, k)).size
    }

    proof parts_join_up(offers, 0, part_start(offers, part), part_start(offers, part + 1))
    bounds.push(bounds[part] + count)
  }

  prove every k in 1..bounds.size { 0 <= bounds[k - 1] <= bounds[k] <= bounds[part_count] } by {
    parts_join_up(offers, 0, part_start(offers, k - 1), part_start(offers, k))
    parts_join_up(offers, 0, part_start(offers, k), offers.size)
  }

  var pairs = parallel.filled_by(bounds[part_count], _ => Join { a: 0, b: 0, score: 0 })
  parallel.parts(edit pairs, bounds, (part, edit own) => {
    invariant pairs[..bounds[part]] == pairs_led_by(offers, 0, part_start(offers, part))

    proof parts_join_up(offers, 0, part_start(offers, part), part_start(offers, part + 1))
    list_pairs(offers, part_start(offers, part), part_start(offers, part + 1), edit own)
  })

  pairs
}

inline fn part_start(offers: [Bid], part: Int) -> Size { min(part * part_size, offers.size) }

// Whether a sherd is the lower one of a pair.
inline fn leads_a_pair(sherd: Sherd, offer: Bid) -> Bool {
  (offer != no_bid) & (sherd < other_of(offer))
}

// The pairs whose lower sherds are in `from..to`.
spec fn pairs_led_by(offers: [Bid], from: Int, to: Int) -> [Join] {
  require 0 <= from <= to <= offers.size <= nobody
  claim result.size <= to - from

  if to == from { return [] }
  last = u32(to - 1)
  earlier = pairs_led_by(offers, from, to - 1)
  if leads_a_pair(last, offers[last]) { earlier + [join_of(last, offers[last])] } else { earlier }
}

simd fn count_pairs(offers: [Bid], from: Size, to: Size) -> Int {
  require from <= to <= offers.size <= nobody
  claim result == pairs_led_by(offers, from, to).size

  var count = 0
  for sherd in from..to { count += Int(leads_a_pair(u32(sherd), offers[sherd])) }

  count
}

fn list_pairs(offers: [Bid], from: Size, to: Size, edit pairs: [Join]) {
  require from <= to <= offers.size <= nobody
  proved require pairs.size == pairs_led_by(offers, from, to).size
  claim pairs == pairs_led_by(offers, from, to)

  // No branch could guess who leads a pair, so each sherd is stored, and only counted if it does.
  var count = 0
  for sherd in from..to {
    invariant 0 <= count <= pairs.size and pairs[..count] == pairs_led_by(offers, from, sherd)

    proof parts_join_up(offers, from, sherd, to)
    if count == pairs.size { return }
    pairs[count] = join_of(u32(sherd), offers[sherd])
    count += Int(leads_a_pair(u32(sherd), offers[sherd]))
  }
}

proof fn parts_join_up(offers: [Bid], from: Int, middle: Int, to: Int) {
  require 0 <= from <= middle <= to <= offers.size <= nobody
  claim pairs_led_by(offers, from, to)
    == pairs_led_by(offers, from, middle) + pairs_led_by(offers, middle, to)
}

proof fn lists_each_pair_in_order(offers: [Bid], to: Int) {
  require 0 <= to <= offers.size <= nobody

  spec pairs = pairs_led_by(offers, 0, to)
  claim every join: Join {
    pairs.has(join)
      == (join.a < to
        and join.a < join.b
        and offers[join.a] != no_bid
        and join == join_of(join.a, offers[join.a]))
  }

  claim every j in 0..pairs.size {
    pairs[j].a < to and every i in 0..j { pairs[i].a < pairs[j].a }
  }

  if to > 0 { lists_each_pair_in_order(offers, to - 1) }
}

pub proof fn partners_are_mutual(matching: Matching, sherd: Int, other: Sherd) {
  require 0 <= sherd < matching.sherd_count(), matching.partner(sherd) == other

  claim matching.partner(other) is some(back) and back == sherd
}

pub proof fn no_sherd_has_two_partners(matching: Matching, x: Int, y: Int, other: Sherd) {
  require 0 <= x < matching.sherd_count(), 0 <= y < matching.sherd_count()
  require matching.partner(x) == other, matching.partner(y) == other

  claim x == y
}

proof fn final_offers_are_greedy(joins: [Join], offers: [Bid]) {
  require offers.size <= nobody,
    ranking.are_sensible(offers.size, joins),
    offer_terms.are_final(joins, offers)

  spec pairs = pairs_led_by(offers, 0, offers.size)

  claim every sherd in 0..offers.size { is_mutual(offers, sherd) }
  claim is_greedy(pairs, joins)

  lists_each_pair_in_order(offers, offers.size)
  prove every join in joins { is_taken_or_beaten(join, pairs) } by {
    an_offer_beats_worse_joins(joins, offers, join, join)
    an_offer_beats_worse_joins(joins, offers, join, ranking.turned_around(join))
  }
}

proof fn an_offer_beats_worse_joins(joins: [Join], offers: [Bid], join: Join, arc: Arc) {
  require offers.size <= nobody,
    ranking.are_sensible(offers.size, joins),
    offer_terms.are_final(joins, offers)
  require ranking.is_sensible(offers.size, arc), arc == join or arc == ranking.turned_around(join)

  spec pairs = pairs_led_by(offers, 0, offers.size)

  claim if offers[arc.a] >= ranking.bid(arc.score, arc.b) { is_taken_or_beaten(join, pairs) }

  lists_each_pair_in_order(offers, offers.size)
  pair = join_of(arc.a, offers[arc.a])
  prove offers[arc.a] == no_bid or ranking.lists(pairs, pair)
}
