// An imaginary excavation, for trying the matcher at any size.
//
// Each pot broke into rings of sherds. The two sherds along a break once had the same profile, but
// each has since been worn by its own amount. The sherds were then numbered in a random order. The
// candidate joins are the real ones, mixed with about as many between strangers.

pub module

import parallel
import random
import ./sherds { EdgeJoin, End, Join, Score, Sherd, SherdCount }

const sherds_per_ring = 8
const rings_per_pot = 6
const sherds_per_pot = sherds_per_ring * rings_per_pot

// The depth of a broken edge, at evenly spaced points along it.
pub type Profile = [u8; 8]

pub const perfect_score: Score = 8 * 255 * 255

// Scores two edges by least squares.
pub inline fn agreement(x: Profile, y: Profile) -> Score {
  claim result <= perfect_score
  claim (result == perfect_score) == (x == y)

  var misfit = 0
  for k in 0..8 { misfit += (Int(x[k]) - Int(y[k])) * (Int(x[k]) - Int(y[k])) }
  u32(perfect_score - misfit)
}

// A sherd's place is where it was before the pots broke, counted ring by ring and pot by pot.
pub type Dig { pub readonly joins: List<Join>, places: List<u32> }

// Returns the same dig whenever it's given the same numbers. It has four joins for each sherd, so a
// sherd has eight candidates on average. A lone sherd has none. The last pot may be incomplete.
pub fn Dig.new(sherd_count: SherdCount, seed: Int) -> Dig {
  claim result.sherd_count() == sherd_count

  var rng = random.new(seed), sherds = List.filled_by(sherd_count, place => u32(place))
  rng.shuffle(edit sherds)
  site = Site { sherd_count, salt: rng.next() }

  // Each sherd's right and lower edges are tried against the real neighbour and against a stranger.
  var joins = parallel.filled_by(if sherd_count < 2 { 0 } else { 4 * sherd_count }, i => {
    place = i / 4
    direction = direction_of(i)
    real = if i % 4 < 2 { site.neighbour(place, direction) } else { none }
    other = real else site.stranger(place, i)
    Join { a: u32(place), b: u32(other), score: site.score(place, other, direction) }
  })

  // Turning places into sherd numbers has a short loop to itself, so that its cache misses overlap.
  joins.parallel_each((_, edit join) => { (join.a, join.b) = (sherds[join.a], sherds[join.b]) })

  var places = List<u32>.filled(sherd_count, 0)
  for place, sherd in sherds { places[sherd] = u32(place) }
  Dig { joins, places }
}

pub fn Dig.sherd_count(self) -> Size { @places.size }

// Whether two sherds really shared a break, which the matcher is never told.
pub fn Dig.were_neighbours(self, a: Sherd, b: Sherd) -> Bool {
  require a < @sherd_count(), b < @sherd_count()

  Direction.all.any(direction => {
    next_place(@places[a], direction) == Int(@places[b])
      or next_place(@places[b], direction) == Int(@places[a])
  })
}

// Every sherd has four edges. From 0 to 3, they're its right, lower, left and upper ones.
pub fn Dig.edge_counts(self) -> List<u8> { List<u8>.filled(@sherd_count(), 4) }

// Returns the same candidates as `joins`, with the edges that were compared.
pub fn Dig.edge_joins(self) -> List<EdgeJoin> {
  parallel.filled_by(@joins.size, i => {
    (join, direction) = (@joins[i], direction_of(i))
    EdgeJoin {
      a: End { sherd: join.a, edge: direction.own_edge },
      b: End { sherd: join.b, edge: direction.facing_edge },
      score: join.score,
    }
  })
}

// Whether two ends were really the two sides of one break.
pub fn Dig.were_joined(self, a: End, b: End) -> Bool {
  require a.sherd < @sherd_count(), b.sherd < @sherd_count()

  @leads_to(a, b) or @leads_to(b, a)
}

fn Dig.leads_to(self, own: End, facing: End) -> Bool {
  Direction.all.any(direction => {
    own.edge == direction.own_edge
      and facing.edge == direction.facing_edge
      and next_place(@places[own.sherd], direction) == Int(@places[facing.sherd])
  })
}

table Direction | own_edge: u8 | facing_edge: u8 {
  right         | 0            | 2
  down          | 1            | 3
}

// The direction in which the join at this position looks from its `a`.
inline fn direction_of(position: Int) -> Direction {
  if position % 2 == 0 { :right } else { :down }
}

// A ring closes on itself, but there's nothing below a pot's lowest ring.
inline fn next_place(place: Int, direction: Direction) -> Int? {
  match direction {
    :right => place - place % sherds_per_ring + (place + 1) % sherds_per_ring
    :down => {
      below = place + sherds_per_ring
      if below / sherds_per_pot == place / sherds_per_pot { below } else { none }
    }
  }
}

// Everything about a sherd is a hash of its place, so no edge is stored and threads share nothing.
type Site { sherd_count: SherdCount, salt: u64 }
type Feature = crack | wear | own_damage | facing_damage | stranger

inline fn Site.neighbour(self, place: Int, direction: Direction) -> Int? {
  other = try next_place(place, direction)
  if other < @sherd_count { other } else { none }
}

// Picks any place but this one.
inline fn Site.stranger(self, place: Int, draw: Int) -> Int {
  other = Int(@noise(:stranger, draw).mul_high(u64(@sherd_count - 1)))
  other + Int(other >= place)
}

// Scores the sherd at `other` as the one that's to the right of the sherd at `place`, or below it.
inline fn Site.score(self, place: Int, other: Int, direction: Direction) -> Score {
  // A break is named after the sherd to its right or below it. A pot's foot has a name to itself.
  facing = 2 * other + Int(direction)
  own = 2 * (next_place(place, direction) else place + (1 << 33)) + Int(direction)
  agreement(@edge(place, own, :own_damage), @edge(other, facing, :facing_damage))
}

// Blends a break's profile with random damage. Most sherds have a little, and a few are ruined.
inline fn Site.edge(self, place: Int, crack: Int, side: Feature) -> Profile {
  fresh = @noise(:crack, crack).le_bytes()
  damage = @noise(side, crack).le_bytes()
  exposure = Int(@noise(:wear, place) >> 56)
  wear = exposure * exposure / 256

  var profile = [u8(0); 8]
  for k in 0..8 {
    profile[k] = u8((Int(fresh[k]) * (256 - wear) + Int(damage[k]) * wear) / 256)
  }

  profile
}

// This is SplitMix64's mixing function.
inline fn Site.noise(self, feature: Feature, index: Int) -> u64 {
  var n = @salt +% u64(index * Feature.all.size + Int(feature)) *% 0x9e37_79b9_7f4a_7c15
  n = (n ^ (n >> 30)) *% 0xbf58_476d_1ce4_e5b9
  n = (n ^ (n >> 27)) *% 0x94d0_49bb_1331_11eb
  n ^ (n >> 31)
}
