// Times `assemble`, and checks its answer against the plain method's.
import ../sherds { Assembly, EdgeJoin, End, Limit, Score }
import ./plain_assembly { Answer }

// This catches work that has blown up. test/speed.stet has a close limit.
const time_limit = 60s

pub type Mismatch = kept | set_aside | attachments | vessels | vessel_numbers | too_slow

pub data Collection { edge_counts: List<u8>, candidates: List<EdgeJoin>, glued: List<EdgeJoin> }

pub type Expected { given: Collection, limit: Limit, minimum: Score, answer: Answer }

pub fn Expected.new(take given: Collection, limit: Limit, minimum: Score = 0) -> Expected {
  answer =
    plain_assembly.assemble(given.edge_counts.size, given.candidates, given.glued, limit, minimum)
  Expected { given, limit, minimum, answer }
}

pub fn Expected.check(self, title: Str) {
  start = Clock.monotonic()
  found = sherds.assemble(@given.edge_counts, @given.candidates, @given.glued, @limit, @minimum)
  took = Clock.monotonic() - start
  Console.print("{title}: {found.vessel_count().with_commas()} vessels in {took.ms()} ms")
  check(found, @given.edge_counts, @answer)
  if took > time_limit { fail Mismatch.too_slow }
}

// Checks every part of an assembly.
pub fn check(found: Assembly, edge_counts: [u8], expected: Answer) fails Mismatch {
  if found.kept != expected.kept { fail :kept }
  if found.set_aside != expected.set_aside { fail :set_aside }

  // The ends of each kept join name each other, and no other edge is attached.
  var attached = 0
  for sherd, count in edge_counts {
    for edge in 0..count {
      attached += Int(found.attached_to(End { sherd: u32(sherd), edge: u8(edge) }) is not none)
    }
  }

  if attached != 2 * expected.kept.size { fail :attachments }
  for join in expected.kept {
    if found.attached_to(join.a) != join.b { fail :attachments }
    if found.attached_to(join.b) != join.a { fail :attachments }
  }

  if found.vessel_count() != expected.vessels.size { fail :vessels }
  for number, vessel in expected.vessels {
    if found.sherds_of(number) != vessel { fail :vessels }
    if vessel.any(sherd => found.vessel_of(sherd) != number) { fail :vessel_numbers }
  }
}
