// Checks every part of an assembly against the plain method's answer.
import ../sherds { Assembly, End }
import ./plain_assembly { Answer }

pub type Mismatch = kept | set_aside | attachments | vessels | vessel_numbers

pub fn check(found: Assembly, edge_counts: [u8], expected: Answer) fails Mismatch {
  if found.kept != expected.kept { fail :kept }
  if found.set_aside != expected.set_aside { fail :set_aside }

  // The ends of each kept join name each other, and no other edge is attached.
  var attached = 0
  for sherd, count in edge_counts {
    for edge in 0..count {
      attached += Int(found.attached_to(End { sherd: u32(sherd), edge: u8(edge) }) is not none)
    }
  }

  if attached != 2 * expected.kept.size { fail :attachments }
  for join in expected.kept {
    if found.attached_to(join.a) != join.b { fail :attachments }
    if found.attached_to(join.b) != join.a { fail :attachments }
  }

  if found.vessel_count() != expected.vessels.size { fail :vessels }
  for number, vessel in expected.vessels {
    if found.sherds_of(number) != vessel { fail :vessels }
    if vessel.any(sherd => found.vessel_of(sherd) != number) { fail :vessel_numbers }
  }
}
