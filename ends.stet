// Joins between particular edges of sherds, which vessels are assembled from.
import ./ranking { Score, Sherd }

// One of a sherd's broken edges, which are numbered from 0.
pub data End { sherd: Sherd, edge: u8 }

// Two edges that might fit together. It doesn't matter which of them is `a`.
pub data EdgeJoin { a: End, b: End, score: Score }

// The most sherds that a vessel may have.
pub type Limit = Int where it >= 1

// An end's place in the order of ends, which is by sherd and then by edge.
pub inline fn End.place(self) -> Int { Int(@sherd) * 256 + @edge }

pub inline fn EdgeJoin.lower_end_first(self) -> EdgeJoin {
  if @a.place() < @b.place() { self } else { EdgeJoin { a: @b, b: @a, score: @score } }
}
