// Joins between particular edges of sherds, which vessels are assembled from.
import ./ranking { Score, Sherd }

// One of a sherd's broken edges, which are numbered from 0.
pub data End { sherd: Sherd, edge: u8 }

// Two edges that might fit together. It doesn't matter which of them is `a`.
pub data EdgeJoin { a: End, b: End, score: Score }

// The most sherds that a vessel may have.
pub type Limit = Int where it >= 1

// An end's place in the order of ends, which is by sherd and then by edge.
pub inline fn End.place(self) -> Int { Int(@sherd) * 256 + @edge }

pub inline fn EdgeJoin.lower_end_first(self) -> EdgeJoin {
  claim result == upright(self)

  if @a.place() < @b.place() { self } else { EdgeJoin { a: @b, b: @a, score: @score } }
}

pub spec fn is_below(x: End, y: End) -> Bool {
  x.sherd < y.sherd or (x.sherd == y.sherd and x.edge < y.edge)
}

// A join is upright if its lower end is `a`.
pub spec fn upright(join: EdgeJoin) -> EdgeJoin {
  if is_below(join.a, join.b) { join } else { EdgeJoin { a: join.b, b: join.a, score: join.score } }
}

pub spec fn is_known(edge_counts: [u8], end: End) -> Bool {
  end.sherd < edge_counts.size and end.edge < edge_counts[end.sherd]
}

pub spec fn is_sensible(edge_counts: [u8], join: EdgeJoin) -> Bool {
  is_known(edge_counts, join.a) and is_known(edge_counts, join.b) and join.a.sherd != join.b.sherd
}

pub spec fn are_sensible(edge_counts: [u8], joins: [EdgeJoin]) -> Bool {
  every join in joins { is_sensible(edge_counts, join) }
}

// The joins that score at least the minimum.
pub spec fn reaching(joins: [EdgeJoin], minimum: Score) -> [EdgeJoin] {
  joins.filter(join => join.score >= minimum)
}

pub spec fn is_used(end: End, joins: [EdgeJoin]) -> Bool {
  any join in joins { join.a == end or join.b == end }
}

pub spec fn share_an_edge(x: EdgeJoin, y: EdgeJoin) -> Bool {
  x.a == y.a or x.a == y.b or x.b == y.a or x.b == y.b
}

// Whether no edge is in two of these joins.
pub spec fn are_apart(joins: [EdgeJoin]) -> Bool {
  every j in 0..joins.size {
    every i in 0..j { not share_an_edge(joins[i], joins[j]) }
  }
}
