// Keeps track of which sherds are in one vessel while joins are added, as a union-find.

must only panic explicitly

import ./ends { EdgeJoin, Limit }
import ./ranking { Sherd, SherdCount }

// Each vessel is a tree, whose root is its lowest sherd.
pub type Forest { nodes: List<Node> }

// A root is its own parent, and only a root's `size` is up to date.
data Node { parent: Sherd, size: u32 }

pub fn Forest.new(sherd_count: SherdCount) -> Forest {
  Forest { nodes: List.filled_by(sherd_count, sherd => Node { parent: u32(sherd), size: 1 }) }
}

// Adds joins, however large they make a vessel.
pub fn Forest.glue(edit self, glued: [EdgeJoin]) {
  for join in glued {
    (x, y) = (@root(join.a.sherd), @root(join.b.sherd))
    if x != y { @merge(x, y) }
  }
}

pub data Sifted { kept: List<EdgeJoin>, set_aside: List<EdgeJoin> }

// How many joins ahead to start fetching.
const prefetch_distance = 16

// Adds each join in turn, unless it would merge two vessels into one that exceeds the limit.
pub fn Forest.sift(edit self, chosen: [EdgeJoin], limit: Limit) -> Sifted {
  var kept = List<EdgeJoin>(), set_aside = List<EdgeJoin>()
  for at, join in chosen {
    if chosen.get(at + prefetch_distance) is some(later) {
      @nodes.prefetch(later.a.sherd)
      @nodes.prefetch(later.b.sherd)
    }

    if @try_to_add(join, limit) { kept.push(join) } else { set_aside.push(join) }
  }

  Sifted { kept, set_aside }
}

fn Forest.try_to_add(edit self, join: EdgeJoin, limit: Limit) -> Bool {
  (x, y) = (@root(join.a.sherd), @root(join.b.sherd))
  if x == y { return true }
  if Int(@nodes[x].size) + @nodes[y].size > limit { return false }
  @merge(x, y)
  true
}

// It halves the path as it goes, so that no order of joins can keep the trees deep.
fn Forest.root(edit self, sherd: Sherd) -> Sherd {
  var at = sherd
  while @nodes[at].parent != at {
    grandparent = @nodes[@nodes[at].parent].parent
    @nodes[at].parent = grandparent
    at = grandparent
  }

  at
}

fn Forest.merge(edit self, x: Sherd, y: Sherd) {
  (lower, higher) = (min(x, y), max(x, y))
  @nodes[lower].size += @nodes[higher].size
  @nodes[higher].parent = lower
}

// Returns, for each sherd, the lowest one in its vessel.
pub fn Forest.lowest_sherds(self) -> List<Sherd> {
  var lowest = List<Sherd>()
  lowest.reserve_exact(@nodes.size)
  for sherd, node in @nodes {
    lowest.push(if node.parent == sherd { node.parent } else { lowest[node.parent] })
  }

  lowest
}
