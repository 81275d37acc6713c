// Keeps track of which sherds are in one vessel while joins are added, as a union-find.

must only panic explicitly

import ./assembly_rule {
  all_alone, are_within, fits, is_grouping, kept_from, merged, set_aside_from, size_from, with_join,
  with_joins,
}
import ./ends { EdgeJoin, Limit }
import ./ranking { Sherd, SherdCount, nobody }

// Each vessel is a tree, whose root is its lowest sherd.
pub type Forest { nodes: List<Node>, lowest: ProofOnly<List<Int>> }
  claim are_trees_of(@nodes, @lowest)

// A root is its own parent, and only a root's `size` is up to date.
data Node { parent: Sherd, size: u32 }

spec fn are_trees_of(nodes: [Node], lowest: [Int]) -> Bool {
  nodes.size == lowest.size
    and nodes.size <= nobody
    and is_grouping(lowest)
    and every sherd, node in nodes {
      lowest[sherd] <= node.parent <= sherd
        and lowest[node.parent] == lowest[sherd]
        and if node.parent == sherd {
          lowest[sherd] == sherd and node.size == size_from(lowest, sherd)
        }
    }
}

pub spec fn Forest.grouping(self) -> [Int] { @lowest }

pub fn Forest.new(sherd_count: SherdCount) -> Forest {
  claim result.grouping() == all_alone(sherd_count)

  nodes = List.filled_by(sherd_count, sherd => Node { parent: u32(sherd), size: 1 })
  Forest { nodes, lowest: proof_only(all_alone(sherd_count)) }
}

// Adds joins, however large they make a vessel.
pub fn Forest.glue(edit self, glued: [EdgeJoin]) {
  proved require are_within(@grouping().size, glued)
  claim @grouping() == with_joins((old self).grouping(), glued)

  for at, join in glued {
    invariant @grouping() == with_joins((old self).grouping(), glued[..at])

    (x, y) = (@root(join.a.sherd), @root(join.b.sherd))
    if x != y { @merge(x, y) }
  }
}

pub data Decided { kept: List<EdgeJoin>, set_aside: List<EdgeJoin> }

// How many joins ahead to start fetching.
const prefetch_distance = 16

// Adds each join in turn, unless it would merge two vessels into one that exceeds the limit.
pub fn Forest.add_within_limit(edit self, chosen: [EdgeJoin], limit: Limit) -> Decided {
  proved require are_within(@grouping().size, chosen)
  spec start = (old self).grouping()
  claim result.kept == kept_from(start, chosen, limit)
  claim result.set_aside == set_aside_from(start, chosen, limit)
  claim @grouping() == with_joins(start, result.kept)

  var kept = List<EdgeJoin>(), set_aside = List<EdgeJoin>()
  for at, join in chosen {
    // So far, both lists are just what the rule gives.
    invariant kept == kept_from(start, chosen[..at], limit)
    invariant set_aside == set_aside_from(start, chosen[..at], limit)
    invariant @grouping() == with_joins(start, kept)

    if chosen.get(at + prefetch_distance) is some(later) {
      @nodes.prefetch(later.a.sherd)
      @nodes.prefetch(later.b.sherd)
    }

    if @try_to_add(join, limit) { kept.push(join) } else { set_aside.push(join) }
  }

  Decided { kept, set_aside }
}

fn Forest.try_to_add(edit self, join: EdgeJoin, limit: Limit) -> Bool {
  proved require join.a.sherd < @nodes.size, join.b.sherd < @nodes.size
  spec before = (old self).grouping()
  claim result == fits(before, join, limit)
  claim @grouping() == if result { with_join(before, join) } else { before }

  (x, y) = (@root(join.a.sherd), @root(join.b.sherd))
  if x == y { return true }
  if Int(@nodes[x].size) + @nodes[y].size > limit { return false }
  @merge(x, y)
  true
}

// It halves the path as it goes, so that no order of joins can keep the trees deep.
fn Forest.root(edit self, sherd: Sherd) -> Sherd {
  proved require sherd < @nodes.size
  claim @grouping() == (old self).grouping() and result == @grouping()[sherd]

  var at = sherd
  while @nodes[at].parent != at {
    invariant are_trees_of(@nodes, @lowest) and at <= sherd and @lowest[at] == @lowest[sherd]
    decreases at

    grandparent = @nodes[@nodes[at].parent].parent
    @nodes[at].parent = grandparent
    at = grandparent
  }

  at
}

fn Forest.merge(edit self, x: Sherd, y: Sherd) {
  proved require x != y, @grouping().get(x) == Int(x), @grouping().get(y) == Int(y)
  claim @grouping() == merged((old self).grouping(), x, y)

  (lower, higher) = (min(x, y), max(x, y))
  @nodes[lower].size += @nodes[higher].size
  @nodes[higher].parent = lower
  @lowest = proof_only(merged(@lowest, x, y))
}

// Returns, for each sherd, the lowest one in its vessel.
pub fn Forest.lowest_sherds(self) -> List<Sherd> {
  claim result.map(sherd => Int(sherd)) == @grouping() and is_grouping(@grouping())

  var lowest = List<Sherd>()
  lowest.reserve_exact(@nodes.size)
  for sherd, node in @nodes {
    invariant lowest.size == sherd and every done in 0..sherd { lowest[done] == @lowest[done] }

    lowest.push(if node.parent == sherd { node.parent } else { lowest[node.parent] })
  }

  lowest
}
