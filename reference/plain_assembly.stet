// The plain method of assembling vessels, written from the owner's words. It's what the tests
// compare `assemble` with, so it must share no logic with that.
import ../ends { EdgeJoin, End, Limit }
import ../ranking { Score, Sherd }

pub data Answer { kept: List<EdgeJoin>, set_aside: List<EdgeJoin>, vessels: List<List<Sherd>> }

// The joins have to make sense.
pub fn assemble(
  sherd_count: Size,
  candidates: [EdgeJoin],
  glued: [EdgeJoin],
  limit: Limit,
  minimum: Score = 0,
) -> Answer {
  var table_top = TableTop {
    piles: List.filled_by(sherd_count, sherd => [u32(sherd)].list()),
    pile_of: List.filled_by(sherd_count, sherd => sherd),
  }

  var kept = glued.map(lower_end_first), set_aside = List<EdgeJoin>()
  for join in glued { table_top.put_together(join) }
  for join in chosen(candidates, glued, minimum) {
    (x, y) = (table_top.pile_of[join.a.sherd], table_top.pile_of[join.b.sherd])
    if x == y or table_top.piles[x].size + table_top.piles[y].size <= limit {
      table_top.put_together(join)
      kept.push(join)
    } else {
      set_aside.push(join)
    }
  }

  kept.sort_by(join => order(join.a))
  var vessels = table_top.piles.filter(pile => not pile.is_empty()).map(pile => pile.sorted())
  vessels.sort_by(vessel => vessel[0])
  Answer { kept, set_aside, vessels }
}

// Goes down the ranking, and takes each candidate that reaches the minimum and whose two edges are
// both free.
pub fn chosen(candidates: [EdgeJoin], glued: [EdgeJoin], minimum: Score = 0) -> List<EdgeJoin> {
  var ranked = candidates.map(lower_end_first)
  ranked.sort_by(join => (-Int(join.score), order(join.a), order(join.b)))

  var used = Set<End>(), taken = List<EdgeJoin>()
  for join in glued { used.extend([join.a, join.b]) }
  for join in ranked {
    if join.score < minimum or used.has(join.a) or used.has(join.b) { continue }
    used.extend([join.a, join.b])
    taken.push(join)
  }

  taken
}

fn order(end: End) -> (Sherd, u8) { (end.sherd, end.edge) }

fn lower_end_first(join: EdgeJoin) -> EdgeJoin {
  if order(join.a) < order(join.b) { join } else { EdgeJoin { ..join, a: join.b, b: join.a } }
}

// Each vessel is a pile of sherds.
data TableTop { piles: List<List<Sherd>>, pile_of: List<Int> }

// Moves the smaller pile onto the larger.
fn TableTop.put_together(edit self, join: EdgeJoin) {
  (x, y) = (@pile_of[join.a.sherd], @pile_of[join.b.sherd])
  if x == y { return }
  (from, to) = if @piles[x].size < @piles[y].size { (x, y) } else { (y, x) }
  for sherd in @piles[from].take() {
    @piles[to].push(sherd)
    @pile_of[sherd] = to
  }
}
