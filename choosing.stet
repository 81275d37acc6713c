// Chooses among the candidates, by having the matcher pair edges as it otherwise pairs sherds.

must only panic explicitly

import parallel
import ./edges { Edges }
import ./ends { EdgeJoin }
import ./matching
import ./ranking { Join }
import ./sherd_set { SherdSet }

// Returns the candidates that the greedy method takes once the `glued` edges are out of use. They
// come best first, each with its lower end as `a`.
pub fn choose(edges: Edges, candidates: [EdgeJoin], glued: SherdSet) -> List<EdgeJoin> {
  var chosen = by_end(edges, pair_edges(edges, candidates, glued))

  // No two of these have the same lower end, so their higher ends never have to break a tie.
  parallel.sort_with(edit chosen, (x, y) => {
    x.score > y.score or (x.score == y.score and x.a.place() < y.a.place())
  })

  chosen
}

fn pair_edges(edges: Edges, candidates: [EdgeJoin], glued: SherdSet) -> List<Join> {
  open = parallel.filter(by_number(edges, candidates), join => {
    not glued.has(join.a) and not glued.has(join.b)
  })

  found = matching.find(edges.total, open) catch _ { never }
  found.pairs()
}

fn by_number(edges: Edges, joins: [EdgeJoin]) -> List<Join> {
  parallel.map(joins, join => {
    Join { a: edges.number_of(join.a), b: edges.number_of(join.b), score: join.score }
  })
}

fn by_end(edges: Edges, joins: [Join]) -> List<EdgeJoin> {
  all = edges.all_ends()
  parallel.map(joins, join => EdgeJoin { a: all[join.a], b: all[join.b], score: join.score })
}
