import random
import ./assembly_refusals
import ./finds { joins, random_find }
import ./reference/plain_assembly

fn chosen(edge_counts: [u8], candidates: [EdgeJoin], glued: [EdgeJoin]) -> List<EdgeJoin> {
  edges = Edges.of(edge_counts) else panic("refused")
  assembly_refusals.check_candidates(edges, candidates)
  choose(
    edges,
    candidates,
    assembly_refusals.glued_edges(edges, glued),
    proof_only(glued),
    minimum: 0,
  )
}

test "a candidate that wants a glued edge doesn't stand in another's way" {
  candidates = joins("0.0-2.0 (99), 3.0-2.0 (1)")
  expect chosen([1, 1, 1, 1], candidates, joins("0.0-1.0 (0)")) == joins("2.0-3.0 (1)")
}

test "ties are ranked by sherd before edge" {
  candidates = joins("2.0-1.0 (5), 2.0-0.254 (5), 3.0-1.0 (5), 3.1-2.1 (4294967295)")
  expect chosen([255, 1, 2, 2], candidates, [])
    == joins("2.1-3.1 (4294967295), 0.254-2.0 (5), 1.0-3.0 (5)")
}

test "random candidates are chosen as the plain method chooses them" (seed: Int) {
  var rng = random.new(seed)
  find = random_find(edit rng, 40)
  expect chosen(find.edge_counts, find.candidates, find.glued)
    == plain_assembly.chosen(find.candidates, find.glued)
}
