import random
import ./finds { end, joins, random_find }
import ./graphs { random_graph, random_minimum }
import ./reference/compare_assembly
import ./reference/plain_assembly
import ./sherds { assemble }

fn Assembly.all_vessels(self) -> List<List<Sherd>> {
  List.filled_by(@vessel_count(), vessel => @sherds_of(vessel).list())
}

test "a ring closes at the limit" {
  candidates = joins("0.0-1.0 (90), 1.1-2.0 (80), 2.1-0.1 (70), 3.0-1.1 (75)")
  found = assemble([2, 2, 2, 1], candidates, [], limit: 3)
  expect found.kept == joins("0.0-1.0 (90), 0.1-2.1 (70), 1.1-2.0 (80)")
  expect found.set_aside.is_empty() and found.all_vessels() == [[0, 1, 2], [3]]
  expect found.attached_to(end("2.1")) == end("0.1") and found.attached_to(end("3.0")) is none
}

test "a join is set aside, and its edges stay out of use" {
  candidates = joins("0.0-1.0 (90), 2.0-3.0 (80), 1.1-2.1 (70), 1.1-4.0 (60), 4.0-2.2 (50)")
  found = assemble([1, 2, 3, 1, 1], candidates, [], limit: 3)
  expect found.kept == joins("0.0-1.0 (90), 2.0-3.0 (80), 2.2-4.0 (50)")
  expect found.set_aside == joins("1.1-2.1 (70)") and found.all_vessels() == [[0, 1], [2, 3, 4]]
  expect found.attached_to(end("1.1")) is none and found.vessel_of(4) == 1
}

test "ties go to the lower ends" {
  found = assemble([2, 1, 1, 1], joins("0.1-1.0 (5), 2.0-0.0 (5), 0.0-3.0 (5)"), [], limit: 2)
  expect found.kept == joins("0.0-2.0 (5)") and found.set_aside == joins("0.1-1.0 (5)")
  expect found.all_vessels() == [[0, 2], [1], [3]]
}

test "glue beats a score and the limit" {
  candidates = joins("0.0-3.0 (99), 0.1-2.1 (40), 2.2-3.0 (60)")
  found = assemble([2, 2, 3, 1], candidates, joins("1.0-0.0 (1), 1.1-2.0 (2)"), limit: 2)
  expect found.kept == joins("0.0-1.0 (1), 0.1-2.1 (40), 1.1-2.0 (2)")
  expect found.set_aside == joins("2.2-3.0 (60)") and found.all_vessels() == [[0, 1, 2], [3]]
}

test "gluing a join that was set aside can set another aside" {
  candidates = joins("0.0-1.0 (90), 2.0-3.0 (80), 1.1-2.1 (70), 1.1-4.0 (60)")
  before = assemble([1, 2, 2, 1, 1], candidates, [], limit: 3)
  expect before.kept == joins("0.0-1.0 (90), 2.0-3.0 (80)")
  expect before.set_aside == joins("1.1-2.1 (70)") and before.all_vessels() == [[0, 1], [2, 3], [4]]

  after = assemble([1, 2, 2, 1, 1], candidates, joins("1.1-2.1 (70)"), limit: 3)
  expect after.kept == joins("0.0-1.0 (90), 1.1-2.1 (70)")
  expect after.set_aside == joins("2.0-3.0 (80)") and after.all_vessels() == [[0, 1, 2], [3], [4]]
}

test "the highest edge counts like any other" {
  candidates = joins("2.0-0.254 (5), 2.254-0.254 (5), 2.254-0.0 (5)")
  found = assemble([255, 0, 255], candidates, [], limit: 2)
  expect found.kept == joins("0.0-2.254 (5), 0.254-2.0 (5)") and found.set_aside.is_empty()
  expect found.all_vessels() == [[0, 2], [1]] and found.attached_to(end("2.254")) == end("0.0")
}

test "one edge each gives the pairs" {
  found = assemble([1; 5], joins("0.0-1.0 (70), 1.0-2.0 (90), 3.0-0.0 (10)"), [], limit: 2)
  expect found.kept == joins("0.0-3.0 (10), 1.0-2.0 (90)")
  expect found.set_aside.is_empty() and found.all_vessels() == [[0, 3], [1, 2], [4]]
}

test "the best of a repeat counts, and two sherds can meet twice" {
  candidates = joins("0.0-1.0 (7), 1.0-0.0 (9), 0.1-1.1 (0)")
  together = assemble([2, 2, 0], candidates, [], limit: 2)
  expect together.kept == joins("0.0-1.0 (9), 0.1-1.1 (0)")
  expect together.set_aside.is_empty() and together.all_vessels() == [[0, 1], [2]]

  apart = assemble([2, 2, 0], candidates, [], limit: 1)
  expect apart.kept.is_empty() and apart.set_aside == joins("0.0-1.0 (9), 0.1-1.1 (0)")
  expect apart.all_vessels() == [[0], [1], [2]]
}

test "there may be nothing to assemble" {
  found = assemble([], [], [], limit: 1)
  expect found.kept.is_empty() and found.set_aside.is_empty() and found.vessel_count() == 0
}

test "the first bad glued join is refused, or else the first bad candidate" {
  expect assemble(
    [2, 2, 0],
    joins("0.0-1.0 (5), 0.1-2.0 (5), 0.0-3.0 (5)"),
    [],
    limit: 2,
  ) fails :bad_candidate(1, :unknown_edge)
  expect assemble([2, 2, 0], joins("0.0-0.7 (5)"), [], limit: 2) fails :bad_candidate(
    0,
    :joined_to_itself,
  )
  expect assemble([2, 2, 0], joins("3.0-3.0 (5)"), [], limit: 2) fails :bad_candidate(
    0,
    :unknown_sherd,
  )
  expect assemble(
    [2, 2, 0],
    joins("3.0-3.0 (5)"),
    joins("0.0-1.0 (5), 1.1-0.0 (5)"),
    limit: 2,
  ) fails :bad_glued(1, :already_glued)
}

test "2^32 edges are refused before any join is, and one fewer aren't" {
  var edge_counts = List<u8>.filled(0xffff_ffff / 255, 255)
  bad = joins("0.0-0.1 (5)")
  expect assemble(edge_counts, bad, bad, limit: 2) fails :bad_glued(0, :joined_to_itself)
  edge_counts.push(1)
  expect assemble(edge_counts, bad, bad, limit: 2) fails :too_large
}

fn random_limit(edit rng: random.Rng) -> Limit { [1, 2, 3, 5, 12, Int.max_value()][rng.below(6)] }

test "a random find is assembled as the plain method assembles it" (seed: Int) {
  var rng = random.new(seed)
  (find, limit) = (random_find(edit rng, 40), random_limit(edit rng))
  found = assemble(find.edge_counts, find.candidates, find.glued, limit)
  expected = plain_assembly.assemble(find.edge_counts.size, find.candidates, find.glued, limit)
  expect compare_assembly.check(found, find.edge_counts, expected) succeeds
}

test "no edge is in two joins, and every sherd is in one vessel" (seed: Int) {
  var rng = random.new(seed)
  find = random_find(edit rng, 40)
  found = assemble(find.edge_counts, find.candidates, find.glued, random_limit(edit rng))

  used = (found.kept + found.set_aside).flat_map(join => [join.a, join.b].list())
  expect Set.of(used).size == used.size
  expect found.all_vessels().flat_map(vessel => vessel).sorted()
    == List.filled_by(find.edge_counts.size, sherd => u32(sherd))
}

test "what's glued stays together, and only glue takes a vessel beyond the limit" (seed: Int) {
  var rng = random.new(seed)
  (find, limit) = (random_find(edit rng, 40), random_limit(edit rng))
  found = assemble(find.edge_counts, find.candidates, find.glued, limit)
  expect find.glued.all(join => found.attached_to(join.a) == join.b)
  expect find.glued.all(join => found.vessel_of(join.a.sherd) == found.vessel_of(join.b.sherd))

  by_glue_alone = plain_assembly.assemble(find.edge_counts.size, [], find.glued, limit).vessels
  expect found.all_vessels().all(vessel => vessel.size <= limit or by_glue_alone.has(vessel))
}

fn jumbled(edit rng: random.Rng, list: [EdgeJoin]) -> List<EdgeJoin> {
  var turned = list.map(join => EdgeJoin { ..join, a: join.b, b: join.a })
  rng.shuffle(edit turned)
  turned
}

test "the joins' order, their direction and repeated candidates make no difference" (seed: Int) {
  var rng = random.new(seed)
  (find, limit) = (random_find(edit rng, 40), random_limit(edit rng))
  candidates = jumbled(edit rng, find.candidates + find.candidates.first_items(9))
  expect assemble(find.edge_counts, candidates, jumbled(edit rng, find.glued), limit)
    == assemble(find.edge_counts, find.candidates, find.glued, limit)
}

fn by_first_edges(pairs: [sherds.Join]) -> List<EdgeJoin> {
  pairs.map(pair => {
    EdgeJoin {
      a: End { sherd: pair.a, edge: 0 },
      b: End { sherd: pair.b, edge: 0 },
      score: pair.score,
    }
  })
}

test "with one edge each, any sherds are assembled into their pairs" (seed: Int) {
  var rng = random.new(seed)
  graph = random_graph(edit rng, 60)
  found = assemble(List<u8>.filled(graph.sherd_count, 1), by_first_edges(graph.joins), [], limit: 2)
  expect found.kept == by_first_edges(sherds.pair_up(graph.sherd_count, graph.joins).pairs())
}

test "a skipped candidate isn't set aside" {
  candidates = joins("0.0-1.0 (90), 2.0-3.0 (80), 1.1-2.1 (70), 1.1-4.0 (60), 4.0-2.2 (50)")
  (minimum, set_aside) = each((70, "1.1-2.1 (70)"), (71, ""))
  found = assemble([1, 2, 3, 1, 1], candidates, [], limit: 3, minimum: u32(minimum))
  expect found.kept == joins("0.0-1.0 (90), 2.0-3.0 (80)") and found.set_aside == joins(set_aside)
  expect found.all_vessels() == [[0, 1], [2, 3], [4]]
}

test "a weak join doesn't close a ring" {
  candidates = joins("0.0-1.0 (90), 1.1-2.0 (80), 2.1-0.1 (70)")
  found = assemble([2, 2, 2], candidates, [], limit: 3, minimum: 75)
  expect found.kept == joins("0.0-1.0 (90), 1.1-2.0 (80)") and found.set_aside.is_empty()
  expect found.all_vessels() == [[0, 1, 2]] and found.attached_to(end("2.1")) is none
}

test "glue needs no score" {
  candidates = joins("1.1-2.0 (49), 2.1-3.0 (50)")
  found = assemble([1, 2, 2, 1, 1], candidates, joins("1.0-0.0 (3)"), limit: 5, minimum: 50)
  expect found.kept == joins("0.0-1.0 (3), 2.1-3.0 (50)") and found.set_aside.is_empty()
  expect found.all_vessels() == [[0, 1], [2, 3], [4]]
}

test "a glued join that's also a candidate is kept once, with its glued score" {
  found = assemble([1, 1], joins("0.0-1.0 (99)"), joins("1.0-0.0 (2)"), limit: 1, minimum: 50)
  expect found.kept == joins("0.0-1.0 (2)") and found.set_aside.is_empty()
  expect found.all_vessels() == [[0, 1]]
}

test "a vessel that's glued beyond the limit takes only the candidates that reach the minimum" {
  (candidates, glued) = (joins("0.1-1.1 (50), 2.0-0.1 (40)"), joins("0.0-1.0 (0)"))
  (minimum, kept) = each((50, "0.0-1.0 (0), 0.1-1.1 (50)"), (51, "0.0-1.0 (0)"))
  found = assemble([2, 2, 1], candidates, glued, limit: 1, minimum: u32(minimum))
  expect found.kept == joins(kept) and found.set_aside.is_empty()
  expect found.all_vessels() == [[0, 1], [2]]
}

test "a bad candidate below the minimum is still refused, by its position in the whole list" {
  candidates = joins("0.0-1.0 (1), 0.1-2.0 (5), 0.0-3.0 (50)")
  expect assemble(
    [2, 2, 0],
    candidates,
    [],
    limit: 2,
    minimum: each(2, 50, 0xffff_ffff),
  ) fails :bad_candidate(1, :unknown_edge)
}

test "a minimum gives the assembly of the rest of the candidates" (seed: Int) {
  var rng = random.new(seed)
  (find, limit) = (random_find(edit rng, 40), random_limit(edit rng))
  minimum = random_minimum(edit rng, find.candidates.map(join => join.score))
  found = assemble(find.edge_counts, find.candidates, find.glued, limit, minimum)
  expected =
    plain_assembly.assemble(find.edge_counts.size, find.candidates, find.glued, limit, minimum)
  expect compare_assembly.check(found, find.edge_counts, expected) succeeds

  rest = find.candidates.filter(join => join.score >= minimum)
  expect found == assemble(find.edge_counts, rest, find.glued, limit)
}

test "a minimum takes away just the weak joins that aren't glued" (seed: Int) {
  var rng = random.new(seed)
  (find, limit) = (random_find(edit rng, 40), random_limit(edit rng))
  minimum = random_minimum(edit rng, find.candidates.map(join => join.score))
  found = assemble(find.edge_counts, find.candidates, find.glued, limit, minimum)
  whole = assemble(find.edge_counts, find.candidates, find.glued, limit)

  glued = find.glued.map(join => join.lower_end_first())
  expect found.kept == whole.kept.filter(join => join.score >= minimum or glued.has(join))
  expect found.set_aside == whole.set_aside.filter(join => join.score >= minimum)
}
