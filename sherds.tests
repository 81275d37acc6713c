import random
import ./graphs { join, random_graph, random_minimum }
import ./reference/greedy

test "a displaced suitor settles for its next choice" {
  found = pair_up(5, [join(0, 1, 70), join(2, 1, 90), join(3, 0, 10)])
  expect found.pairs() == [join(0, 3, 10), join(1, 2, 90)]
  expect found.partner(3) == 0 and found.partner(4) is none and found.sherd_count() == 5
}

test "there may be no sherds, or no joins" {
  expect pair_up(0, []).pairs().is_empty()
  expect pair_up(1, []).partner(0) is none
}

test "the lowest and highest scores count like any other" {
  joins = [join(0, 1, 0), join(2, 3, 0xffff_ffff)]
  expect pair_up(4, joins).pairs() == joins
}

test "of several joins between two sherds, the best counts" {
  joins = [join(0, 1, 3), join(1, 0, 8), join(0, 1, 8), join(1, 2, 5)]
  expect pair_up(3, joins).pairs() == [join(0, 1, 8)]
}

test "the first bad join is pointed out" {
  expect pair_up(2, [join(0, 1, 1), join(0, 2, 1), join(1, 1, 1)]) fails :unknown_sherd(1)
  expect pair_up(2, [join(1, 1, 1), join(2, 0, 1)]) fails :joined_to_itself(0)
  expect pair_up(2, [join(0xffff_ffff, 0, 1)]) fails :unknown_sherd(0)
  expect "{BadJoin.unknown_sherd(1)}" == "join 1 names a sherd that isn't in the collection"
  expect "{BadJoin.joined_to_itself(0)}" == "join 0 joins a sherd to itself"
}

test "an unknown sherd is the first flaw to be named, and a weak join can be the first bad one" {
  expect pair_up(3, [join(0, 1, 5), join(3, 3, 5)]) fails :unknown_sherd(1)

  joins = [join(0, 1, 90), join(0, 0, 0), join(1, 3, 80)]
  expect pair_up(3, joins, minimum: 50) fails :joined_to_itself(1)
}

test "a bad join is found anywhere in a long list, however low its score" {
  var joins = List.filled_by(5000, i => join(i % 99, 99, i + 1))
  at = each(0, 63, 64, 2500, 4991, 4992, 4999)
  joins[at] = each(join(100, 0, 0), join(0, 0xffff_ffff, 0))
  expect pair_up(100, joins) fails :unknown_sherd(at)
  joins[at] = join(7, 7, 0)
  expect pair_up(100, joins) fails :joined_to_itself(at)
}

test "a bad list is refused, however few or many sherds there are" {
  expect pair_up(0, [join(0, 1, 1)]) fails :unknown_sherd(0)
  expect pair_up(0xffff_ffff, [join(0, 1, 1), join(0xffff_ffff, 0, 1)]) fails :unknown_sherd(1)
}

// Each of the six possible joins is missing, or has one of three scores.
test "every graph of four sherds gets the greedy method's pairs" {
  for code in 0..1 << 12 {
    var joins = List<Join>()
    for i, (a, b) in [(0, 1), (2, 0), (0, 3), (2, 1), (1, 3), (3, 2)] {
      score = (code >> (2 * i)) & 3
      if score < 3 { joins.push(join(a, b, score)) }
    }

    expect pair_up(4, joins).pairs() == greedy.pairs(joins)
  }
}

test "a random graph gets the greedy method's pairs" (seed: Int) {
  var rng = random.new(seed)
  graph = random_graph(edit rng, 60)
  expect pair_up(graph.sherd_count, graph.joins).pairs() == greedy.pairs(graph.joins)
}

test "no sherd is in two pairs, and no two singles could have been joined" (seed: Int) {
  var rng = random.new(seed)
  graph = random_graph(edit rng, 60)
  found = pair_up(graph.sherd_count, graph.joins)

  var paired = Set<Sherd>()
  for pair in found.pairs() {
    expect not paired.has(pair.a) and not paired.has(pair.b)
    expect found.partner(pair.a) == pair.b and found.partner(pair.b) == pair.a
    paired.extend([pair.a, pair.b])
  }

  expect graph.joins.all(each => paired.has(each.a) or paired.has(each.b))
}

test "the order of the joins, and which way round they are, make no difference" (seed: Int) {
  var rng = random.new(seed)
  graph = random_graph(edit rng, 60)
  var turned = graph.joins.map(each => join(each.b, each.a, each.score))
  rng.shuffle(edit turned)
  expect pair_up(graph.sherd_count, turned) == pair_up(graph.sherd_count, graph.joins)
}

test "a join that scores exactly the minimum counts" {
  joins = [join(0, 1, 70), join(1, 2, 90), join(3, 0, 10)]
  expect pair_up(5, joins, minimum: 10).pairs() == [join(0, 3, 10), join(1, 2, 90)]

  found = pair_up(5, joins, minimum: 11)
  expect found.pairs() == [join(1, 2, 90)] and found.partner(0) is none
}

test "ties at the minimum are broken as any others are" {
  joins = [join(4, 5, 4), join(3, 2, 5), join(2, 1, 5), join(3, 0, 5), join(0, 4, 5)]
  expect pair_up(6, joins, minimum: 5).pairs() == [join(0, 3, 5), join(1, 2, 5)]
  expect pair_up(6, joins, minimum: 4).pairs() == [join(0, 3, 5), join(1, 2, 5), join(4, 5, 4)]
}

test "each listing of a join has to reach the minimum by itself" {
  joins = [join(0, 1, 7), join(1, 0, 9)]
  expect pair_up(2, joins, minimum: 8).pairs() == [join(0, 1, 9)]
  expect pair_up(2, joins, minimum: 10).pairs().is_empty()
}

test "the minimum can be the lowest or the highest score" {
  joins = [join(0, 1, 0), join(2, 3, 0xffff_ffff)]
  expect pair_up(4, joins, minimum: 0).pairs() == joins
  expect pair_up(4, joins, minimum: 0xffff_ffff).pairs() == [join(2, 3, 0xffff_ffff)]
}

test "a bad join below the minimum is still refused, by its position in the whole list" {
  var joins = List.filled_by(5000, i => join(i % 99, 99, i + 1))
  (at, minimum) = (each(0, 64, 2500, 4999), u32(each(1, 3000, 0xffff_ffff)))
  joins[at] = join(100, 0, 0)
  expect pair_up(100, joins, minimum) fails :unknown_sherd(at)
  joins[at] = join(7, 7, 0)
  expect pair_up(100, joins, minimum) fails :joined_to_itself(at)
}

test "a minimum gives the pairs of the rest of the list, and only takes weak ones away" (
  seed: Int,
) {
  var rng = random.new(seed)
  graph = random_graph(edit rng, 60)
  minimum = random_minimum(edit rng, graph.joins.map(each => each.score))
  found = pair_up(graph.sherd_count, graph.joins, minimum)
  expect found.pairs() == greedy.pairs(graph.joins, minimum)
  expect found == pair_up(graph.sherd_count, graph.joins.filter(each => each.score >= minimum))
  expect found.pairs()
    == pair_up(graph.sherd_count, graph.joins).pairs().filter(pair => pair.score >= minimum)
}
