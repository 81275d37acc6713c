import ./finds { joins }

fn three_sherds() -> Edges { Edges.of([2, 2, 0]) else panic("refused") }

test "a join's first flaw is reported, in either list and either way round" {
  cases: List<(Str, Flaw)> = [
    ("0.0-3.0 (5)", :unknown_sherd),
    ("0.7-3.0 (5)", :unknown_sherd),
    ("3.0-3.0 (5)", :unknown_sherd),
    ("0.0-4294967295.0 (5)", :unknown_sherd),
    ("0.0-0.0 (5)", :joined_to_itself),
    ("0.0-0.1 (5)", :joined_to_itself),
    ("0.0-0.7 (5)", :joined_to_itself),
    ("0.0-1.2 (5)", :unknown_edge),
    ("0.0-1.255 (5)", :unknown_edge),
    ("0.0-2.0 (5)", :unknown_edge),
  ]

  // Edge 0.0 is glued already, which is the last thing to be reported.
  (text, flaw) = cases[each(0..cases.size)]
  var list = joins("0.0-1.0 (5), {text}, 9.0-9.0 (5)")
  if each(false, true) { (list[1].a, list[1].b) = (list[1].b, list[1].a) }
  expect check_candidates(three_sherds(), list) fails :bad_candidate(1, flaw)
  expect glued_edges(three_sherds(), list) fails :bad_glued(1, flaw)
}

test "an edge can be in two candidates, but can't be glued twice" {
  list = joins("0.0-1.0 (5), {each("0.0-1.0", "1.0-0.0", "0.1-1.0", "0.0-1.1")} (5)")
  expect check_candidates(three_sherds(), list) succeeds
  expect glued_edges(three_sherds(), list) fails :bad_glued(1, :already_glued)
}

test "just the glued edges are in use" {
  used = glued_edges(three_sherds(), joins("1.1-0.0 (5)"))
  expect used.size() == 2 and used.has(0) and used.has(3)
}

test "a refusal says what's wrong, and where" {
  expect "{Refusal.too_large}" == "the collection has 2^32 or more sherds or edges"
  expect "{Refusal.bad_glued(1, :already_glued)}"
    == "glued join 1 uses an edge that's already glued"
  expect "{Refusal.bad_candidate(0, :joined_to_itself)}" == "candidate 0 joins a sherd to itself"
}
