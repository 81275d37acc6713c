// Assembles vessels, and holds the answer.

part proofs/assembly

must only panic explicitly

import parallel
import ./assembly_refusals { Refusal }
import ./assembly_rule { all_alone, are_together, kept_from, set_aside_from, with_joins }
import ./choice_rule { chosen_from, is_free, is_offered }
import ./choosing
import ./edges { Edges }
import ./ends {
  EdgeJoin, End, Limit, are_apart, are_sensible, is_below, is_known, reaching, upright,
}
import ./forest { Forest, Decided }
import ./ranking { Score, Sherd }
import ./vessels { Vessels }

// Says which joins were kept, and which vessels they make. Each join has its lower end as `a`.
pub type Assembly {
  pub readonly kept: List<EdgeJoin>,       // glued ones included, in the order of `a`
  pub readonly set_aside: List<EdgeJoin>,  // best first
  edges: Edges,
  holders: List<u32>,  // for each edge, where its join is in `kept`
  vessels: Vessels,
}
  claim @vessels.numbers.size == @edges.counts.size
  claim are_sensible(@edges.counts, @kept) and are_holders(@holders, @edges, @kept)

Assembly is Equal

// The holder of an edge that's in no kept join.
const unheld: u32 = 0xffff_ffff

spec fn are_holders(holders: [u32], edges: Edges, kept: [EdgeJoin]) -> Bool {
  holders.size == edges.total
    and (every end: End {
      if is_known(edges.counts, end)
          and holders.get(edges.number(end)) is some(at)
          and at != unheld {
        at < kept.size and (kept[at].a == end or kept[at].b == end)
      }
    })
    and every at, join in kept {
      at < unheld
        and holders.get(edges.number(join.a)) == u32(at)
        and holders.get(edges.number(join.b)) == u32(at)
    }
}

pub spec fn are_in_order(joins: [EdgeJoin]) -> Bool {
  every j in 0..joins.size {
    every i in 0..j { is_below(joins[i].a, joins[j].a) }
  }
}

pub fn build(
  edge_counts: [u8],
  candidates: [EdgeJoin],
  glued: [EdgeJoin],
  limit: Limit,
  minimum: Score,
) -> Assembly fails Refusal {
  claim succeeds == assembly_refusals.are_acceptable(edge_counts, candidates, glued)
  claim if fails Refusal(refusal) {
    assembly_refusals.is_due(refusal, edge_counts, candidates, glued)
  }

  // For a caller's guards: see "What a caller's proofs need" in README.md.
  claim if fails Refusal.bad_glued(at, _) { 0 <= at < glued.size }
  claim if fails Refusal.bad_candidate(at, _) { 0 <= at < candidates.size }
  claim if succeeds { result.sherd_count() == edge_counts.size }

  claim if succeeds { result.edge_counts() == edge_counts }
  claim if succeeds {
    result.is_made_of(chosen_from(reaching(candidates, minimum), glued), glued, limit)
  }

  claim if succeeds { result.does_no_harm(glued, limit) }
  claim if succeeds { result.has_no_weak_candidate(glued, minimum) }

  edges = Edges.of(edge_counts) else fail :too_large
  glued_edges = assembly_refusals.glued_edges(edges, glued)
  assembly_refusals.check_candidates(edges, candidates)
  chosen = choosing.choose(edges, candidates, glued_edges, proof_only(glued), minimum)
  assembly = put_together(edges, chosen, glued, limit)
  proof only_the_chosen_are_used(assembly, chosen, glued, limit, minimum)
  assembly
}

fn put_together(
  take edges: Edges,
  chosen: [EdgeJoin],
  glued: [EdgeJoin],
  limit: Limit,
) -> Assembly {
  proved require can_be_used(edges.counts, chosen, glued)

  // For a caller's guards: see "What a caller's proofs need" in README.md.
  claim result.sherd_count() == (old edges).counts.size

  claim result.edge_counts() == (old edges).counts
  claim result.is_made_of(chosen, glued, limit)
  claim result.does_no_harm(glued, limit)

  var forest = Forest.new(edges.counts.size)
  forest.glue(glued)
  spec start = forest.grouping()
  Decided { kept: added, set_aside } = take forest.add_within_limit(chosen, limit)
  proof assembly_rule.each_join_goes_one_way(start, chosen, limit)

  kept = in_order_with(added, glued)
  holders = find_holders(edges, kept)
  vessels = Vessels.new(forest.lowest_sherds())
  assembly = Assembly { kept, set_aside, edges, holders, vessels }
  prove assembly.is_made_of(chosen, glued, limit)
  proof the_rules_do_no_harm(assembly, chosen, glued, limit)
  assembly
}

fn in_order_with(take kept: List<EdgeJoin>, glued: [EdgeJoin]) -> List<EdgeJoin> {
  proved require are_apart(kept), are_apart(glued), every join in kept { is_free(join, glued) }
  claim every join: EdgeJoin {
    result.has(join) == ((old kept).has(join) or is_offered(join, glued))
  }

  claim are_apart(result) and are_in_order(result)

  kept.append(glued.map(join => join.lower_end_first()))
  parallel.sort_by_int(edit kept, join => join.a.place())
  kept
}

fn find_holders(edges: Edges, kept: [EdgeJoin]) -> List<u32> {
  proved require are_sensible(edges.counts, kept), are_apart(kept), are_in_order(kept)
  claim are_holders(result, edges, kept)

  var holders = List.filled(edges.total, unheld)
  for at, join in kept {
    invariant at == kept.size or at <= edges.number(kept[at].a)

    holders[edges.number_of(join.a)] = u32(at)
    holders[edges.number_of(join.b)] = u32(at)
  }

  holders
}

// Whether this is just what comes of keeping the glued joins, and then each chosen one that fits.
pub spec fn Assembly.is_made_of(self, chosen: [EdgeJoin], glued: [EdgeJoin], limit: Int) -> Bool {
  start = with_joins(all_alone(@sherd_count()), glued)
  added = kept_from(start, chosen, limit)
  (every join: EdgeJoin {
    @kept.has(join) == (added.has(join) or is_offered(join, glued))
  })
    and are_in_order(@kept)
    and @set_aside == set_aside_from(start, chosen, limit)
    and @has_vessels(with_joins(start, added))
}

// Whether the vessels' numbers compare just as their lowest sherds do in this grouping.
pub spec fn Assembly.has_vessels(self, lowest: [Int]) -> Bool {
  lowest.size == @sherd_count() and every x in 0..lowest.size {
    every y in 0..lowest.size { (@vessel_of(x) < @vessel_of(y)) == (lowest[x] < lowest[y]) }
  }
}

// Whether no edge is in two joins, what's glued stays together, and a vessel exceeds the limit only
// if glued joins alone connect all its sherds.
pub spec fn Assembly.does_no_harm(self, glued: [EdgeJoin], limit: Int) -> Bool {
  by_glue_alone = with_joins(all_alone(@sherd_count()), glued)
  are_apart(@kept + @set_aside)
    and (every join in glued { @kept.has(upright(join)) })
    and (every join in @kept { @vessel_of(join.a.sherd) == @vessel_of(join.b.sherd) })
    and every vessel in 0..@vessel_count() {
      @sherds_of(vessel).size <= limit or every x in @sherds_of(vessel) {
        every y in @sherds_of(vessel) { are_together(by_glue_alone, x, y) }
      }
    }
}

// Whether every join that's kept or set aside reaches the minimum, apart from the glued ones.
pub spec fn Assembly.has_no_weak_candidate(self, glued: [EdgeJoin], minimum: Score) -> Bool {
  (every join in @kept { join.score >= minimum or is_offered(join, glued) })
    and every join in @set_aside { join.score >= minimum }
}

pub spec fn Assembly.edge_counts(self) -> [u8] { @edges.counts }

pub fn Assembly.sherd_count(self) -> Size { @edges.counts.size }

// Whether the collection has this sherd, and the sherd has this edge.
pub fn Assembly.has_edge(self, end: End) -> Bool {
  claim result == is_known(@edge_counts(), end)

  @edges.has(end)
}

// Returns the end that a kept join attaches to this one, or none.
pub fn Assembly.attached_to(self, end: End) -> End? {
  require @has_edge(end)
  claim (result is none) == not ends.is_used(end, @kept)
  claim if result is some(other) { @has_edge(other) }
  claim every join in @kept {
    (if join.a == end { result == join.b }) and (if join.b == end { result == join.a })
  }

  at = @holders[@edges.number_of(end)]
  if at == unheld { return none }
  if @kept[at].a == end { @kept[at].b } else { @kept[at].a }
}

// Vessels are numbered from 0, in order of their lowest sherds. A lone sherd is a vessel too.
pub fn Assembly.vessel_count(self) -> Size { @vessels.count() }

// Returns a vessel's sherds in rising order.
pub fn Assembly.sherds_of(self, vessel: Int) -> [Sherd] {
  require 0 <= vessel < @vessel_count()
  claim result.size > 0 and vessels.are_rising(result)
  claim every sherd: Sherd {
    result.has(sherd) == (sherd < @sherd_count() and @vessel_of(sherd) == vessel)
  }

  @vessels.sherds_of(vessel)
}

// Returns the number of the vessel that a sherd is in.
pub fn Assembly.vessel_of(self, sherd: Int) -> Size {
  require 0 <= sherd < @sherd_count()
  claim result < @vessel_count()

  @vessels.numbers[sherd]
}
