// Why an assembly that follows the rules does none of the harm that the owner fears.
part of assembly

spec fn can_be_used(edge_counts: [u8], chosen: [EdgeJoin], glued: [EdgeJoin]) -> Bool {
  assembly_refusals.can_be_glued(edge_counts, glued)
    and are_sensible(edge_counts, chosen)
    and are_apart(chosen)
    and choice_rule.is_best_first(chosen)
    and every join in chosen { is_free(join, glued) }
}

proof fn the_rules_do_no_harm(
  assembly: Assembly,
  chosen: [EdgeJoin],
  glued: [EdgeJoin],
  limit: Int,
) {
  require can_be_used(assembly.edges.counts, chosen, glued),
    assembly.is_made_of(chosen, glued, limit)

  claim assembly.does_no_harm(glued, limit)

  spec alone = all_alone(assembly.sherd_count())
  spec start = with_joins(alone, glued)
  spec added = kept_from(start, chosen, limit)
  spec after = with_joins(start, added)

  assembly_rule.each_join_goes_one_way(start, chosen, limit)
  prove are_apart(assembly.kept)
  prove every join in assembly.set_aside { is_free(join, assembly.kept) }

  assembly_rule.joins_hold(alone, glued)
  assembly_rule.joins_hold(start, added)
  prove every join in assembly.kept { are_together(after, join.a.sherd, join.b.sherd) }

  assembly_rule.only_glue_exceeds_the_limit(start, chosen, limit)
  prove every vessel in 0..assembly.vessel_count() {
    every x in assembly.sherds_of(vessel) {
      assembly.sherds_of(vessel).size == assembly_rule.vessel_size(after, x)
    }
  } by {
    a_vessel_has_its_size(assembly, after, x)
  }
}

proof fn a_vessel_has_its_size(assembly: Assembly, lowest: [Int], sherd: Int) {
  require assembly.has_vessels(lowest), 0 <= sherd < lowest.size

  claim assembly.sherds_of(assembly.vessel_of(sherd)).size
    == assembly_rule.vessel_size(lowest, sherd)
}

proof fn only_the_chosen_are_used(
  assembly: Assembly,
  chosen: [EdgeJoin],
  glued: [EdgeJoin],
  limit: Int,
  minimum: Score,
) {
  require are_apart(chosen),
    choice_rule.is_best_first(chosen),
    assembly.is_made_of(chosen, glued, limit)
  require every join in chosen { join.score >= minimum }

  claim assembly.has_no_weak_candidate(glued, minimum)

  spec start = with_joins(all_alone(assembly.sherd_count()), glued)
  assembly_rule.each_join_goes_one_way(start, chosen, limit)
}
