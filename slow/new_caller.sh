#!/bin/sh
# Follows the README as a new caller would. Run it from the project's top after changing a proof.
#
# The gate can pass with a proof that no caller finds. "What a caller's proofs need", in
# README.md, says why.
set -eu

package=$PWD
scratch=$(mktemp -d)
trap 'rm -rf "$scratch"' EXIT

stet new "$scratch/caller" tool empty
cd "$scratch/caller"
stet add "$package" museum/sherds

# Stet's starter for a package begins with this line, which has each `require` proved.
try_example() {
  printf 'must only panic explicitly\n\n' > "$2"
  awk -v wanted="$1" '/^```/ { inside = ($0 == "```stet" && ++seen == wanted); next } inside' \
    "$package/README.md" >> "$2"
  printf '%b' "$3" > ../expected
  stet run "$2" > ../printed
  diff ../expected ../printed
}

mkdir src/vessels src/minimum
try_example 1 src/main.stet '0 joins 3\n1 joins 2\n4 is left single\n'
try_example 2 src/vessels/main.stet '[0, 1, 2]\n[3]\nlook at 2 and 3\n'
try_example 3 src/minimum/main.stet '0 joins 1\n'

# Whatever the input, a caller can meet each `require` of ours from the count that it passed, and
# look up the join that a failure points to.
cat > src/any_input.stet <<'STET'
must only panic explicitly

import museum/sherds { EdgeJoin, End, Join, Limit, SherdCount }
import museum/sherds/dig { Dig }

pub fn count_singles(sherd_count: SherdCount, joins: [Join]) -> Int {
  matching = sherds.pair_up(sherd_count, joins)
  var singles = 0
  for sherd in 0..sherd_count { singles += Int(matching.partner(sherd) is none) }
  singles
}

pub fn first_bad_join(sherd_count: SherdCount, joins: [Join]) -> Join? {
  _ = sherds.pair_up(sherd_count, joins) catch bad {
    match bad {
      :unknown_sherd(at) | :joined_to_itself(at) => return joins[at]
    }
  }

  none
}

pub fn is_truly_paired(sherd_count: SherdCount, seed: Int, a: u32, b: u32) -> Bool {
  dig = Dig.new(sherd_count, seed)
  matching = sherds.pair_up(sherd_count, dig.joins)
  max(a, b) < sherd_count and dig.were_neighbours(a, b) and matching.partner(a) == b
}

pub fn vessel_mates(edge_counts: [u8], candidates: [EdgeJoin], limit: Limit, sherd: u32) -> Int {
  assembly = sherds.assemble(edge_counts, candidates, [], limit)
  if sherd >= edge_counts.size { return 0 }
  assembly.sherds_of(assembly.vessel_of(sherd)).size - 1
}

pub fn across(edge_counts: [u8], candidates: [EdgeJoin], limit: Limit, end: End) -> End? {
  assembly = sherds.assemble(edge_counts, candidates, [], limit)
  if assembly.has_edge(end) { assembly.attached_to(end) } else { none }
}

pub fn refused_join(edge_counts: [u8], candidates: [EdgeJoin], glued: [EdgeJoin]) -> EdgeJoin? {
  _ = sherds.assemble(edge_counts, candidates, glued, limit: 2) catch refusal {
    match refusal {
      :too_large => return none
      :bad_glued(at, _) => return glued[at]
      :bad_candidate(at, _) => return candidates[at]
    }
  }

  none
}
STET

# A caller's own claims draw on our long proofs, which its guards never do.
cat > src/own_claims.stet <<'STET'
import museum/sherds { EdgeJoin, Join, Score, SherdCount }

pub fn strong_pairs(sherd_count: SherdCount, joins: [Join], minimum: Score) -> List<Join> {
  claim if succeeds { every pair in result { pair.score >= minimum } }

  sherds.pair_up(sherd_count, joins, minimum).pairs()
}

pub fn to_look_at(edge_counts: [u8], candidates: [EdgeJoin], minimum: Score) -> List<EdgeJoin> {
  claim if succeeds { every join in result { join.score >= minimum } }

  sherds.assemble(edge_counts, candidates, [], limit: 2, minimum: minimum).set_aside
}
STET

# An empty cache stands for the caller's CI, or a colleague's machine.
STET_CACHE="$scratch/cache" stet prove
