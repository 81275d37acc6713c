# sherds

Pairs pottery sherds by how well their broken edges agree. Give it scored candidate joins, and it
runs the suitor algorithm on all cores. The pairs are exactly those that come from sorting all the
joins and greedily taking the best one still available, whatever the number of threads. That may
fall short of the best possible total. Ten million sherds take about a quarter of a second.

It can also match each of a sherd's edges, and [assemble whole vessels](#assembling-vessels). That
takes about three seconds. Both can skip the candidates below [a minimum score](#a-minimum-score).

## Using it

Add it with `stet add PATH/TO/THIS/FOLDER museum/sherds`. It needs no grants. Adding it takes
about five minutes, and so does your first `stet prove` on each machine, since Stet proves the
package's claims again. Checks and builds take seconds.

```stet
import museum/sherds { Join }

fn main() {
  joins = [
    Join { a: 0, b: 1, score: 70 },
    Join { a: 1, b: 2, score: 90 },
    Join { a: 3, b: 0, score: 10 },
  ]

  matching = sherds.pair_up(5, joins)
  for pair in matching.pairs() { Console.print("{pair.a} joins {pair.b}") }  // 0 and 3, 1 and 2
  if matching.partner(4) is none { Console.print("4 is left single") }
}
```

| Call | What it does |
|-|-|
| `pair_up(sherd_count, joins, minimum = 0)` | Pairs the sherds numbered `0..sherd_count`. It fails with a `BadJoin` if a join names an unknown sherd, or the same sherd twice. |
| `matching.partner(sherd)` | Returns the sherd's partner, or none. The sherd has to be in the collection. |
| `matching.pairs()` | Returns the joins that were taken, in order, each with its lower sherd as `a`. |

Sherd numbers and scores are `u32`s, and a higher score is better. Joins with equal scores are ranked
by their lower sherd and then their higher one, lowest first. List each join once, in any order and
either way round. If two sherds have several joins, the best counts. Set `STET_CORES` to choose the
number of threads.

Number the sherds without large gaps. Each number below `sherd_count` takes 8 bytes even if it has
no join, so catalogue numbers that reach a billion need 8 GB.

For sherds to try it on, `import museum/sherds/dig { Dig }`. `Dig.new(sherd_count, seed)` breaks some
imaginary pots, wears their edges, and scores four `joins` for each sherd. Its `were_neighbours(a, b)`
tells whether a pair is a true one.

## Assembling vessels

```stet
import museum/sherds { EdgeJoin, End }

fn end(sherd: u32, edge: u8) -> End { End { sherd, edge } }

fn main() {
  edge_counts: List<u8> = [1, 2, 2, 1]
  glued = [EdgeJoin { a: end(0, 0), b: end(1, 0), score: 1 }]
  candidates = [
    EdgeJoin { a: end(1, 1), b: end(2, 0), score: 80 },
    EdgeJoin { a: end(3, 0), b: end(2, 1), score: 60 },
  ]

  assembly = sherds.assemble(edge_counts, candidates, glued, limit: 3)
  for vessel in 0..assembly.vessel_count() {
    Console.print("{assembly.sherds_of(vessel)}")  // [0, 1, 2] and [3]
  }

  for join in assembly.set_aside { Console.print("look at {join.a.sherd} and {join.b.sherd}") }
}
```

Each sherd has from 0 to 255 edges, numbered from 0. An *end* is a sherd and one of its edges, and
ends are ordered by sherd and then by edge. Candidates can come in any order, either way round, and
may repeat. The limit, at least 1, is the most sherds that a vessel may have. Without a useful one,
false joins chain nearly all the sherds together.

1. The glued joins take their edges, whatever their scores. They're all kept, even beyond the limit.
2. The candidates are ranked by higher score, then by their lower end, and then by their higher end,
   lowest first. Going down the ranking, each is chosen if its two edges are both free.
3. Best first, a chosen join is kept if its sherds are already in one vessel, or if their two vessels
   together don't exceed the limit. Otherwise it's set aside, and its edges stay out of use.

| Of the assembly | What it gives |
|-|-|
| `kept` | The kept joins, glued ones included, in order of their lower ends. The lower end is `a`. |
| `set_aside` | The joins that were set aside, best first. The lower end is `a`. |
| `attached_to(end)` | The end that a kept join attaches to this one, or none. The edge has to exist, which `has_edge(end)` tests. |
| `vessel_count()` | How many vessels there are, counting lone sherds. They're numbered from 0, in order of their lowest sherds. |
| `sherds_of(vessel)` | A vessel's sherds, in rising order. |
| `vessel_of(sherd)` | The number of a sherd's vessel. The sherd has to be below `sherd_count()`. |

`assemble` fails with a `Refusal`. That's `:too_large` for 2^32 or more sherds or edges in all, or
else `:bad_glued(position, flaw)` for the first bad glued join, or else
`:bad_candidate(position, flaw)`. The flaw is the first that applies of `:unknown_sherd`,
`:joined_to_itself`, `:unknown_edge` and, for a glued join, `:already_glued`.

Each edge takes 8 bytes while the joins are chosen, even if it has no candidate.

A `Dig` has `edge_counts()`, which are all 4, and the same candidates by edge as `edge_joins()`. Its
`were_joined(a, b)` tells whether two ends were the two sides of one break.

## A minimum score

```stet
import museum/sherds { Join }

fn main() {
  joins = [Join { a: 0, b: 1, score: 70 }, Join { a: 2, b: 3, score: 69 }]
  matching = sherds.pair_up(4, joins, minimum: 70)
  for pair in matching.pairs() { Console.print("{pair.a} joins {pair.b}") }  // just 0 and 1
}
```

`assemble` takes a `minimum` too, after its limit. It can be any score, and is 0 if it's left out.
Candidates that score less are skipped, so they're never paired, kept or set aside. The others fare
just as they do with no minimum. Each listing of a join stands on its own score, and the minimum
doesn't apply to glued joins.

A join that makes no sense is refused even if it scores below the minimum. Its position is counted in
the whole list.

## The demo

    $ stet build demo/main.stet -o tmp/demo && tmp/demo --sherds 10000000 --seed 1
    digging took 666 ms, and matching 236 ms
    sherds              10,000,000
    candidate joins     40,000,000
    pairs                4,654,098
      real neighbours    4,069,248
    left single            691,804
    sherd 0 joins sherd 9178240, with 92.85% agreement
    sherd 1 joins sherd 5299817, with 99.75% agreement
    sherd 3 joins sherd 8932668, with 98.35% agreement

Given a limit, it assembles vessels instead. The dig's pots had 48 sherds each.

    $ tmp/demo --sherds 10000000 --seed 1 --limit 48
    digging took 730 ms, and assembling 2991 ms
    sherds              10,000,000
    candidate joins     40,000,000
    vessels                427,069
    kept joins          15,204,445
      real ones         14,699,303
    joins set aside      3,121,875

With or without a limit, `--minimum PERCENT` skips the candidates that have less than that percentage
of a perfect score. It's a whole number from 0 to 100. "candidate joins" still counts all of them.
Adding `--minimum 95` to the run above leaves 388,935 joins set aside.

## Speed

bench/ times a caller that pairs ten million sherds with 40 million joins, and reads back the pairs.

    $ stet build bench/main.stet -o tmp/bench && tmp/bench

| Load | On four cores |
|-|-|
| `fine`: a simulated dig | 230 ms |
| `percent`: the same, with scores in whole percentages | 235 ms |
| `local`: numbered by find spot, with repeated joins and a few very plain sherds | 150 ms |

Those vary by a third with the machine's load. On a busy shared machine they've taken two to four
times as long. The peak is 0.7 GB, of which the caller's own joins are 0.48 GB. The answer keeps 8
bytes for each sherd.

Other layouts cost more, and `rising_band` peaks at 1.2 GB. One chain of rising scores through all
ten million can't be shared among threads, and takes 2 to 3 seconds. With four joins to a sherd
(`shuffled_band`) it takes about twice as long, and three times if the list is made to mislead the
sample that chooses the tiers. That's the slowest that we know, and it peaks at 2.7 GB.

Assembling the dig takes 3 to 4 seconds on four cores, and 10 on one. The demo peaks at 2.6 GB,
of which the dig and its candidates are 1.3 GB.

A minimum makes no copy of the list. At 95%, the dig is paired or assembled in about three quarters of
the time.

## How it works

The joins are let in a tier at a time, from the best down (tiers.stet), and the suitor algorithm
runs to its end on each. A tier's pairs are final, so a later join that touches one is skipped, as
three in four are on a dig. The tiers stop at the minimum score.

The sherds are divided into as many as 256 shares (shares.stet), which trade proposals in batches.
In a tier's first round (opening.stet) every sherd proposes to its first choice, and two that choose
each other are paired for good. That settles most pairs. The sherds that are left get their
candidates in flat arrays, best first (candidates.stet). In each later round (court.stet) every
share sends the others a batch of proposals, and then gets back a batch of its suitors that were
refused or displaced. A thread only writes to the share that it's working on, so there are no locks.
When few suitors are still free, one thread finishes them off.

To assemble vessels, all the edges get one run of numbers (edges.stet), and the same matcher pairs
those (choosing.stet). One thread then takes the chosen joins, best first, through a union-find
(forest.stet).

## What's proved

These hold for any collection and any minimum. None relies on checking the answer at run time.

Pairing:
- `pair_up` refuses a list just when it has a bad join. It points out the first one, and what's wrong
  with it.
- The pairs are the ones that come from sorting the joins that reach the minimum, and taking each
  whose sherds are both still free (greedy_rule.stet). All joins have one ranking, with no ties
  between different joins.
- Every sherd has an answer from `partner`: none, or another sherd that names it in return. No two
  sherds have the same partner.
- `pairs()` lists just the pairs that `partner` gives, once each and in order.
- `pair_up` and `pairs()` always end, and never panic.

Assembling:
- `assemble` refuses just what [Assembling vessels](#assembling-vessels) says, with the right list,
  position and flaw.
- The kept joins, the joins set aside and the vessels are just what that section's three steps give
  for the candidates that reach the minimum. They come in the orders that it describes
  (choice_rule.stet and assembly_rule.stet).
- It makes no difference if you reorder the candidates, turn one round, or repeat one with the same
  score.
- No edge is in two joins, kept or set aside. `attached_to` gives just what the kept joins attach.
- Every sherd is in exactly one vessel, and no vessel is empty. Two sherds share a vessel just when
  kept joins connect them.
- Every glued join is kept. A vessel exceeds the limit only if glued joins alone connect all its
  sherds.
- `assemble` always ends, and never panics.

The minimum:
- No candidate below it is paired, kept or set aside.
- A candidate that reaches it is paired, kept or set aside just as it is with no minimum
  (proved.stet).

The simulated dig:
- Two edges get a perfect score just when they're identical.

The proofs assume that the call doesn't run out of memory or get stopped. They also assume that a
parallel loop gives the result of a plain one, as Stet promises. That's what makes the answer the same
on any number of threads.

Looking up a sherd, edge or vessel that doesn't exist, as with `partner` or `vessel_of`, does panic.

If you prove your own code:
- To use these rules, put a claim about the result on your function that calls `pair_up` or
  `assemble`.
- Your own `claim never panics` on that function wasn't proved when we last tried it, and
  `must not panic` refuses the call.
- `must only panic explicitly` allows the call, but can't use the longer proofs. So to look up a
  partner in a list of your own, write `labels.get(partner) else panic(…)`.
- `stet add` reports a few unproved guards and loops. None of those can make `pair_up` or `assemble`
  panic or hang.

**Only tested:**
- that the pairs would be the same if proposals were delayed or reordered across rounds. The matcher
  delivers each one in the round in which it's made, and the proofs cover just that.
- that the matcher and `assemble` finish in good time
- that the order and direction of the glued joins make no difference to an assembly
- the rest of the simulated dig, and the demo

The matcher is also compared with a plain greedy method (reference/greedy.stet) on every four-sherd
graph with three scores, on random graphs with shares and tiers of many sizes, and with the batches
of each tier's rounds delayed, split and reordered. The scripts in test/ use real threads. They
compare 150 larger random graphs, and ten million sherds on one, two, three and all threads, in the
benchmark's three loads, and in eight layouts that are meant to be slow. One gives bad joins to the
built vector code. One fails if a layout takes over 1.7 times its usual time, measured against a
sort on the same cores. That's strictest when it's run alone, since the other scripts slow the sort
too. A busy machine can also miss a limit, so a slow layout is tried again for 150 s.

`assemble` is compared with a plain method of its own (reference/plain_assembly.stet) on random
collections. test/whole_vessels.stet does that for a partly glued dig and a long chain of ten million
sherds each, and for a million with many ties on one, two, three and all threads.

Both plain methods also take a minimum. They're compared with it on random collections, on the pairs
of a dig of ten million, and on the vessels of the million with ties. test/weak_joins.stet checks that
a minimum takes only the weak joins from an assembly of ten million.

The gate doesn't run slow/new_caller.sh, which takes about ten minutes. It runs the examples above in
a new project, and proves them with an empty cache, along with other calls under
`must only panic explicitly`. Run it after changing a proof.

### What a caller's proofs need

The gate can pass while a caller's `stet prove` fails, for two reasons.

- A caller's guards can use only claims that are quick to prove. So the count of sherds, and the
  range of a bad join's position, each have a claim to themselves in every function that they pass
  through, even where a stronger claim covers them. Don't merge these with their neighbours.
- A caller proves our code again, with a shorter search and without proofs/found/. It also proves
  `parallel.map` for any list, so a closure that needs checked joins goes to `parallel.filled_by`.

So run `sh slow/new_caller.sh` after you change a claim or a proof. It runs and proves this page's
examples and other calls in a new project, and takes up to ten minutes.
