# sherds

This Stet package helps to put broken pottery back together. You give it candidate joins, each
scored by how well two broken edges agree. It pairs each sherd with at most one neighbour, or it
matches every edge and [assembles whole vessels](#assembling-vessels).

The pairs are exactly those that come from sorting all the joins and greedily taking the best one
still available, which may fall short of the best possible total. The package finds them on all
cores, and ten million sherds usually take less than half a second.

## Pairing sherds

Add the package to your project with `stet add PATH/TO/THIS/FOLDER museum/sherds`. It needs no
grants. Adding it takes a few minutes, and so does your first `stet prove` on each machine. Then put
this in src/main.stet, and run it with `stet run`.

```stet
import museum/sherds { Join }

fn main() {
  joins = [
    Join { a: 0, b: 1, score: 70 },
    Join { a: 1, b: 2, score: 90 },
    Join { a: 3, b: 0, score: 10 },
  ]

  matching = sherds.pair_up(5, joins)
  for pair in matching.pairs() { Console.print("{pair.a} joins {pair.b}") }  // 0 and 3, 1 and 2
  if matching.partner(4) is none { Console.print("4 is left single") }
}
```

| Call | What it does |
|-|-|
| `pair_up(sherd_count, joins)` | Pairs the sherds numbered `0..sherd_count`. It fails with a `BadJoin` for the first join that names an unknown sherd, or the same sherd twice. |
| `matching.partner(sherd)` | Returns the sherd's partner, or none. The sherd has to be in the collection. |
| `matching.pairs()` | Returns the joins that were taken, in order, each with its lower sherd as `a`. |

Sherd numbers and scores are `u32`s, and a higher score is better. Joins with equal scores are
ranked by their lower sherd and then their higher one, lowest first. You can list the joins in any
order and either way round. If two sherds have several joins, the best counts.

## Assembling vessels

To build whole vessels, name the edges in each candidate, and list any joins that are already glued.

```stet
import museum/sherds { EdgeJoin, End }

fn end(sherd: u32, edge: u8) -> End { End { sherd, edge } }

fn main() {
  edge_counts: List<u8> = [1, 2, 2, 1]
  glued = [EdgeJoin { a: end(0, 0), b: end(1, 0), score: 1 }]
  candidates = [
    EdgeJoin { a: end(1, 1), b: end(2, 0), score: 80 },
    EdgeJoin { a: end(3, 0), b: end(2, 1), score: 60 },
  ]

  assembly = sherds.assemble(edge_counts, candidates, glued, limit: 3)
  for vessel in 0..assembly.vessel_count() {
    Console.print("{assembly.sherds_of(vessel)}")  // [0, 1, 2] and [3]
  }

  for join in assembly.set_aside { Console.print("look at {join.a.sherd} and {join.b.sherd}") }
}
```

Each sherd has from 0 to 255 edges, numbered from 0. An *end* is a sherd and one of its edges, and
ends are ordered by sherd and then by edge. Candidates can come in any order, either way round, and
may repeat. The limit, at least 1, is the most sherds that a vessel may have. Without a useful one,
false joins chain nearly all the sherds together.

1. The glued joins take their edges, whatever their scores. They're all kept, even beyond the limit.
2. The candidates are ranked by higher score, then by their lower end, and then by their higher end,
   lowest first. Going down the ranking, each is chosen if its two edges are both free.
3. Best first, a chosen join is kept if its sherds are already in one vessel, or if their two
   vessels together don't exceed the limit. Otherwise it's set aside, and its edges stay out of use.

| Of the assembly | What it gives |
|-|-|
| `kept` | The kept joins, glued ones included, in order of their lower ends. The lower end is `a`. |
| `set_aside` | The joins that were set aside, best first. The lower end is `a`. |
| `attached_to(end)` | The end that a kept join attaches to this one, or none. The edge has to exist, which `has_edge(end)` tests. |
| `vessel_count()` | How many vessels there are, counting lone sherds. They're numbered from 0, in order of their lowest sherds. |
| `sherds_of(vessel)` | A vessel's sherds, in rising order. |
| `vessel_of(sherd)` | The number of a sherd's vessel. The sherd has to be below `sherd_count()`. |

`assemble` fails with a `Refusal`. That's `:too_large` for 2^32 or more sherds or edges in all, or
else `:bad_glued(position, flaw)` for the first bad glued join, or else
`:bad_candidate(position, flaw)`. The flaw is the first that applies of `:unknown_sherd`,
`:joined_to_itself`, `:unknown_edge` and, for a glued join, `:already_glued`.

## Skipping weak candidates

You can give `pair_up` a minimum score.

```stet
import museum/sherds { Join }

fn main() {
  joins = [Join { a: 0, b: 1, score: 70 }, Join { a: 2, b: 3, score: 69 }]
  matching = sherds.pair_up(4, joins, minimum: 70)
  for pair in matching.pairs() { Console.print("{pair.a} joins {pair.b}") }  // just 0 and 1
}
```

`assemble` takes a `minimum` too, after its limit. Candidates that score less are never paired, kept
or set aside, and the others fare just as they do with no minimum. If you leave it out, any
candidate can be taken, even with a score of 0. Each listing of a join stands on its own score, and
the minimum doesn't apply to glued joins.

A join that makes no sense is refused even if it scores below the minimum. Its position is counted
in the whole list.

## Trying it on a simulated dig

The demo breaks imaginary pots of 48 sherds each, wears their edges, scores four candidates for each
sherd, and pairs them. Run it from this folder.

    $ stet build demo/main.stet -o tmp/demo && tmp/demo --sherds 10000000 --seed 1
    digging took 1024 ms, and matching 333 ms
    sherds              10,000,000
    candidate joins     40,000,000
    pairs                4,654,098
      real neighbours    4,069,248
    left single            691,804
    sherd 0 joins sherd 9178240, with 92.85% agreement
    sherd 1 joins sherd 5299817, with 99.75% agreement
    sherd 3 joins sherd 8932668, with 98.35% agreement

With `--limit 48` it assembles vessels instead. With `--minimum 95` it skips the candidates that
have less than 95% of a perfect score, but still counts them among the candidate joins. That option
takes a whole number from 0 to 100.

For the same sherds in your own code, write `import museum/sherds/dig { Dig }` and call
`Dig.new(sherd_count, seed)`. A dig has `joins` to pair, and the same candidates as `edge_joins()` to
assemble. Its `edge_counts()` are all 4. Its `were_neighbours(a, b)` tells whether two sherds really
met, and `were_joined(a, b)` whether two ends did.

## Time and memory

These figures are for ten million sherds with 40 million candidates, on four cores. A busy machine
can take several times as long. Set `STET_CORES` to choose the number of threads.

| Job | Time | Peak memory, with the input |
|-|-|-|
| Pairing a simulated dig | 0.2 to 0.4 s | 0.7 GB |
| Pairing the worst list that we know, whose scores rise along one long chain | 6 to 9 s | 2.7 GB |
| Assembling a simulated dig | 3 to 6 s | 2.6 GB |

Number your sherds without large gaps. Pairing takes 8 bytes for each number below `sherd_count`,
and assembling takes 8 for each edge, even if it has no candidate. So catalogue numbers that reach a
billion need 8 GB.

## What's proved

The proofs hold for any collection and any minimum. None relies on checking the answer at run time.

These are proved of pairing:
- `pair_up` refuses a list just when it has a bad join. It points out the first one, and what's
  wrong with it.
- The pairs are the ones that come from sorting the joins that reach the minimum, and taking each
  whose sherds are both still free. All joins have one ranking, with no ties between different
  joins.
- Every sherd has an answer from `partner`: none, or another sherd that names it in return. No two
  sherds have the same partner.
- `pairs()` lists just the pairs that `partner` gives, once each and in order.
- `pair_up` and `pairs()` always end, and never panic.

These are proved of assembling:
- `assemble` refuses just what [Assembling vessels](#assembling-vessels) says, with the right list,
  position and flaw.
- The kept joins, the joins set aside and the vessels are just what that section's three steps give
  for the candidates that reach the minimum. They come in the orders that it describes.
- It makes no difference if you reorder the candidates, turn one round, or repeat one with the same
  score.
- No edge is in two joins, kept or set aside. `attached_to` gives just what the kept joins attach.
- Every sherd is in exactly one vessel, and no vessel is empty. Two sherds share a vessel just when
  kept joins connect them.
- Every glued join is kept. A vessel exceeds the limit only if glued joins alone connect all its
  sherds.
- `assemble` always ends, and never panics.

These are proved of a minimum score:
- No candidate below it is paired, kept or set aside.
- A candidate that reaches it is paired, kept or set aside just as it is with no minimum.

In the simulated dig, two edges get a perfect score just when they're identical.

The proofs assume that the call doesn't run out of memory or get stopped. They also assume that a
parallel loop gives the result of a plain one, as Stet promises. That's what makes the answer the
same on any number of threads.

Looking up a sherd, edge or vessel that doesn't exist, as with `partner` or `vessel_of`, does panic.

If you prove your own code, there are four things to know:
- To use these rules, put a claim about the result on your function that calls `pair_up` or
  `assemble`.
- Your own `claim never panics` on that function wasn't proved when we last tried it, and
  `must not panic` refuses the call.
- `must only panic explicitly` allows the call, but can't use the longer proofs. So to look up a
  partner in a list of your own, write `labels.get(partner) else panic(…)`.
- `stet add` reports a few unproved guards and loops. None of those can make `pair_up` or `assemble`
  panic or hang.

## What's only tested

- `pair_up` and `assemble` finish in good time.
- On real threads, the answers match those of a plain, slow method. That's tried on random
  collections and on ten million sherds, and some are repeated on one, two and three threads.
- The pairs stay the same if the threads' proposals to each other are delayed or reordered across
  rounds. The package delivers each in the round in which it's made, and the proofs cover just that.
- The order and direction of the glued joins make no difference to an assembly.
- The demo, and the rest of the simulated dig, work as described.

## For maintainers

Pairing runs the suitor algorithm. Each sherd proposes to the best partner whose offer it can beat,
and the suitor that it displaces proposes again. The joins are let in by *tiers*, from the best down
to the minimum, and a tier's pairs are final. The sherds are divided into *shares*, which trade
proposals in batches. Only one thread works on a share at a time, so there are no locks. Assembling
has the same matcher pair the edges, and then merges vessels on one thread.

| Files (.stet) | What they hold |
|-|-|
| sherds, dig | All that a caller can use |
| ranking, ends | Joins between sherds, and joins between ends |
| pairing_refusals, assembly_refusals | How each job refuses a bad join |
| matching, suitor | The pairs, and the loop over the tiers that finds them |
| tiers, planning, sieve | What a tier is, where the tiers divide, and the vector code that picks their joins |
| shares, mailing, dealing | The shares, their outboxes, and how a tier's joins reach them |
| opening, court, proposals | A tier's first round, its later rounds, and one share's part in those |
| candidates, rows, sherd_set | The flat arrays that the rounds work on |
| assembly, edges, choosing, forest, vessels | Assembling, and then its steps in order |
| greedy_rule, choice_rule, assembly_rule, proved | The rules that the answers are proved to follow |
| offer_terms, courtship, proofs/ | Terms and lemmas for the proofs |
| reference/ | The plain methods, which must share no logic with the package, and the code that compares with them |
| test/ | Scripts that use real threads, with what they share in test/common/ |
| bench/, demo/ | The benchmark, with its usual loads and its slow shapes, and the demo |

While you work, run `stet test`. The gate is `stet prove --thorough` and then
`stet test --thorough --scripts`. To time a change, run
`stet build bench/main.stet -o tmp/bench && tmp/bench`.

### What a caller's proofs need

The gate can pass while a caller's `stet prove` fails, for two reasons.

- A caller's guards can use only claims that are quick to prove. So the count of sherds, and the
  range of a bad join's position, have short claims of their own on their way up to sherds.stet,
  even where a stronger claim covers them. Don't merge these with their neighbours.
- A caller proves our code again, with a shorter search and without proofs/found/. So keep a step
  that saves a long search, even if the gate passes without it. A caller also proves `parallel.map`
  for any list, so a closure that needs checked joins has to use `parallel.filled_by`.

Run `sh slow/new_caller.sh` after you change a claim or a proof. It runs and proves this page's
examples and other calls in a new project, and takes up to ten minutes.
