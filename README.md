# sherds

Pairs pottery sherds by how well their broken edges agree. Give it scored candidate joins, and it
runs the suitor algorithm on all cores. The pairs are exactly those that come from sorting all the
joins and greedily taking the best one still available, whatever the number of threads. That may
fall short of the best possible total. Ten million sherds take a little over a second.

## Using it

Add it with `stet add PATH/TO/THIS/FOLDER museum/sherds`. It needs no grants.

```stet
import museum/sherds { Join }

fn main() {
  joins = [
    Join { a: 0, b: 1, score: 70 },
    Join { a: 1, b: 2, score: 90 },
    Join { a: 3, b: 0, score: 10 },
  ]

  matching = sherds.pair_up(5, joins)
  for pair in matching.pairs() { Console.print("{pair.a} joins {pair.b}") }  // 0 and 3, 1 and 2
  if matching.partner(4) is none { Console.print("4 is left single") }
}
```

| Call | What it does |
|-|-|
| `pair_up(sherd_count, joins)` | Pairs the sherds numbered `0..sherd_count`. It fails with a `BadJoin` if a join names an unknown sherd, or the same sherd twice. |
| `matching.partner(sherd)` | Returns the sherd's partner, or none. The sherd has to be in the collection. |
| `matching.pairs()` | Returns the joins that were taken, in order, each with its lower sherd as `a`. |

Sherd numbers and scores are `u32`s, and a higher score is better. Joins with equal scores are ranked
by their lower sherd and then their higher one, lowest first. List each join once, in any order and
either way round. If two sherds have several joins, the best counts. Set `STET_CORES` to choose the
number of threads.

For sherds to try it on, `import museum/sherds/dig { Dig }`. `Dig.new(sherd_count, seed)` breaks some
imaginary pots, wears their edges, and scores four `joins` for each sherd. Its `were_neighbours(a, b)`
tells whether a pair is a true one.

## The demo

    $ stet build demo/main.stet -o tmp/demo && tmp/demo --sherds 10000000 --seed 1
    digging took 831 ms, and matching 1143 ms
    sherds              10,000,000
    candidate joins     40,000,000
    pairs                4,654,098
      real neighbours    4,069,248
    left single            691,804
    sherd 0 joins sherd 9178240, with 92.85% agreement
    sherd 1 joins sherd 5299817, with 99.75% agreement
    sherd 3 joins sherd 8932668, with 98.35% agreement

That's on four cores, with a peak of 2.3 GB. Beyond the caller's own list, matching takes about 40
bytes for each join and 25 for each sherd. The slowest layout that we know, one chain of rising
scores through all ten million, can't be shared among threads and takes about 6 seconds.

## How it works

The sherds are divided into as many as 256 shares (shares.stet), and each share keeps its sherds'
candidates in flat arrays, best first (candidates.stet). In each round (suitor.stet) every share
sends the others a batch of proposals, and then gets back a batch of its suitors that were refused
or displaced. A thread only writes to the share that it's working on, so there are no locks. When
few suitors are still free, one thread finishes them off.

## What's proved

- The joins have one ranking, with no circles and no ties between different joins. The numbers that
  the matcher compares follow that ranking, from either end of a join.
- When a sherd compares two offers, it keeps the better one and names the other's suitor as the loser.
- `pair_up` refuses a list just when it has a bad join, and points to the first one.
- The simulated edges get a perfect score just when they're identical.

**Checked on every call:** `partner` is mutual, and never gives two sherds the same partner. That's
proved from a check at the end of `pair_up`, which would panic sooner than return such an answer.

**Only tested:** that the pairs are the greedy method's, that `pairs()` lists them, and that the
matcher finishes in good time. It's compared with a plain greedy method (reference/greedy.stet) on
every four-sherd graph with three scores, on random graphs with shares of many sizes, and with
batches delayed, split and reordered. The scripts in test/ compare ten million sherds on one, two,
three and all threads, and in four layouts that are meant to be slow.
