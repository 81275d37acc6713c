# Reviews

## 2027-01-07, at 91a0f28: no bug found

What I tried, through the built demo and callers that aren't committed:
- **Small collections.** 5,000 random ones, on three and four threads, against the plain methods with
  the weak candidates taken out by hand. They had many ties, repeats, glue, sherds with 0 and 255
  edges, sizes at a share's boundary, and scores and minimums at 0, 2^31 and 2^32 - 1. Shuffling the
  candidates, and shuffling and turning the glued joins, changed nothing. The first of two bad joins
  was the one refused, even below the minimum.
- **Sixteen hard layouts,** with and without a minimum: cliques, hubs, grids, bands, 9,000 chains, all
  scores 0, and one pair listed 40 million times. At 300,007 sherds they matched the plain methods. At
  ten million, the slowest paired in 5.6 s and assembled in 7 s. A band made to mislead the sample
  paired in 6.7 s.
- **High sherd numbers.** A collection of just over 2^31 sherds gave the plain method's pairs.
- **The demo.** The ticket's case 7, the README's runs, 0, 1, 2 and 9 sherds, extreme seeds and limits,
  malformed and out-of-range `--minimum` values, and 1, 64 and 256 threads.
- **A new caller.** The steps of slow/new_caller.sh pass, and a caller's own claims about the minimum
  are proved. Its `claim never panics` isn't, as the README says.

For the owner, two known gaps that could hurt a user. Neither is a bug:
- **Memory follows the counts, however few the joins.** A billion sherd numbers with 200,000 joins took
  8.5 GB. Four million sherds of 255 edges each, with one candidate, took 8.7 GB, so ten million would
  need about 22 GB. Nothing refuses a count that won't fit. You've accepted that.
- **A bad join below the minimum refuses the whole list.** So a caller can't pad a list with rows like
  `0-0 (0)` and count on the minimum to skip them. This is the open question in NOTES.md.

## 2027-01-07, at 24d3fc7: no bug found

I looked where the review above didn't, through callers that aren't committed:
- **An independent model, and other builds.** 400 random collections of up to 100,003 sherds, with ties,
  hubs, glue and minimums, against a model written in Python from the README. Every pair, partner, kept
  join, join set aside, attachment and vessel matched, in the plain, `--dev`, `--min` and `--no-avx512`
  builds. The 150 smaller ones matched in JavaScript and Wasm too.
- **Several calls at once,** from parallel loops, `cores.map`, `cores.each` and tasks. Calls that were
  stopped part way by a CPU or memory limit did no harm to the next one.
- **A caller that runs for long.** Over 148,000 rounds of small calls, and 120 large ones with refusals
  among them, memory levelled off.
- **Feeding an answer back,** at ten million sherds. Gluing the kept joins, in either order and
  direction, gave the same assembly. So did gluing those kept at 95% and then dropping the minimum.
- **Twelve more layouts,** each also renumbered at random. They include every sherd against four
  reference sherds, 8,300 suitors with the same tastes, all pairs with scores that follow each sherd's
  quality, and deep trees of merges. At 200,003 sherds they matched the plain methods. At ten million,
  the slowest paired in 1.4 s and assembled in 2.3 s.
- **Sizes.** An assembly of just over 2^31 edges matched the plain method. 2^32 edges are `:too_large`,
  and 2^32 - 1 get as far as having their joins checked. The demo paired 200 million sherds in 6 s, and
  assembled 50 million in 12 s.
- **A crowded machine.** 64 threads on one CPU, and six demos at once, gave the usual counts in under
  10 s of assembling.
- **The dig's truth.** At every size from 0 to 150, `were_joined` and `were_neighbours` agree, the number
  of breaks is right, and each break is a candidate.
- **Shipping.** slow/new_caller.sh passes, and so does `stet release`, both of the package and of a new
  caller with an empty cache. That caller gets the right message for each kind of bad join.

I have no gap to add to the two above.
