# Reviews

## 2027-01-07, at 91a0f28: no bug found

What I tried, through the built demo and callers that aren't committed:
- **Small collections.** 5,000 random ones, on three and four threads, against the plain methods with
  the weak candidates taken out by hand. They had many ties, repeats, glue, sherds with 0 and 255
  edges, sizes at a share's boundary, and scores and minimums at 0, 2^31 and 2^32 - 1. Shuffling the
  candidates, and shuffling and turning the glued joins, changed nothing. The first of two bad joins
  was the one refused, even below the minimum.
- **Sixteen hard layouts,** with and without a minimum: cliques, hubs, grids, bands, 9,000 chains, all
  scores 0, and one pair listed 40 million times. At 300,007 sherds they matched the plain methods. At
  ten million, the slowest paired in 5.6 s and assembled in 7 s. A band made to mislead the sample
  paired in 6.7 s.
- **High sherd numbers.** A collection of just over 2^31 sherds gave the plain method's pairs.
- **The demo.** The ticket's case 7, the README's runs, 0, 1, 2 and 9 sherds, extreme seeds and limits,
  malformed and out-of-range `--minimum` values, and 1, 64 and 256 threads.
- **A new caller.** The steps of slow/new_caller.sh pass, and a caller's own claims about the minimum
  are proved. Its `claim never panics` isn't, as the README says.

For the owner, two known gaps that could hurt a user. Neither is a bug:
- **Memory follows the counts, however few the joins.** A billion sherd numbers with 200,000 joins took
  8.5 GB. Four million sherds of 255 edges each, with one candidate, took 8.7 GB, so ten million would
  need about 22 GB. Nothing refuses a count that won't fit. You've accepted that.
- **A bad join below the minimum refuses the whole list.** So a caller can't pad a list with rows like
  `0-0 (0)` and count on the minimum to skip them. This is the open question in NOTES.md.
