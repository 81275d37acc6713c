# Notes

## Open questions
- SPEC.md breaks ties "by sherd numbers" and doesn't say which way. Here the lower numbers win: joins
  with equal scores are ranked by their lower sherd, and then by their higher one.
- SPEC.md doesn't say how good a join has to be to count as "convincing". Here any candidate can be
  taken, even with a score of 0, as in the greedy method. A caller leaves out the joins it distrusts.
- SPEC.md calls for the suitor algorithm, and leaves the way that threads trade work to the builder.
  Here it runs once for each tier of scores. In a tier's first round a sherd accepts only its own
  first choice, and its other suitors propose again. We take that to be within the method.
- SPEC.md sets no limit on a collection. Here any count below 2^32 is taken, and memory grows with
  the count, however few joins there are. So a count in the billions can end the caller, the demo or
  the benchmark by running out of memory. Should counts above some limit be refused instead?

## Rules that must always hold
1. I get exactly the pairs that I'd get by sorting all the joins and taking the best one still
   available, again and again.
2. I get the same pairs on any number of threads, and in whatever order proposals arrive.
3. If my sherd is paired with yours, yours is paired with mine, and neither is in a second pair.
4. All joins have one ranking. The two sherds of a join never disagree about where it stands.
5. A join that makes no sense is refused and pointed out to me. It's never skipped in silence.
6. Ten million sherds with a few candidates each are matched in seconds, however the scores fall.

## Other rules
- A simulated dig of one sherd has no joins.
