# Notes

## Rules that must always hold
1. I get exactly the pairs that I'd get by sorting all the joins that reach my minimum score and
   taking the best one still available, again and again. That's so on any number of threads, and in
   whatever order proposals arrive.
2. If my sherd is paired with yours, yours is paired with mine, and neither is in a second pair.
3. All joins have one ranking. The two sherds of a join never disagree about where it stands.
4. A join that makes no sense is refused and pointed out to me. It's never skipped in silence,
   even if it scores below my minimum.
5. Ten million sherds with a few candidates each are matched in seconds, however the scores fall.
6. When I assemble vessels, no edge is in two joins, kept or set aside, and every sherd is in exactly
   one vessel.
7. What I glued stays together, and a vessel exceeds my limit only if glued joins alone connect all
   its sherds.
8. I get exactly the assembly that the plain method gives, on any number of threads, however my
   candidates are ordered. That method takes my glued joins, then each candidate that reaches my
   minimum and whose edges are both free, best first, and sets aside those that would merge two
   vessels into one that's over my limit.
9. A minimum only takes weak candidates away. One that scores less is never paired, kept or set
   aside, and one that reaches it fares just as it does with no minimum. The minimum doesn't apply to
   glued joins.

## Other rules
- No count is refused for the memory that it needs.
- A simulated dig of one sherd has no joins.
- The demo counts a kept join as real only if its two edges were the two sides of one break. It isn't
  enough that its sherds were neighbours.
