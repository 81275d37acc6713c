# Notes

## Open questions
- Should a join that makes no sense be refused even if it scores below the minimum? You asked for weak
  candidates to be "simply skipped", but rule 5 says that such a join never is. For now it's refused,
  with its position in the whole list.

## Rules that must always hold
1. I get exactly the pairs that I'd get by sorting all the joins that reach my minimum score and
   taking the best one still available, again and again.
2. I get the same pairs on any number of threads, and in whatever order proposals arrive.
3. If my sherd is paired with yours, yours is paired with mine, and neither is in a second pair.
4. All joins have one ranking. The two sherds of a join never disagree about where it stands.
5. A join that makes no sense is refused and pointed out to me. It's never skipped in silence,
   even if it scores below my minimum.
6. Ten million sherds with a few candidates each are matched in seconds, however the scores fall.
7. When I assemble vessels, no edge is in two joins, kept or set aside, and every sherd is in exactly
   one vessel.
8. What I glued stays together, and a vessel exceeds my limit only if glued joins alone connect all
   its sherds.
9. I get exactly the assembly that the plain method gives, on any number of threads, however my
   candidates are ordered. That method takes my glued joins, then each candidate that reaches my
   minimum and whose edges are both free, best first, and sets aside those that would merge two
   vessels into one that's over my limit.
10. No candidate that scores below my minimum is ever paired, kept or set aside. The minimum doesn't
    apply to glued joins.
11. A minimum only takes weak joins away. A candidate that reaches it is paired, kept or set aside
    just as it is with no minimum.

## Other rules
- With no minimum, any candidate can be taken, even with a score of 0.
- No count is refused for the memory that it needs.
- A simulated dig of one sherd has no joins.
- The demo counts a kept join as real only if its two edges were the two sides of one break. It isn't
  enough that its sherds were neighbours.
