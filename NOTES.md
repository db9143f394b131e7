# Notes

## Open questions about the spec
- **Should subdividing keep to a limit?** The ticket names none, but rule 5 and SPEC.md refuse any result whose period is over the caller's. So it takes the usual `limit`. The default is enough for a week in seconds, but a fortnight in seconds or a week in milliseconds needs a larger one.
- **May subdividing be refused as too far?** Any factor is allowed, but a few large ones in a row would overflow an end. So it has a pick's bound of 10^30, and fails with the same `TooFar`. Rule 5 now says so.

## Rules that must always hold
1. A set has exactly the members that I asked for, through any unions, intersections, complements and shifts.
2. Sets with the same members are equal, however I built them, and no others are.
3. An intersection is called empty only when no integer belongs to both sets, even one too large for an Int.
4. A set's period is the shortest that it has.
5. A result whose period is over my limit is refused, and never approximated. Nothing else is refused, but for a stretch between two ends that has such a period and too many runs to list, and a picked or subdivided set that needs an end or an exception more than 10^30 from 0.
6. Counts and next members are exact, and take no longer for an enormous range, however many ends and exceptions it has.
7. A picked set has exactly the members at the positions that I asked for. So picking by a set and by its complement shares out the members, with none missed and none in both.
8. A picked set is like any other. Rules 2, 4 and 5 hold for it, every other call works on it, and picking never wraps around or panics, however often it's repeated.
9. Members at positions, positions and previous members are exact, agree with each other and with counts, and take no longer for enormous numbers.
10. A number is in a subdivided set exactly when dividing it by the factor, rounding down, gives a member of the original set.
11. A subdivided set is like any other. Rules 2, 4 and 5 hold for it, every other call works on it, and subdividing never wraps around or panics, however often it's repeated.

## Other rules
- The sets are of all the integers. Shifting, picking or subdividing a member past the end of Int doesn't lose it or wrap it around.
- A pick or a subdivision that's both too far from 0 and over the limit may be refused for either.
- Whether a set needs an end beyond 10^30 depends only on its members. The multiples of 10^18 that are above 10^30 are kept, since they could be written with an exception at 10^30.
- A `BeyondInt` says "the member is …", whichever call gave it.
