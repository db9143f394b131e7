# Notes

## Open questions about the spec
None.

## Rules that must always hold
1. A set has exactly the members that I asked for, through any unions, intersections, complements and shifts.
2. Sets with the same members are equal, however I built them, and no others are.
3. An intersection is called empty only when no integer belongs to both sets, even one too large for an Int.
4. A set's period is the shortest that it has.
5. A result whose period is over my limit is refused, and never approximated. Nothing else is refused, but for a stretch between two ends that has such a period and too many runs to list, a picked or subdivided set that needs an end or an exception more than 10^30 from 0, and a picked set that's too large to hold. That's one whose size passes 25 million, or 25 times my limit if that's more. Each piece counts 1, and each different pattern counts 10 plus its runs.
6. Counts and next members are exact, and take no longer for an enormous range, however many ends and exceptions it has.
7. A picked set has exactly the members at the positions that I asked for. So picking by a set and by its complement shares out the members, with none missed and none in both.
8. A picked set is like any other. Rules 2, 4 and 5 hold for it, every other call works on it, and picking never wraps around or panics, however often it's repeated.
9. Members at positions, positions and previous members are exact, agree with each other and with counts, and take no longer for enormous numbers.
10. A number is in a subdivided set exactly when dividing it by the factor, rounding down, gives a member of the original set.
11. A subdivided set is like any other. Rules 2, 4 and 5 hold for it, every other call works on it, and subdividing never wraps around or panics, however often it's repeated.
12. At the default limit, a pick gives me the exact set or a refusal that I can catch, within 2 GB. It never fills memory.
13. Printing a set is quick, and gives at most 10,000 characters, whatever the set is.

## Other rules
- The sets are of all the integers. Shifting, picking or subdividing a member past the end of Int doesn't lose it or wrap it around.
- A pick or a subdivision that could be refused for several reasons may be refused for any of them.
- Whether a set needs an end beyond 10^30 depends only on its members. The multiples of 10^18 that are above 10^30 are kept, since they could be written with an exception at 10^30.
- A text that's cut has 9,997 characters before its "…", so that it fits in 10,000 bytes too.
- A `BeyondInt` says "the member is …", whichever call gave it.
