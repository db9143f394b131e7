# Notes

## Open questions about the spec
None.

## Rules that must always hold
1. A set has exactly the members that I asked for, through any unions, intersections, complements, shifts, picks and subdivisions. So picking by a set and by its complement shares out the members, with none missed and none in both. A number is in a subdivided set exactly when dividing it by the factor, rounding down, gives a member of the original.
2. Sets with the same members are equal, however I built them, and no others are.
3. An intersection is called empty only when no integer belongs to both sets, even one too large for an Int.
4. A set's period is the shortest that it has.
5. A result whose period is over my limit is refused, and never approximated. Only three other things are refused:
   - a stretch between two ends that has such a period, and too many runs to list
   - a picked or subdivided set that needs an end or an exception more than 10^30 from 0
   - a picked set whose size passes 25 million, or 25 times my limit if that's more, where each piece counts 1, and each different pattern counts 10 plus its runs
6. Counts, positions, members at positions, and next and previous members are exact and agree with each other. They take no longer for enormous numbers or ranges, however many ends and exceptions the set has.
7. A picked or subdivided set is like any other. These rules hold for it, and every other call works on it. Picking and subdividing never wrap around or panic, however often they're repeated.
8. At the default limit, a pick gives me the exact set or a refusal that I can catch, within 2 GB. It never fills memory.
9. Printing a set is quick, and gives at most 10,000 characters, whatever the set is.

## Other rules
- A pick or a subdivision that could be refused for several reasons may be refused for any of them.
- Whether a set needs an end beyond 10^30 depends only on its members. The multiples of 10^18 that are above 10^30 are kept, since they could be written with an exception at 10^30.
- A text that's cut has 9,997 characters before its "…", so that it fits in 10,000 bytes too.
- A `BeyondInt` says "the member is …", whichever call gave it.
