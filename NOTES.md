# Notes

## Open questions about the spec
- **When does a picked set need an end beyond 10^30?** It's taken to be when its members don't simply repeat from 10^30 outward, so that it depends only on them. The multiples of 10^18 that are above 10^30 are kept, since they could be written with an exception at 10^30.
- **May a pick succeed with more runs than the cap?** It does where one of the two patterns fills a wide run of the other, which an intersection also lists as one run. The alternative is to refuse, say, a trillion working days with every billionth left out.
- **Should a member that's too large still be called "the next member"?** `member_at` fails with the same `BeyondInt` as `next_after`, whose message has to stay. Other words would need another type of failure, or a new field that breaks callers' patterns.

## Rules that must always hold
1. A set has exactly the members that I asked for, through any unions, intersections, complements and shifts.
2. Sets with the same members are equal, however I built them, and no others are.
3. An intersection is called empty only when no integer belongs to both sets, even one too large for an Int.
4. A set's period is the shortest that it has.
5. A result whose period is over my limit is refused, and never approximated. Nothing else is refused, but for a stretch between two ends that has such a period and too many runs to list, and a picked set that needs an end or an exception more than 10^30 from 0.
6. Counts and next members are exact, and take no longer for an enormous range, however many ends and exceptions it has.
7. A picked set has exactly the members at the positions that I asked for. So picking by a set and by its complement shares out the members, with none missed and none in both.
8. A picked set is like any other. Rules 2, 4 and 5 hold for it, every other call works on it, and picking never wraps around or panics, however often it's repeated.
9. Members at positions, positions and previous members are exact, agree with each other and with counts, and take no longer for enormous numbers.

## Other rules
- The sets are of all the integers. Shifting or picking a member past the end of Int doesn't lose it or wrap it around.
- A pick that's both too far from 0 and over the limit may be refused for either.
