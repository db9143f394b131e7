# Notes

## Open questions about the spec
- **What is the period of a set that has ends?** It's taken to be the shortest period that holds once every end and exception is left behind, in both directions. So it depends only on the members, and a finite set's is 1.
- **Does the limit apply between two ends?** It does, since a pattern that runs from 0 to 10^18 costs as much as an endless one. But a few scattered members shouldn't be refused for their steps, so such a stretch is listed run by run if it can be. README.md has the exact rule.

## Rules that must always hold
1. A set has exactly the members that I asked for, through any unions, intersections, complements and shifts.
2. Sets with the same members are equal, however I built them, and no others are.
3. An intersection is called empty only when no integer belongs to both sets, even one too large for an Int.
4. A set's period is the shortest that it has.
5. A result whose period is over my limit is refused, and never approximated. Nothing else is refused, but for a stretch between two ends that has such a period and too many runs to list.
6. Counts and next members are exact, and take no longer for an enormous range, however many ends and exceptions it has.

## Other rules
- The sets are of all the integers. Shifting a member past the end of Int doesn't lose it or wrap it around.
