# Notes

## Open questions about the spec
- **What is the period of a set that has ends?** It's taken to be the shortest period that holds once every end and exception is left behind, in both directions. So it depends only on the members, and a finite set's is 1.
- **Does the limit apply between two ends?** It does, since a pattern that runs from 0 to 10^18 costs as much as an endless one. But a few scattered members shouldn't be refused for their steps, so such a stretch is listed run by run if it can be. README.md has the exact rule.
- **Should equal sets always be refused alike?** They aren't, between two ends. With a limit of 10, the even numbers from 2 to 400,000 can be intersected with the multiples of 3, unless they were cut from a pattern with a long period. The alternative is to work out each stretch's shortest period from its members alone, which would slow every operation that cuts a pattern.
- **Should a refusal name a limit that's enough?** It names the first period that's too long, so one result can be refused for 77, then 143 and then 1001. The alternative is to go through the whole result before refusing it, and to name a period that may not fit in an i128.
- **Are the slow cases acceptable?** README.md lists them under "Time and memory". They give exact answers, and a caller has no way to cap their time.

## Rules that must always hold
1. A set has exactly the members that I asked for, through any unions, intersections, complements and shifts.
2. Sets with the same members are equal, however I built them, and no others are.
3. An intersection is called empty only when no integer belongs to both sets, even one too large for an Int.
4. A set's period is the shortest that it has.
5. A result whose period is over my limit is refused, and never approximated. Nothing else is refused, but for a stretch between two ends that has such a period and too many runs to list.
6. Counts and next members are exact, and take no longer for an enormous range, however many ends and exceptions it has.

## Other rules
- The sets are of all the integers. Shifting a member past the end of Int doesn't lose it or wrap it around.
