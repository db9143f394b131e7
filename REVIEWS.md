# Reviews

## 2027-01-07, at 7a70ce6

One bug, of speed. I saw no wrong answer, no needless refusal and no panic.

### What I tried
All of it ran from a separate project that imports the package.
- About 87,000 chained unions, intersections, differences, picks and subdivisions of small sets, against an independent model. Each was tried with its shortest period as the limit, and with one less.
- About 480,000 random operations with numbers up to both ends of Int, looking for panics and hangs.
- About 45,000 timed operations on rotas in hours, minutes, seconds and milliseconds, with up to 100,000 holidays. Five took between 5 and 25 s, on sets with very many runs or pieces, and four of those had a raised limit.
- README.md's examples, the edge at 10^30, the messages, printing, and `==` on lists and tuples of sets.

### Bug: a pick takes minutes when a set with many runs has a few nearby exceptions
A reading is taken every other second on weekdays, and 1,000 readings on the first day are missing. Keep all but every 3,600th. Every call has the default limit.

```stet
import sets/repeating { congruent, cycle }

fn main() {
  ticks = cycle(0, 5, 7).subdivided(86_400).intersection(congruent(0, 2))
  kept = ticks.excluding(List.filled_by(1000, n => 20 * n))
  picked = kept.picked(0, congruent(0, 3600).complement())
  Console.print("{picked.period()}")  // 604800
}
```

**Right:** a second or two. `kept.difference(kept.picked(0, congruent(0, 3600)))` gives an equal set in 0.3 s. All but every 1,000th takes 1.1 s, even with 3,600 exceptions. README.md's slow picks don't cover this, since they need exceptions that are far apart, many different patterns, or longer periods.

**Seen:** the right set, after 228 s. With 100 exceptions it took 25 s, and with 3,600 I stopped it after 9 minutes. Memory stayed under 100 MB.

It happens without subdividing too. Take `congruent(0, 2).difference(congruent(400_000, 499_999))`, without 2, 22, 42 and so on, and pick `congruent(0, 249_999).complement()` from origin 400,000. That took 24 s with 100 exceptions, and I stopped it after 200 s with 1,000. With 0 in place of the first 400,000, both take 0.4 s.

### Known gaps, for the owner to decide
README.md or NOTES.md names each of these, so I don't count them as bugs. "Dense" is `congruent(0, 2).difference(congruent(0, 499_999))`.
1. **A pick can fill memory at the default limit, with no refusal.** From the integers without 100 numbers that are 3,000,000 apart, picking by the dense set took 19 s and 3.5 GB. With 1,000, I stopped it at 8 GB.
2. **A finer unit can make a quick comparison take minutes.** Let p be 100,003 and q be 100,019. One set is `congruent(0, 3)` with `congruent(2, 3 * p)`, from 3 to 3pq, and the other is `congruent(1, 3)` with `congruent(2, 3 * q)`. `is_disjoint_from` took 0.1 s. With both subdivided by 24 it took 1.9 s, and by 1,440 I stopped it after two minutes. README.md names the slow case, but "Finer units" only says that a larger limit costs no more.
3. **A fortnightly rota in seconds is refused by default,** as in `cycle(0, 9, 14).subdivided(86_400)`. With two ends it's listed instead, and can then be slower in seconds than in hours. With 100,000 holidays 70 days apart, that was 0.16 s against 0.03 s. With `limit: 1_209_600` it took 0.05 s. This is the first open question in NOTES.md.
4. **Equal sets aren't always refused alike.** `progression(2, 2, 400_000)` equals the dense set from 2 to 400,000. By 24 with a limit of 1,000, the first is subdivided, and the second is refused for a period of 23,999,952.
5. **The period in a refusal may not be enough for a second try.** `progression(0, 7).union(progression(0, -11))`, intersected with `congruent(0, 13)`, asks for 143, and then for 1,001.
6. **Many different patterns against a dense one are slow.** A thousand progressions of 21 members, with steps from 3 to 1,002, took 25 s to intersect with the dense set. README.md gives about 7 s for such a case.

## 2027-01-07, second review, at ebc8722

Three more bugs, all of speed, and all at the default limit. I saw no wrong answer, no needless refusal and no panic.

### What I tried
All of it ran from a separate project that imports the package. Up to four runs shared the machine, so the times are rough.
- About 190,000 timed operations, each on the results of earlier ones, with periods up to a million, up to 3,000 exceptions at a time and ends up to 10^17. That led to bugs 2 and 3.
- 300,000 picks built from a known answer, whose period is up to 101 times shorter than the set's, in units up to a billion. Each was accepted with that short period as the limit. The endless ones were refused with one less, and named the right period.
- The same call on equal sets that were built differently, printing large sets, one set shared by 64 tasks, and `Step.of`, `Period.of` and `Factor.of` from outside.

### Bug 1: comparing a sample with the set that it was picked from takes minutes
A reading is taken every other second on weekdays, and up to 10,000 are missing over ten years. Every 3,600th is set aside.

```stet
ticks = cycle(0, 5, 7).subdivided(86_400).intersection(congruent(0, 2))
readings = ticks.excluding(List.filled_by(10_000, n => 30_000 * n))
sample = readings.picked(0, congruent(0, 3600))  // 0.4 s
is_inside = sample.is_subset_of(readings)  // 58 s
rest = readings.difference(sample)  // 162 s
```

**Right:** under a second each. Rebuild the sample with `of` for its 29,761 members from 0 to 300,000,000, and keep the rest of it. That set is `==` to the sample, and the same two calls take 0.07 s and 0.4 s. README.md warns of many different patterns, but this caller gave one pattern and one list of exceptions. Its warning about a pick's alignments is for results with many runs, and this one has 60 a week.

**Seen:** the right answers, in the times above. With every 43,200th, the sample has only 2,481 members in that range, and the calls took 33 s and 182 s. This isn't the first review's bug, since the pick itself is quick. It also means that the quick way round that bug, a pick and a difference, is slow once the exceptions are spread out.

### Bug 2: an intersection between two ends takes minutes, even to be refused
A line is busy on odd seconds, and throughout office hours. It's polled on the even seconds that aren't multiples of 13.

```stet
office = cycle(9 * 3600, 8 * 3600, 86_400)
busy = congruent(1, 2).union(office)
polls = progression(0, 2, end: 10_000_000_000).difference(congruent(0, 13))
both = polls.intersection(busy)  // 351 s
```

**Right:** under a second. `polls.intersection(office).union(polls.intersection(congruent(1, 2)))` gives an equal set in 0.08 s. README.md names patterns with both wide and narrow runs, but gives half a minute for a million meetings. Here they meet once a day, on 115,741 days.

**Seen:** the right set, after 351 s. With an end of 315,360,000, which is ten years, it took about 10 s in either order. With an end of 10^18, I stopped it after 9 minutes with no answer, while the other way of writing it was refused for a period of 1,123,200.

### Bug 3: intersecting a union with the even numbers takes time in proportion to the range
There are no exceptions, and each of the three sets has one run in its period.

```stet
weekdays = cycle(0, 5, 7).subdivided(86_400)
polls = progression(1, 26, end: 100_000_000_000)
evens = congruent(0, 2)
both = weekdays.union(polls).intersection(evens)  // 0.05 s for the union, and 216 s for the rest
```

**Right:** under a second. `weekdays.intersection(evens).union(polls.intersection(evens))` gives an equal set in 0.06 s. The nearest of README.md's slow cases is a result that switches between two dense patterns that are nearly the same. This result is just the even seconds on weekdays, everywhere.

**Seen:** the right set, after 216 s. With an end of 10^10 it took 27 s.

### Known gaps, for the owner to decide
1. **Printing a set can take gigabytes.** `"{kept}"`, for `kept` in the first review's bug, took 20 s and 3.3 GB, and gave 1.7 GB of text. That set has one pattern and 1,000 exceptions. README.md says that printing is for debugging, but not what it can cost, and a log line is an easy way to meet it.
2. **A pick that fills memory is easy to reach by chance.** This is the first review's gap 1. Five of my random picks had reached between 6 and 18 GB when I stopped them after 45 s. One of them picked from every other number, with scattered exceptions, by just `cycle(328_554, 287_590, 499_999)`. So the positions needn't be one of the densest patterns.
