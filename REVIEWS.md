# Reviews

## 2027-01-07, at 7a70ce6

One bug, of speed. I saw no wrong answer, no needless refusal and no panic.

### What I tried
All of it ran from a separate project that imports the package.
- About 87,000 chained unions, intersections, differences, picks and subdivisions of small sets, against an independent model. Each was tried with its shortest period as the limit, and with one less.
- About 480,000 random operations with numbers up to both ends of Int, looking for panics and hangs.
- About 45,000 timed operations on rotas in hours, minutes, seconds and milliseconds, with up to 100,000 holidays. Five took between 5 and 25 s, on sets with very many runs or pieces, and four of those had a raised limit.
- README.md's examples, the edge at 10^30, the messages, printing, and `==` on lists and tuples of sets.

### Bug: a pick takes minutes when a set with many runs has a few nearby exceptions
A reading is taken every other second on weekdays, and 1,000 readings on the first day are missing. Keep all but every 3,600th. Every call has the default limit.

```stet
import sets/repeating { congruent, cycle }

fn main() {
  ticks = cycle(0, 5, 7).subdivided(86_400).intersection(congruent(0, 2))
  kept = ticks.excluding(List.filled_by(1000, n => 20 * n))
  picked = kept.picked(0, congruent(0, 3600).complement())
  Console.print("{picked.period()}")  // 604800
}
```

**Right:** a second or two. `kept.difference(kept.picked(0, congruent(0, 3600)))` gives an equal set in 0.3 s. All but every 1,000th takes 1.1 s, even with 3,600 exceptions. README.md's slow picks don't cover this, since they need exceptions that are far apart, many different patterns, or longer periods.

**Seen:** the right set, after 228 s. With 100 exceptions it took 25 s, and with 3,600 I stopped it after 9 minutes. Memory stayed under 100 MB.

It happens without subdividing too. Take `congruent(0, 2).difference(congruent(400_000, 499_999))`, without 2, 22, 42 and so on, and pick `congruent(0, 249_999).complement()` from origin 400,000. That took 24 s with 100 exceptions, and I stopped it after 200 s with 1,000. With 0 in place of the first 400,000, both take 0.4 s.

### Known gaps, for the owner to decide
README.md or NOTES.md names each of these, so I don't count them as bugs. "Dense" is `congruent(0, 2).difference(congruent(0, 499_999))`.
1. **A pick can fill memory at the default limit, with no refusal.** From the integers without 100 numbers that are 3,000,000 apart, picking by the dense set took 19 s and 3.5 GB. With 1,000, I stopped it at 8 GB.
2. **A finer unit can make a quick comparison take minutes.** Let p be 100,003 and q be 100,019. One set is `congruent(0, 3)` with `congruent(2, 3 * p)`, from 3 to 3pq, and the other is `congruent(1, 3)` with `congruent(2, 3 * q)`. `is_disjoint_from` took 0.1 s. With both subdivided by 24 it took 1.9 s, and by 1,440 I stopped it after two minutes. README.md names the slow case, but "Finer units" only says that a larger limit costs no more.
3. **A fortnightly rota in seconds is refused by default,** as in `cycle(0, 9, 14).subdivided(86_400)`. With two ends it's listed instead, and can then be slower in seconds than in hours. With 100,000 holidays 70 days apart, that was 0.16 s against 0.03 s. With `limit: 1_209_600` it took 0.05 s. This is the first open question in NOTES.md.
4. **Equal sets aren't always refused alike.** `progression(2, 2, 400_000)` equals the dense set from 2 to 400,000. By 24 with a limit of 1,000, the first is subdivided, and the second is refused for a period of 23,999,952.
5. **The period in a refusal may not be enough for a second try.** `progression(0, 7).union(progression(0, -11))`, intersected with `congruent(0, 13)`, asks for 143, and then for 1,001.
6. **Many different patterns against a dense one are slow.** A thousand progressions of 21 members, with steps from 3 to 1,002, took 25 s to intersect with the dense set. README.md gives about 7 s for such a case.
