# repeating

This is a Stet package for infinite sets of integers, such as every third number after ten, or the working days in a rota. You can combine such sets, ask when they coincide, and count or pick their members over enormous ranges. Every answer is exact. A result that takes too long to repeat is refused, and never approximated.

Add it to a program with `stet add PATH/TO/repeating sets/repeating`.

```stet
import sets/repeating

fn main() {
  thirds = repeating.progression(10, 3).excluding([16])  // 10, 13, 19, 22, …
  both = thirds.intersection(repeating.congruent(0, 4))  // 28, 40, 52, …

  Console.print("{both.period()}")  // 12
  if both.next_after(0) is some(first) { Console.print("{first}") }  // 28
  Console.print("{both.count(0, 1_000_000_000_000_000_000)}")  // 83333333333333332
  Console.print("{both == repeating.progression(28, 12)}")  // true

  _ = both.union(repeating.congruent(0, 101), limit: 1000) catch refusal {
    Console.print("{refusal}")  // the result needs a period of 1212, but `limit` is 1000
    return
  }
}
```

demo/main.stet is a longer example, which finds where two rotas meet.

## Terms

- A *pattern* is a rule that repeats, such as five days in every seven. Its *period* is the length after which it repeats.
- A *run* is a group of consecutive members. A pattern is *dense* if it has very many runs in each period. The densest at the default limit have half a million.
- An *end* is where a pattern starts or stops, and an *exception* is a single number that's added or left out. They cut a set into *pieces*, each of which follows one pattern.

## Calls

| To start a set | Its members |
|-|-|
| `progression(start, step)`, `progression(start, step, end)` | `start`, `start + step` and so on, forever or up to and including `end`. A negative step counts down. |
| `congruent(member, period)` | `member` plus any multiple of `period`, in both directions |
| `cycle(start, length, period)` | `length` numbers from `start`, repeated every `period` in both directions |
| `between(first, last)`, `of([1, 5])`, `empty()`, `integers()` | A range with both its ends, just those listed, none, and all |

A step can't be 0 or the least Int, and a length can't be negative. A period, a factor or a limit has to be at least 1. Those mistakes panic, so check a number from outside with `Step.of(n)`, `Period.of(n)` or `Factor.of(n)`.

| On a `RepeatingSet` | What it returns |
|-|-|
| `union(other)`, `intersection(other)`, `difference(other)` | A new set |
| `complement()`, `shifted(distance)` | A new set |
| `including(numbers)`, `excluding(numbers)` | A copy with those exceptions, so pass many at once |
| `picked(origin, positions)` | The set of the members whose positions are in `positions` |
| `subdivided(factor)` | The set in a finer unit, where each member n becomes the `factor` numbers from n × factor up |
| `has(n)`, `is_empty()`, `is_finite()`, `==`, `is_subset_of(other)`, `is_disjoint_from(other)` | A Bool, which depends only on the members |
| `next_after(n)`, `previous_before(n)` | The nearest member above or below `n`, or none |
| `member_at(origin, position)` | The member at that position, or none |
| `position_of(origin, n)` | The position of `n` as an i128, or none if it isn't a member |
| `count(first, last)` | The number of members from `first` to `last`, including both, as an i128 |
| `period()` | The shortest period that holds beyond all ends and exceptions, in both directions. A finite set's is 1. |

*Positions* number the members from an origin, which is any Int. The least member at or above the origin has position 0, and the greatest one below it has -1. A pick ignores positions that no member has.

```stet
import sets/repeating

fn main() {
  calendar = repeating.cycle(0, 5, 7).excluding([2, 14])  // 0, 1, 3, 4, 7, …
  if calendar.member_at(0, 20) is some(day) { Console.print("{day}") }  // 30

  every_third = calendar.picked(0, repeating.congruent(0, 3))  // …, -5, 0, 4, 9, 15, …
  Console.print("{every_third.period()}")  // 21

  hours = calendar.subdivided(24)  // Day 0 becomes hours 0 to 23.
  office = hours.intersection(repeating.cycle(9, 8, 24))
  Console.print("{hours.period()} {office.count(0, 503)}")  // 168 104
}
```

A set prints as its pieces, as in `{5; 1 mod 3 in 10..}`. That's for debugging, and equal sets may print differently. A text of over 10,000 characters is cut, and ends with "…". A set can't be a Map's key.

## Refusals

**`PeriodTooLong`.** A union, intersection, difference, pick or subdivision takes a `limit`, which is 1,000,000 unless you give another. It's refused if the result's own shortest period is over that. Subdividing multiplies a period by the factor, unless it's 1, so the default allows a week in seconds but not a fortnight. A huge limit is cheap for a result with few runs, but lets a dense one fill memory.

A *stretch*, which is the range between two neighboring ends or exceptions of either set, can need a long period too. The common multiples of 7 and 11 up to 10^18 need 77. If that's over the limit, the stretch is listed run by run. The call is refused if those lists would have more than `limit` runs or more than a million, not counting the first in each stretch. A wide run that's filled with a pattern within the limit may count as one.

A stretch's period depends on how the sets were built, so equal sets aren't always refused alike. The failure names the first long period that was found, so a second try with that as the limit may be refused too.

**`TooFar`.** A pick or a subdivision is refused if it needs an end or an exception more than 10^30 from 0.

**`TooLarge`.** A pick is refused once its size passes 25 million, or 25 times `limit` if that's more. Each piece counts 1, and each different pattern counts 10 plus its runs, which leaves room for 49 of the densest. An exception moves the later picks along, so it can need a pattern of its own, or two pieces for each run up to the next exception. At the default limit, a pick answers or is refused within 2 GB, apart from the two sets and some memory for each of their pieces.

**`BeyondInt`.** A shift, a pick or a subdivision keeps members that don't fit in an Int. If `next_after`, `previous_before` or `member_at` finds one, it fails with this, which holds the member.

## Time and memory

Memory goes by a set's exceptions and by the runs in one period. Looking up a member, a position or a count takes under a microsecond, even among a million pieces. Picking every third day from a calendar with 100,000 holidays takes about 0.1 s, and subdividing it takes 20 ms at any factor. At the default limit, an operation on a million exceptions or on two of the densest patterns takes a second or two.

**A difference can fill memory,** since only a pick is refused for its size. Any combination can need a dense pattern of its own for each long stretch, as when you take a sample away from a dense set whose exceptions are hundreds of periods apart. Taking every 3,600th reading from the even seconds on weekdays, with 1,000 dropouts 600 weeks apart, ran out of 6 GB. Pick by the complement of the positions instead, which answers or fails with `TooLarge`.

These cases are slow:
- **Subdividing two sets can make comparing them far slower.** One pair took 0.1 s as it was, 1.5 s by 24, and over a minute by 1,440. Compare them before you subdivide.
- A set of many different patterns takes 10 to 20 ms for each one that meets an unrelated dense pattern. A thousand short progressions with different steps are such a set, and are quick if you give their members to `of`. A picked set can be one too, though it's quick against its source.
- A result that keeps switching between nearly equal dense patterns takes up to 10 ms for each switch. So if you join the seconds on weekdays with every 26th second up to some end, and then keep the even ones, each week takes over 1 ms. Intersect each part first.
- Two dense patterns that only meet in the gaps between many long stretches take up to 0.15 s for each stretch.
- Between two ends, two patterns with hundreds of interleaved runs, each 100 or more wide, take up to 0.15 ms each time that they meet. With periods over the default limit, many wide runs that seldom meet take about 5 s with 2,000 in each pattern, and over a minute with 8,000.

So are these picks:
- A result with many runs in a period pays for them again at each exception, if those are far apart. Keeping all but every 10,000th working day takes 2 s and 1 GB if 100,000 holidays are billions of days apart. Reaching `TooLarge` can take 10 s.
- Each different dense pattern in the positions takes about 25 ms. That's repeated for each factor that its period shares with the number of members in a period of the set.
- If the set and the positions are both dense and nearly regular, each exception can take a few milliseconds. With periods over the default limit, it can take time for every pair of their runs.

## What's proved

These hold for integers of any size, whenever the call returns or fails.
- Every way of starting, combining, shifting, picking or subdividing a set gives exactly the right members, and so do complements and exceptions.
- `has`, `count`, `next_after`, `previous_before`, `position_of` and `member_at` are exact. They return none only if there's no answer, and a `BeyondInt` holds the right member.
- `==`, `is_empty`, `is_finite`, `is_disjoint_from` and `is_subset_of` say yes exactly when that's true of the members.
- `period()` is the shortest period beyond all ends and exceptions. Subdividing multiplies it by the factor, unless it's 1.
- A call that takes a limit never returns a set whose period is over it. It's never refused for its period if the result is finite, with at most `limit` members and at most a million.
- A union, intersection or difference is refused only if its period is over the limit, or if stretches that need such a period have more than `limit` runs or more than a million.
- A subdivision is refused for its period only if its own period is over the limit, or that of one of its patterns times the factor is.
- A pick or a subdivision fails with `TooFar` only if it needs an end or an exception beyond 10^30, and never returns a set that does.
- A set prints as at most 10,000 characters.

## What's only tested

The tests compare the package with a plain model, on small sets and on ones as large as an Int allows. The scripts in test/ time it at full size. These things are tested and not proved:
- Calls end, are quick and don't panic. Overflow, and the order in which a set is built or searched, are checked as they run.
- The default limit is 1,000,000, and a result with too many runs to list is in fact refused.
- Beyond the small results above, a pick is refused for its period only as "Refusals" says, and a subdivision lists every stretch that it has room for.
- A `PeriodTooLong` names the right period. It's only proved to be over the limit.
- A pick fails with `TooLarge` only when its size says so. The size is checked after each stretch, on every call, and goes by how the set is held. The 2 GB was measured by hand.
- Sets and failures print the right text.
