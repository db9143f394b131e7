# repeating

A Stet package for infinite sets of integers, such as every third number after ten. You can combine them, ask when they coincide, and count or pick their members over enormous ranges, all exactly.

Add it to a program with `stet add PATH/TO/repeating sets/repeating`.

```stet
import sets/repeating

fn main() {
  thirds = repeating.progression(10, 3).excluding([16])  // 10, 13, 19, 22, …
  both = thirds.intersection(repeating.congruent(0, 4))  // 28, 40, 52, …

  Console.print("{both.period()}")  // 12
  if both.next_after(0) is some(first) { Console.print("{first}") }  // 28
  Console.print("{both.count(0, 1_000_000_000_000_000_000)}")  // 83333333333333332
  Console.print("{both == repeating.progression(28, 12)}")  // true

  _ = both.union(repeating.congruent(0, 101), limit: 1000) catch refusal {
    Console.print("{refusal}")  // the result needs a period of 1212, but `limit` is 1000
    return
  }
}
```

demo/main.stet is a longer example, which finds where two rotas meet.

## Calls

| To start a set | Its members |
|-|-|
| `progression(start, step)`, `progression(start, step, end)` | `start`, `start + step` and so on, forever or up to and including `end`. A negative step counts down. |
| `congruent(member, period)` | `member` plus any multiple of `period`, in both directions |
| `cycle(start, length, period)` | `length` numbers from `start`, repeated every `period` in both directions |
| `between(first, last)`, `of([1, 5])`, `empty()`, `integers()` | A range with both its ends, just those listed, none, and all |

A step can't be 0 or the least Int, a period, a factor or a limit has to be at least 1, and a length can't be negative. Those mistakes panic, so check a number from outside with `Step.of(n)`, `Period.of(n)` or `Factor.of(n)`.

| On a `RepeatingSet` | What it returns |
|-|-|
| `union(other)`, `intersection(other)`, `difference(other)` | A new set. Each takes a `limit`, and may fail with `PeriodTooLong`. |
| `complement()`, `shifted(distance)` | A new set |
| `including(numbers)`, `excluding(numbers)` | A new set with those exceptions. Each call copies the set, so pass many at once. |
| `has(n)`, `is_empty()`, `is_finite()` | A Bool |
| `==`, `is_subset_of(other)`, `is_disjoint_from(other)` | A Bool, which depends only on the members. These need no limit. |
| `next_after(n)` | The least member above `n`, or none. It fails with `BeyondInt` if that member is too large for an Int. |
| `previous_before(n)` | The greatest member below `n`, or none. It fails with `BeyondInt` if that member is too small for an Int. |
| `member_at(origin, position)` | The member at that position, or none. It fails with `BeyondInt` if that member doesn't fit in an Int. |
| `position_of(origin, n)` | The position of `n` as an i128, or none if it isn't a member |
| `picked(origin, positions)` | The set of the members whose positions are in `positions`. It takes a `limit`, and may fail with `PeriodTooLong`, `TooFar` or `TooLarge`. |
| `subdivided(factor)` | The set in a finer unit, where each member becomes a block of `factor` numbers. It takes a `limit`, and may fail with `PeriodTooLong` or `TooFar`. |
| `count(first, last)` | The number of members from `first` to `last`, including both, as an i128 |
| `period()` | The shortest period that holds beyond all ends and exceptions, in both directions. A finite set's is 1. |

A set prints as its pieces, as in `{5; 1 mod 3 in 10..}`. That's for debugging, and equal sets may print differently. The text has at most 10,000 characters. A longer one is cut, and ends with "…". A set can't be a Map's key.

## Positions

Members are numbered from an origin, which is any Int. The least member at or above the origin has position 0, and the greatest one below it has -1. Where the members run out, so do the positions, and a pick ignores those that no member has.

```stet
import sets/repeating

fn main() {
  calendar = repeating.cycle(0, 5, 7).excluding([2, 14])  // 0, 1, 3, 4, 7, …

  if calendar.member_at(0, 20) is some(day) { Console.print("{day}") }  // 30
  if calendar.position_of(0, 15) is some(position) { Console.print("{position}") }  // 9
  if calendar.previous_before(15) is some(day) { Console.print("{day}") }  // 11

  every_third = calendar.picked(0, repeating.congruent(0, 3))  // …, -5, 0, 4, 9, 15, …
  Console.print("{every_third.period()}")  // 21
}
```

Picked members beyond an Int are kept. But a pick fails with `TooFar` if its members don't simply repeat beyond 10^30 from 0, since it would need an end or an exception there.

A pick fails with `TooLarge` once the set that it's building passes a size of 25 million, or 25 times `limit` if that's more. Each piece between two ends or exceptions counts 1, and each different pattern counts 10 plus its runs. An exception moves the later picks along, so it can need a pattern of its own, or a list with two pieces for each run. There's room for 49 of the densest patterns.

## Finer units

`subdivided` turns each member n into the numbers from n × factor to n × factor + factor − 1. With a factor of 24, day 0 becomes hours 0 to 23, day -1 becomes -24 to -1, and a holiday becomes 24 hours off.

```stet
import sets/repeating

fn main() {
  calendar = repeating.cycle(0, 5, 7).excluding([2, 14])
  hours = calendar.subdivided(24)
  office = hours.intersection(repeating.cycle(9, 8, 24))
  Console.print("{hours.period()} {office.count(0, 503)}")  // 168 104

  milliseconds = calendar.subdivided(86_400_000, limit: 604_800_000)
  Console.print("{milliseconds.period()}")  // 604800000
}
```

The period is multiplied by the factor too, unless it's 1. The default limit is enough for a week in seconds. For more, pass a larger one, which costs no more time or memory. As with a pick, members beyond an Int are kept, and a result that needs an end or an exception beyond 10^30 fails with `TooFar`.

## The limit

`limit` is 1,000,000 unless you give another. A result is refused if its own shortest period is over that, whatever the periods of the sets that made it.

A stretch between two ends can need a long period too, as the common multiples of 7 and 11 up to 10^18 do. If that's over the limit, the stretch is listed run by run. It's refused if all such stretches together would list more than `limit` runs, or more than a million, not counting the first in each stretch. So a finite result with no more members than both of those numbers is never refused for its period.

A wide run that's filled with the other set's pattern can be listed as one, if that pattern is within the limit. So a result with more runs than that isn't always refused.

A pick is refused for its period in the same way, and each end or exception of either set starts a new stretch. So is a subdivision, where a stretch needs its own pattern's period times the factor.

Between two ends, the period that counts is that of the patterns that the sets were built from. So an operation may be refused for one set, and succeed for an equal one.

A `PeriodTooLong` names the period of the first part of the result that was found to be over the limit. Other parts may need more, so a second try with that period as the limit may be refused too.

## Time and memory

A set's memory goes by its exceptions and by the runs of consecutive members in one period. So a huge limit is cheap for sparse results, such as the intersection of two progressions, but lets a dense one fill memory.

`has`, `count`, `next_after`, `previous_before`, `member_at` and `position_of` take a few binary searches, however large the numbers. That was under a microsecond on sets with a million pieces.

At the default limit, combining or comparing two of the densest patterns takes a second or two, and so do a million exceptions. Those costs add up and don't multiply, apart from these cases:
- Each different pair of patterns that lie side by side in the two sets is paid for separately, and a picked set can have a pattern for each exception. That's quick for a sample and its source, or wherever one pattern has few runs in a common period that's within the limit. Otherwise it's about 10 to 20 ms for each pair with a dense pattern, as for a thousand short progressions with different steps.
- Each such pair can also need its own dense pattern in the result, if it lasts long enough. Taking a sample away from a dense source whose exceptions are hundreds of periods apart can fill memory, since only a pick is refused for its size.
- Two dense patterns can miss each other throughout many long stretches, and meet all the time in the gaps that were cut out between them. Each such stretch then takes up to about 0.15 s.
- A stretch of under two periods can follow a dense pattern that's the same there as its neighbor's, or nearly. Each takes up to about 10 ms, even if they're then merged. So `weekdays.union(polls).intersection(evens)`, in seconds, takes over 1 ms for each week if the union had to be listed. Intersecting each part first is quick.
- Between two ends, two patterns that each have hundreds of runs, of 100 numbers or more, can interleave and meet just once in a period. Each meeting then takes up to about 0.15 ms, so listing a million can take two minutes.

With longer periods, two patterns of many wide runs can drift for a long time without meeting. Comparing or combining them between two ends can take time for every pair of runs. That's about 5 s with 2,000 runs in each, and over a minute with 8,000.

Picking every third or every 1,000th working day from a calendar with 100,000 holidays takes about 0.1 s, however far away the origin and the holidays are. A million exceptions take a second or two. From ten years of readings in seconds, with 10,000 dropouts, picking every 3,600th or all the rest takes under half a second, and so does comparing or combining that sample with its source.

At the default limit, a pick answers or is refused within 2 GB, apart from the two sets themselves and some memory for each of their pieces. These picks stay slow:
- Each exception moves the later picks along, and each different alignment needs its own copy of the result's pattern, or a list of its runs. That matters when the pattern has many runs and the exceptions are far apart. Picking all but every 10,000th working day takes 2 s and 1 GB if the 100,000 holidays are billions of days apart. It can take about 10 s to reach the size that's refused.
- Each different dense pattern in the positions takes about 25 ms, for each common factor that its period has with the number of members in a period of the set.
- If both patterns are dense and nearly regular, finding the period takes a few milliseconds for each alignment. With longer periods, it can take time for every pair of runs, if the two patterns' irregularities nearly cancel out.

Subdividing a calendar with 100,000 holidays takes about 20 ms, whatever the factor is, and a million exceptions take under half a second. A result that switches between two dense patterns that are nearly the same is slower, as above.

## What's proved

These hold for integers of any size, whenever the call returns or fails. That it doesn't panic or run forever is only tested.
- Each way of starting a set gives exactly the members that are listed above.
- A union, intersection, difference, complement, shift or exception has exactly the right members. Nothing is approximated.
- `has` and `count` are exact. `next_after` returns the least member above `n`, and none only if there's none. If it fails, the `BeyondInt` holds that member, which is too large for an Int.
- `position_of` and `member_at` agree with a count of the members from the origin, and `previous_before` returns the greatest member below `n`. Each returns none only if there's no answer, and a `BeyondInt` holds the exact member, which doesn't fit in an Int.
- A picked set has exactly the members whose positions were asked for. So picks by a set and by its complement share out the members.
- A number is in a subdivided set exactly when dividing it by the factor, rounding down, gives a member of the original. Its period is the original's times the factor, or 1 if that was 1.
- `==`, `is_empty`, `is_finite`, `is_disjoint_from` and `is_subset_of` say yes exactly when that's true of the members. So sets with the same members are equal, and an intersection is called empty only when no integer belongs to both sets.
- `period()` is a period of the members beyond all ends and exceptions, and no shorter one is.
- A union, intersection, difference, pick or subdivision that's returned has a period within the limit.
- None of those five is refused for its period if the result is finite, with at most `limit` members and at most a million. That holds however the sets were built.
- A union, intersection or difference is refused for only two reasons. Either its shortest period is over the limit, or some stretches between two ends need such a period, and together have more than `limit` runs or more than a million.
- A subdivision is refused for its period only if its own period is over the limit, or a stretch between two ends needs such a period. That stretch's pattern can come from an earlier operation: the common multiples of 7 and 11 up to 10^18 need 77 times the factor.
- A pick or a subdivision fails with `TooFar` only if it needs an end or an exception beyond 10^30. A set that needs one is never returned.
- A set prints as at most 10,000 characters.

The period that a stretch needs depends on how the sets were built, so equal sets aren't always refused alike.

## What's only tested

The tests compare the package with a plain model, on small sets and on ones as large as an Int allows. The scripts in test/ run and time it at full size, on dense sets with many ends, and on picks that are too large to hold.
- That calls end and don't panic. Overflow, the order of a set's pieces and the order of a search's stretches are checked as it runs.
- That the default limit is 1,000,000, and that a result with too many runs to list is in fact refused.
- That a pick is refused for its period only when "The limit" says so. That's proved just for the small finite results above, and not for larger or endless ones.
- That a pick fails with `TooLarge` only when its size says so. The size is checked after each stretch, on every call. It goes by how the set is held, and not by its members. The 2 GB was measured by hand.
- That a subdivision lists a stretch whose period is over the limit, unless it has too many runs. That too is proved just for small finite results.
- That a `PeriodTooLong` names the right period. It's only proved to be over the limit.
- That `has`, `count`, the calls that find a member or a position, the comparisons and the operations are quick.
- What a set or a failure prints, and that printing is quick.
