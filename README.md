# repeating

A Stet package for infinite sets of integers, such as every third number after ten. You can combine them, ask when they coincide, and count their members over enormous ranges, all exactly.

Add it to a program with `stet add PATH/TO/repeating sets/repeating`.

```stet
import sets/repeating

fn main() {
  thirds = repeating.progression(10, 3).excluding([16])  // 10, 13, 19, 22, …
  both = thirds.intersection(repeating.congruent(0, 4))  // 28, 40, 52, …

  Console.print("{both.period()}")  // 12
  if both.next_after(0) is some(first) { Console.print("{first}") }  // 28
  Console.print("{both.count(0, 1_000_000_000_000_000_000)}")  // 83333333333333332
  Console.print("{both == repeating.progression(28, 12)}")  // true

  _ = both.union(repeating.congruent(0, 101), limit: 1000) catch refusal {
    Console.print("{refusal}")  // the result needs a period of 1212, but `limit` is 1000
    return
  }
}
```

demo/main.stet is a longer example, which finds where two rotas meet.

## Calls

| To start a set | Its members |
|-|-|
| `progression(start, step)`, `progression(start, step, end)` | `start`, `start + step` and so on, forever or up to and including `end`. A negative step counts down. |
| `congruent(member, period)` | `member` plus any multiple of `period`, in both directions |
| `cycle(start, length, period)` | `length` numbers from `start`, repeated every `period` in both directions |
| `between(first, last)`, `of([1, 5])`, `empty()`, `integers()` | A range with both its ends, just those listed, none, and all |

A step can't be 0 or the least Int, a period or a limit has to be at least 1, and a length can't be negative. Those mistakes panic, so check a number from outside with `Step.of(n)` or `Period.of(n)`.

| On a `RepeatingSet` | What it returns |
|-|-|
| `union(other)`, `intersection(other)`, `difference(other)` | A new set. Each takes a `limit`, and may fail with `PeriodTooLong`. |
| `complement()`, `shifted(distance)` | A new set |
| `including(numbers)`, `excluding(numbers)` | A new set with those exceptions. Each call copies the set, so pass many at once. |
| `has(n)`, `is_empty()`, `is_finite()` | A Bool |
| `==`, `is_subset_of(other)`, `is_disjoint_from(other)` | A Bool, which depends only on the members. These need no limit. |
| `next_after(n)` | The least member above `n`, or none. It fails with `BeyondInt` if that member is too large for an Int. |
| `count(first, last)` | The number of members from `first` to `last`, including both, as an i128 |
| `period()` | The shortest period that holds beyond all ends and exceptions, in both directions. A finite set's is 1. |

A set prints as its pieces, as in `{5; 1 mod 3 in 10..}`. That's for debugging, and equal sets may print differently. A set can't be a Map's key.

## The limit

`limit` is 1,000,000 unless you give another. A result is refused if its own shortest period is over that, whatever the periods of the sets that made it.

A stretch between two ends can need a long period too, as the common multiples of 7 and 11 up to 10^18 do. If that's over the limit, the stretch is listed run by run. It's refused if all such stretches together would list more than `limit` runs, or more than a million, not counting the first in each stretch. So a finite result with no more members than both of those numbers is never refused.

Between two ends, the period that counts is that of the patterns that the sets were built from. So an operation may be refused for one set, and succeed for an equal one.

A `PeriodTooLong` names the period of the first part of the result that was found to be over the limit. Other parts may need more, so a second try with that period as the limit may be refused too.

## Time and memory

A set's memory goes by its exceptions and by the runs of consecutive members in one period. So a huge limit is cheap for sparse results, such as the intersection of two progressions, but lets a dense one fill memory.

`has`, `count` and `next_after` take a few binary searches, whatever the range. That was under a microsecond on sets with a million pieces.

At the default limit, combining or comparing two of the densest patterns takes a second or two, and so do a million exceptions. Those costs add up and don't multiply, apart from these cases:
- Each different pair of patterns that lie side by side in the two sets is paid for separately. A thousand short progressions with different steps take about 7 s against one dense set.
- Two dense patterns can miss each other throughout many long stretches, and meet all the time in the gaps that were cut out between them. Each such stretch then takes up to about 0.15 s.
- A result can switch between two dense patterns that are nearly the same, in stretches of under two periods. Each takes up to about 10 ms.
- Between two ends, a pattern that has both wide and narrow runs can drift across another's bursts of members. Listing a million of their meetings can then take half a minute.

With longer periods, two patterns of many wide runs can drift for a long time without meeting. Comparing or combining them between two ends can take time for every pair of runs. That's about 5 s with 2,000 runs in each, and over a minute with 8,000.

## What's proved

These hold for integers of any size, whenever the call returns or fails. That it doesn't panic or run forever is only tested.
- Each way of starting a set gives exactly the members that are listed above.
- A union, intersection, difference, complement, shift or exception has exactly the right members. Nothing is approximated.
- `has` and `count` are exact. `next_after` returns the least member above `n`, and none only if there's none. If it fails, the `BeyondInt` holds that member, which is too large for an Int.
- `==`, `is_empty`, `is_finite`, `is_disjoint_from` and `is_subset_of` say yes exactly when that's true of the members. So sets with the same members are equal, and an intersection is called empty only when no integer belongs to both sets.
- `period()` is a period of the members beyond all ends and exceptions, and no shorter one is.
- A union, intersection or difference that's returned has a period within the limit.
- One is only refused if its shortest period is over the limit, or if it has more runs than the limit or a million in the stretches whose patterns need such a period. Which stretches those are depends on how the two sets were built.
- A finite result with no more members than the limit and a million is never refused, however the sets were built.

## What's only tested

The tests compare the package with a plain model, on small sets and on ones as large as an Int allows. test/full_size.stet runs it at full size, and test/many_cuts.stet times it on dense sets with many ends.
- That calls end and don't panic. Overflow, the order of a set's pieces and the order of a search's stretches are checked as it runs.
- That the default limit is 1,000,000, and that a result with too many runs to list is in fact refused.
- That a `PeriodTooLong` names the right period. It's only proved to be over the limit.
- That `has`, `count`, `next_after`, the comparisons and the operations are quick.
- How a set prints.
