# repeating

A Stet package for infinite sets of integers, such as every third number after ten. You can combine them, ask when they coincide, and count their members over enormous ranges, all exactly.

Add it to a program with `stet add PATH/TO/repeating sets/repeating`.

```stet
import sets/repeating

fn main() {
  thirds = repeating.progression(10, 3).excluding([16])  // 10, 13, 19, 22, …
  both = thirds.intersection(repeating.congruent(0, 4))  // 28, 40, 52, …

  Console.print("{both.period()}")  // 12
  if both.next_after(0) is some(first) { Console.print("{first}") }  // 28
  Console.print("{both.count(0, 1_000_000_000_000_000_000)}")  // 83333333333333332
  Console.print("{both == repeating.progression(28, 12)}")  // true

  _ = both.union(repeating.congruent(0, 101), limit: 1000) catch refusal {
    Console.print("{refusal}")  // the result needs a period of 1212, but `limit` is 1000
    return
  }
}
```

demo/main.stet is a longer example, which finds where two rotas meet.

## Calls

| To start a set | Its members |
|-|-|
| `progression(start, step)`, `progression(start, step, end)` | `start`, `start + step` and so on, forever or up to and including `end`. A negative step counts down. |
| `congruent(member, period)` | `member` plus any multiple of `period`, in both directions |
| `cycle(start, length, period)` | `length` numbers from `start`, repeated every `period` in both directions |
| `between(first, last)`, `of([1, 5])`, `empty()`, `integers()` | A range with both its ends, just those listed, none, and all |

A step can't be 0 or the least Int, a period or a limit has to be at least 1, and a length can't be negative. Those mistakes panic, so check a number from outside with `Step.of(n)` or `Period.of(n)`.

| On a `RepeatingSet` | What it returns |
|-|-|
| `union(other)`, `intersection(other)`, `difference(other)` | A new set. Each takes a `limit`, and may fail with `PeriodTooLong`. |
| `complement()`, `shifted(distance)` | A new set |
| `including(numbers)`, `excluding(numbers)` | A new set with those exceptions. Each call copies the set, so pass many at once. |
| `has(n)`, `is_empty()`, `is_finite()` | A Bool |
| `==`, `is_subset_of(other)`, `is_disjoint_from(other)` | A Bool, which depends only on the members. These need no limit. |
| `next_after(n)` | The least member above `n`, or none. It fails with `BeyondInt` if that member is too large for an Int. |
| `count(first, last)` | The number of members from `first` to `last`, including both, as an i128 |
| `period()` | The shortest period that holds beyond all ends and exceptions, in both directions. A finite set's is 1. |

A set prints as its pieces, as in `{5; 1 mod 3 in 10..}`. That's for debugging, and equal sets may print differently. A set can't be a Map's key.

## The limit

`limit` is 1,000,000 unless you give another. A result is refused if its own shortest period is over that, whatever the periods of the sets that made it.

A stretch between two ends can need a long period too, as the common multiples of 7 and 11 up to 10^18 do. If that's over the limit, the stretch is listed run by run. It's refused if the result would take more than `limit` such runs, or more than a million, not counting the first in each stretch. So a finite result with no more members than both of those numbers is never refused.

A set's memory goes by its exceptions and by the runs of consecutive members in one period. So a huge limit is cheap for sparse results, such as the intersection of two progressions, but lets a dense one fill memory. At the default limit, the densest sets take about a second to combine or compare, and a count or a next member takes under a microsecond. A count also visits each end and exception in its range.

## What's proved

These hold for every integer that fits in 128 bits, whenever the call returns.
- Each way of starting a set gives exactly the members that are listed above.
- A union, intersection, difference, complement, shift or exception has exactly the right members. Nothing is approximated.
- `has` and `count` are exact. `next_after` returns the least member above `n`, returns none only if there's none, and fails only if no Int is one.
- If `is_empty`, `is_disjoint_from`, `is_subset_of` or `==` says yes, that's true. So an intersection is called empty only when no such integer belongs to both sets.
- The `period()` of a union, an intersection or a difference is within the limit.

## What's only tested

The tests compare the package with a plain model, on small sets and on ones as large as an Int allows.
- That `is_empty`, `is_disjoint_from`, `is_subset_of` and `==` say yes whenever they should, so that sets with the same members are equal.
- That `period()` is the shortest period, that `is_finite` is right, and that nothing is refused except as described above.
- That calls don't panic, and are quick. Overflow and the order of a set's pieces are checked as it runs.
