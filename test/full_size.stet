// Runs the package at full size: periods at the default limit, a million exceptions, and ranges as
// wide as an Int. It prints how long each part took.

import repeating { RepeatingSet }
import ./fixtures { dense_set, far, million_holes }
import ./timing { Timer }

// Each part takes a few seconds at most. One that walked where it should skip would take minutes.
const timer = Timer { too_slow: 60s }

fn main() {
  timer.check("build a pattern at the limit", () => dense_set().period() == 999_998)
  dense = dense_set()
  timer.check("intersect two such patterns", () => {
    dense.intersection(dense.shifted(2)).count(0, 999_997) == 499_997
  })

  timer.check("a million counts and next members", () => {
    (1_000_000).all_below(n => {
      start = n * 999_998_000_000
      dense.count(start, start + 999_998 * 1000 - 1) == 499_998_000
        and dense.next_after(start) == start + 2
    })
  })

  holes = million_holes()
  timer.check(
    "a million exceptions",
    () => dense.excluding(holes).count(0, far) == dense.count(0, far) - holes.size,
  )
  holed = dense.excluding(holes)
  timer.check("compare sets with a million exceptions", () => {
    holed.is_subset_of(dense) and holed != dense and holed.including(holes) == dense
  })

  timer.check("compare patterns whose only differences are a thousand exceptions", () => {
    range = repeating.between(0, 1000 * 999_998 - 1)
    extras = List.filled_by(1000, n => n * 999_998 + 1)
    larger = dense.union(repeating.congruent(1, 999_998)).intersection(range)
    larger.excluding(extras) == dense.intersection(range)
      and larger.excluding(extras[..999]) != dense.intersection(range)
      and dense.intersection(range) != larger.excluding(extras[..999])
  })

  timer.check("switch between patterns that only differ at the end of each window", () => {
    var windows = repeating.between(0, 999_997)
    for doubling in 0..8 {
      windows = windows.union(windows.shifted((2 * 999_998) << doubling))
    }

    extras = repeating.congruent(-1, 999_998)
    mixed = dense.difference(windows).union(dense.union(extras).intersection(windows))
    mixed.count(0, far) == dense.count(0, far) + 256
  })

  timer.check("list a million meetings", () => {
    bounded = repeating.progression(0, 1_000_003, end: far)
    bounded.intersection(repeating.congruent(0, 1_000_033)).count(0, far)
      == far / (1_000_003 * 1_000_033) + 1
  })

  listed =
    repeating.progression(0, 1_000_003, end: far).intersection(repeating.congruent(0, 1_000_033))
  timer.check("a million counts and next members, across a million pieces", () => {
    period = 1_000_003 * 1_000_033
    (1_000_000).all_below(n => {
      listed.count(n + 1, far - n) == far / period and listed.next_after(n) == period
    })
  })

  timer.check("a million counts across a million exceptions", () => {
    expected = dense.count(0, far) - holes.size
    (1_000_000).all_below(n => holed.count(-n, far) == expected + dense.count(-n, -1))
  })

  timer.check("two million lookups among a million exceptions", () => {
    holes.all(hole => not holed.has(hole) and holed.has(hole + 1) == dense.has(hole + 1))
  })

  timer.check("refuse to list more", () => {
    bounded = repeating.progression(0, 100_003, end: far)
    _ = bounded.intersection(repeating.congruent(0, 100_019)) catch e {
      return e.period == 100_003 * 100_019
    }

    false
  })

  timer.check("list no more than a million runs after the first, under any limit", () => {
    (step, others) = (100_003, repeating.congruent(0, 100_019))
    period = step * 100_019
    most = repeating.progression(0, step, end: 1_000_000 * period)
    if most.intersection(others, limit: period - 1).count(0, far) != 1_000_001 { return false }

    one_more = repeating.progression(0, step, end: 1_000_001 * period)
    _ = one_more.intersection(others, limit: period - 1) catch e { return e.period == period }
    false
  })

  timer.check("compare patterns that can't be combined", () => {
    odd = repeating.congruent(1, 2).difference(repeating.congruent(0, 499_979))
    bounded = odd.intersection(repeating.between(-far, far))
    bounded.is_disjoint_from(dense) and not bounded.shifted(1).is_disjoint_from(dense)
  })

  // The combs interleave, and drift by 2 in each period until one's end reaches the other's start.
  timer.check("compare patterns that keep missing each other", () => {
    (evens, odds) = (comb(0, 999_001), comb(1, 999_003))
    evens.intersection(repeating.between(0, 237_000 * 999_001)).is_disjoint_from(odds)
      and not evens.intersection(repeating.between(0, 238_000 * 999_001)).is_disjoint_from(odds)
  })

  (evens, odds) = (comb(0, 999_001), comb(1, 999_003))
  bounded = evens.intersection(repeating.between(0, 237_000 * 999_001))
  timer.check("the same, with a thousand exceptions", () => {
    cut = bounded.excluding(List.filled_by(1000, n => n * 237 * 999_001 + 2))
    cut.is_disjoint_from(odds) and cut.intersection(odds).is_empty()
  })

  // One more tooth meets one of the other comb's in each period.
  timer.check("the same, when the exceptions are the only meetings", () => {
    toothed = odds.union(repeating.congruent(2, 999_003))
    meetings = List.filled_by(237_000, n => n * 999_003 + 2)
    bounded.intersection(toothed) == repeating.of(meetings)
      and bounded.excluding(meetings).is_disjoint_from(toothed)
      and bounded.excluding(meetings[1..]).intersection(toothed) == repeating.of([2])
  })
}

// Every other number, for 2^18 teeth in each period.
fn comb(first: Int, period: Int) -> RepeatingSet {
  var teeth = repeating.congruent(first, period)
  for doubling in 0..18 { teeth = teeth.union(teeth.shifted(2 << doubling)) }
  teeth
}
