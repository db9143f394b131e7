// Compares picking with a walk that numbers the members one by one, and on sets that are too large
// for that, with the calls that find one member at a time.

import random
import repeating { PeriodTooLong, RepeatingSet, TooFar, TooLarge }
import ./formulas { Formula, reach, small_formula }
import ./large_formulas { large_formula, large_number, magnitude }

// Says which numbers are picked, from -width to width.
fn plain_picks(set: Formula, origin: Int, positions: Formula, width: Int) -> List<Bool> {
  var picks = List.filled(2 * width + 1, false), next = 0, previous = -1
  for n in origin..=width {
    if not set.has(n) { continue }
    picks[n + width] = positions.has(next)
    next += 1
  }

  for n in reverse -width..origin {
    if not set.has(n) { continue }
    picks[n + width] = positions.has(previous)
    previous -= 1
  }

  picks
}

// The picks are known to repeat with this period, in the first two and the last two of them.
fn plain_period(picks: [Bool], known: Int) -> Int {
  last = picks.size - 1
  for period in 1..known {
    fits = known % period == 0 and every at in 0..known {
      picks[at] == picks[at + period] and picks[last - at] == picks[last - at - period]
    }

    if fits { return period }
  }

  known
}

test "picks, their periods and their refusals agree with the model" (seed: u64) {
  var rng = random.new(seed)
  (a, b) = (small_formula(edit rng, rng.below(4)), small_formula(edit rng, rng.below(4)))
  origin = rng.below(2 * reach) - reach
  (known, ends) = (a.period() * b.period(), reach + (reach + 1) * a.period())
  width = ends + 2 * known
  picks = plain_picks(a, origin, b, width)
  period = plain_period(picks, known)

  (set, positions) = (a.build(), b.build())
  picked = set.picked(origin, positions)
  expect picks.size.all_below(at => picked.has(at - width) == picks[at])
  expect picked.period() == period

  others = set.picked(origin, positions.complement())
  expect picked.union(others) == set and picked.is_disjoint_from(others)

  runs =
    List.filled_by(2 * ends, at => at + width - ends).count(at => picks[at + 1] and not picks[at])
  for limit in [1, 2, 5, 11, 30, max(period - 1, 1), period, max(runs, period)] {
    limited = set.picked(origin, positions, limit) catch PeriodTooLong(refusal) {
      expect refusal.limit == limit and refusal.period > limit
      expect period > limit or runs > limit
      continue
    }

    expect period <= limit and limited == picked
  }
}

test "picks from large sets agree with positions and counts, however often repeated" (seed: u64) {
  var rng = random.new(seed)
  for _ in 0..10 {
    factor = magnitude(edit rng, 58)
    var set = large_formula(edit rng, factor).build(limit: Int.max_value())
    var positions = large_formula(edit rng, factor).build(limit: Int.max_value())
    for _ in 0..4 {
      picked = checked_pick(edit rng, set, positions) else break
      if rng.below(2) == 0 { set = picked } else { positions = picked.complement() }
    }
  }
}

// It's none if the pick is refused.
fn checked_pick(edit rng: random.Rng, set: RepeatingSet, positions: RepeatingSet) -> RepeatingSet? {
  (origin, limit) = (large_number(edit rng), 500)
  picked = set.picked(origin, positions, limit) catch refusal {
    match refusal {
      PeriodTooLong(long) => expect long.period > limit
      TooFar(_) => {}
      TooLarge(_) => panic("these sets have few runs and pieces")
    }

    return none
  }

  expect picked.period() <= limit and picked.is_subset_of(set)
  for _ in 0..5 {
    start = large_number(edit rng)
    for side in [set, picked, picked.complement()] {
      n = (side.next_after(start) catch _ { none }) else continue
      found = set.position_of(origin, n) else continue
      if Int.of(found) is some(at) { expect picked.has(n) == positions.has(at) }
    }

    if set.position_of(origin, start) is some(found) and Int.of(found) is some(last) and last >= 0 {
      expect picked.count(origin, start) == positions.count(0, last)
    }
  }

  others = set.picked(origin, positions.complement(), limit) catch _ { return picked }
  (first, last) = (large_number(edit rng), large_number(edit rng))
  expect picked.is_disjoint_from(others)
  expect picked.count(first, last) + others.count(first, last) == set.count(first, last)
  picked
}
