// Compares subdividing with a division of each number by the factor.

import random
import repeating { PeriodTooLong, RepeatingSet, TooFar }
import ./formulas { reach, small_formula, window }
import ./large_formulas { large_formula, large_number, magnitude }

test "subdivided sets, their periods and their refusals agree with the model" (seed: u64) {
  var rng = random.new(seed)
  (formula, factor) = (small_formula(edit rng, rng.below(5)), 1 + rng.below(7))
  width = window * factor
  members =
    List.filled_by(2 * width, at => at - width).filter(n => formula.has(n.floor_div(factor)))
  period = if formula.period() == 1 { 1 } else { formula.period() * factor }

  set = formula.build()
  fine = set.subdivided(factor)
  expect fine.period() == period and fine.count(-width, width - 1) == members.size
  for at, member in members {
    expect fine.has(member) and fine.member_at(-width, at) == member
    if at > 0 { expect fine.next_after(members[at - 1]) == member }
  }

  runs = List
    .filled_by(2 * reach, at => at - reach)
    .count(n => formula.has(n + 1) and not formula.has(n))
  for limit in [1, 2, 5, 11, 30, max(period - 1, 1), period, max(runs, period)] {
    limited = set.subdivided(factor, limit) catch PeriodTooLong(refusal) {
      expect refusal.limit == limit and refusal.period > limit
      expect if period > limit { refusal.period == period } else { runs > limit }
      continue
    }

    expect period <= limit and limited == fine
  }
}

test "sets can be combined before or after they're subdivided" (seed: u64) {
  var rng = random.new(seed)
  (a, b) = (small_formula(edit rng, 2).build(), small_formula(edit rng, 2).build())
  (factor, distance, limit) = (magnitude(edit rng, 44), rng.below(21) - 10, Int.max_value())
  (fine_a, fine_b) = (a.subdivided(factor, limit), b.subdivided(factor, limit))
  expect fine_a.union(fine_b, limit) == a.union(b).subdivided(factor, limit)
  expect fine_a.difference(fine_b, limit) == a.difference(b).subdivided(factor, limit)
  expect fine_a.shifted(distance * factor) == a.shifted(distance).subdivided(factor, limit)
  expect fine_a.picked(0, fine_b, limit) == a.picked(0, b).subdivided(factor, limit)
  expect fine_a.is_subset_of(fine_b) == a.is_subset_of(b)
  expect fine_a.is_disjoint_from(fine_b) == a.is_disjoint_from(b)
}

test "large sets agree with the model, however often they're subdivided" (seed: u64) {
  var rng = random.new(seed)
  for _ in 0..10 {
    var set = large_formula(edit rng, magnitude(edit rng, 58)).build(limit: Int.max_value())
    other = large_formula(edit rng, magnitude(edit rng, 58)).build(limit: Int.max_value())
    for _ in 0..4 {
      set = checked_subdivision(edit rng, set) else break
      expect_usable(edit rng, set, other)
    }
  }
}

// It's none if the subdivision is refused.
fn checked_subdivision(edit rng: random.Rng, set: RepeatingSet) -> RepeatingSet? {
  factor = magnitude(edit rng, 62)
  limit = if set.period() == 1 { 500 } else { Int.max_value() }
  fine = set.subdivided(factor, limit) catch refusal {
    match refusal {
      PeriodTooLong(long) => expect long.period > limit
      TooFar(_) => {}
    }

    return none
  }

  expect fine.is_empty() == set.is_empty() and fine.is_finite() == set.is_finite()
  expect fine.period() == if set.period() == 1 { 1 } else { set.period() * factor }
  for _ in 0..5 {
    n = large_number(edit rng)
    coarse = n.floor_div(factor)
    expect fine.has(n) == set.has(coarse)

    // The next member or gap, of whichever kind n isn't, is at the start of a block.
    (from, to) = if set.has(coarse) {
      (set.complement(), fine.complement())
    } else {
      (copy set, copy fine)
    }

    expect next_of_any_size(to, n) == next_of_any_size(from, coarse).map(next => next * factor)
  }

  fine
}

fn next_of_any_size(set: RepeatingSet, n: Int) -> i128? {
  set.next_after(n).map(next => i128(next)) catch beyond { beyond.member }
}

// The other calls give consistent answers or refuse, and don't panic.
fn expect_usable(edit rng: random.Rng, set: RepeatingSet, other: RepeatingSet) {
  (first, last) = (large_number(edit rng), large_number(edit rng))
  expect not set.excluding([first]).has(first) and set.including([first]).has(first)
  expect set.shifted(max(first, -Int.max_value())).shifted(-max(first, -Int.max_value())) == set
  if (set.member_at(first, last) catch _ { none }) is some(member) {
    expect set.position_of(first, member) == i128(last)
  }

  if (set.picked(first, other, limit: 500) catch _ { none }) is some(picked) {
    expect picked.is_subset_of(set)
  }

  both = set.intersection(other, limit: 500) catch _ { return }
  expect both.is_empty() == set.is_disjoint_from(other) and both.is_subset_of(set)
  expect both.has(first) == (set.has(first) and other.has(first))
}
