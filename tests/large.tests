// Sets that are far too large to walk. Each is checked against the model at the numbers where a
// mistake would show, and against laws that tie its counts to those of the sets that made it.

import random
import repeating { RepeatingSet }
import ./examples { trillion }
import ./formulas { Formula }
import ./large_formulas { large_formula, large_number, magnitude }

// Checks both sides of the next member and of the next gap.
fn expect_same_after(set: RepeatingSet, formula: Formula, n: Int) {
  expect set.has(n) == formula.has(n)
  for (side, is_member) in [(set, true), (set.complement(), false)] {
    next = side.next_after(n) catch beyond {
      expect formula.has(beyond.member) == is_member and formula.has(beyond.member - 1) != is_member
        or n == Int.max_value()
      continue
    }

    found = next else continue
    expect formula.has(found) == is_member
    expect found - 1 == n or formula.has(found - 1) != is_member
    expect side.count(n + 1, found) == 1
  }
}

test "positions in large sets agree with counts and with each other" (seed: u64) {
  var rng = random.new(seed)
  for _ in 0..50 {
    formula = large_formula(edit rng, magnitude(edit rng, 58))
    set = formula.build(limit: Int.max_value())
    (origin, wanted) = (large_number(edit rng), large_number(edit rng))
    found = set.member_at(origin, wanted) catch beyond {
      expect formula.has(beyond.member) and Int.of(beyond.member) is none
      continue
    }

    member = found else {
      expect wanted < 0 or set.count(origin, Int.max_value()) <= wanted
      expect wanted >= 0 or set.count(Int.min_value(), origin) <= -i128(wanted)
      continue
    }

    expect formula.has(member) and set.position_of(origin, member) == i128(wanted)
    if wanted >= 0 {
      expect set.count(origin, member) - 1 == wanted
    } else {
      expect -set.count(member, origin - 1) == wanted
    }
  }
}

test "large sets agree with the model and with each other" (seed: u64) {
  var rng = random.new(seed)
  for _ in 0..10 {
    factor = magnitude(edit rng, 58)
    left = large_formula(edit rng, factor)
    right = large_formula(edit rng, factor)
    expect_combined(edit rng, left, right)
  }
}

fn expect_combined(edit rng: random.Rng, left: Formula, right: Formula) {
  a = left.build(limit: Int.max_value())
  b = right.build(limit: Int.max_value())
  limit = 2000
  both = a.intersection(b, limit) catch refusal {
    expect refusal.period > limit and not a.is_disjoint_from(b)
    return
  }

  expect both.period() <= limit
  expect both.is_empty() == a.is_disjoint_from(b)
  expect both.is_subset_of(a) and both.is_subset_of(b)
  expect (both == a) == a.is_subset_of(b)
  for _ in 0..5 {
    n = large_number(edit rng)
    expect_same_after(a, left, n)
    expect_same_after(both, :intersection(left, right), n)
  }

  only_a = a.difference(b, limit) catch _ { return }
  (first, last) = (large_number(edit rng), large_number(edit rng))
  expect both.count(first, last) + only_a.count(first, last) == a.count(first, last)
  expect only_a.is_disjoint_from(b)
}

// Every other number, for 2^13 teeth in each period.
fn comb(first: Int, period: Int) -> RepeatingSet {
  var teeth = repeating.congruent(first, period)
  for doubling in 0..13 { teeth = teeth.union(teeth.shifted(2 << doubling)) }
  teeth
}

// The combs interleave for 30,000 periods, apart from one tooth that meets the other comb in each.
// A walk from each exception to the next would take far longer than a test is allowed.
test "exceptions don't each pay for a walk of two dense patterns" {
  evens = comb(0, 100_001).intersection(repeating.between(0, 8000 * 100_001))
  odds = comb(1, 100_003).union(repeating.congruent(2, 100_003))
  meetings = List.filled_by(8000, lap => lap * 100_003 + 2)

  expect evens.excluding(meetings).is_disjoint_from(odds)
  expect not evens.excluding(meetings[..7999]).is_disjoint_from(odds)
  expect evens.excluding(meetings[1..]).intersection(odds) == repeating.of([2])
}

test "nor do they when equal sets follow different patterns" {
  range = repeating.between(0, 8000 * 100_001 - 1)
  evens = comb(0, 100_001)
  larger = evens.union(repeating.congruent(50_001, 100_001)).intersection(range)
  extras = List.filled_by(8000, lap => lap * 100_001 + 50_001)
  expect larger.excluding(extras) == evens.intersection(range)
}

test "nor when the runs are bunched in a small part of the period" {
  period = trillion
  evens = repeating.congruent(0, 2)
  bursts = evens.intersection(repeating.cycle(0, 100_000, period), limit: period)
  var windows = repeating.between(0, 99_999)
  for doubling in 0..13 {
    windows = windows.union(windows.shifted((2 * period) << doubling))
  }

  expect bursts.intersection(windows, limit: period) == evens.intersection(windows)
}

// The two patterns first differ at the end of the comb.
test "nor do they when a pattern has changed slightly" {
  changed = comb(0, 100_001)
    .union(repeating.congruent(50_001, 100_001).intersection(repeating.progression(0, 1)))
  gaps = List.filled_by(20_000, at => 60_000 + 2 * at)
  expect changed.excluding(gaps) == changed
}

// The periods share no factor, so each member of one meets each member of the other just once.
test "a window that drifts across a burst doesn't pay for each member that it meets" {
  (period, window_period) = (1_000_000_000, 999_960_001)
  burst = repeating.congruent(0, 2).intersection(repeating.cycle(0, 20_000, period), limit: period)
  range = repeating.between(0, period * window_period - 1)
  window = repeating.cycle(0, 20_000, window_period).intersection(range, limit: period)
  expect window.intersection(burst, limit: period).count(0, Int.max_value()) == 20_000 * 10_000
}

// A pattern with far fewer runs than the other is worked out by ranks. The small formulas seldom
// make such a pair.
test "a dense and a sparse pattern agree with the model" (seed: u64) {
  var rng = random.new(seed)
  period = 720 * (1 + rng.below(2))
  (start, length) = (rng.below(period), 1 + rng.below(3))
  evens = Formula.cycle(0, 1, 2)
  flaw = Formula.cycle(start, length, period)
  dense = if rng.below(2) == 0 { Formula.union(evens, flaw) } else { :difference(evens, flaw) }
  near = Formula.cycle(start + rng.below(3), 1 + rng.below(4), 360 * (1 + rng.below(4)))
  end = 1 << rng.below(20)
  sparse = Formula.intersection(
    if rng.below(2) == 0 { near } else { :complement(near) },
    :progression(0, 1, end),
  )

  (a, b) = (dense.build(), sparse.build())
  both = a.intersection(b)
  expect both == b.intersection(a) and a.is_disjoint_from(b) == both.is_empty()
  for n in List.filled_by(4400, at => at - 40) + List.filled_by(800, at => end + 40 - at) {
    expect both.has(n) == (dense.has(n) and sparse.has(n))
  }
}

type Unit = Int where 1 <= it <= 1 << 50

// If each number is replaced by a block of numbers, the model still says what's right.
test "a small set that's stretched keeps its shape" (seed: u64, unit: Unit) {
  var rng = random.new(seed)
  formula = formulas.small_formula(edit rng, 3)
  set = stretched(formula, unit)
  expect set == formula.build().subdivided(unit, limit: formulas.common_period * unit)

  period = formula.period()
  expect set.period() == if period == 1 { 1 } else { period * unit }

  members = formula.members()
  expect set.count(-formulas.window * unit, (formulas.window + 1) * unit - 1) == members.size * unit
  for n in members { expect set.count(n * unit, (n + 1) * unit - 1) == unit }
}

fn stretched(formula: Formula, unit: Int) -> RepeatingSet {
  limit = formulas.common_period * unit
  match formula {
    :progression(start, step, end) => {
      blocks = repeating.cycle(start * unit, unit, step.abs() * unit)

      // The far edge of the last block is at `last * unit + edge`.
      (direction, edge) = if step > 0 { (1, unit - 1) } else { (-1, 0) }
      reach = repeating.progression(
        start * unit + (unit - 1 - edge),
        direction,
        end.map(last => last * unit + edge),
      )
      blocks.intersection(reach, limit)
    }
    :cycle(start, length, period) => repeating.cycle(start * unit, length * unit, period * unit)
    :listed(members) => {
      var set = repeating.empty()
      for n in members {
        set = set.union(repeating.between(n * unit, (n + 1) * unit - 1), limit)
      }

      set
    }
    :including(inner, members) => stretched(:union(inner, :listed(members)), unit)
    :excluding(inner, numbers) => stretched(:difference(inner, :listed(numbers)), unit)
    :complement(inner) => stretched(inner, unit).complement()
    :shifted(inner, distance) => stretched(inner, unit).shifted(distance * unit)
    :union(a, b) => stretched(a, unit).union(stretched(b, unit), limit)
    :intersection(a, b) => stretched(a, unit).intersection(stretched(b, unit), limit)
    :difference(a, b) => stretched(a, unit).difference(stretched(b, unit), limit)
  }
}
