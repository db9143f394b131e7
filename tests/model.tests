// Compares the package with the model, on sets that are small enough to walk.

import random
import repeating { RepeatingSet }
import ./formulas { Formula, common_period, reach, small_formula, window }

fn expect_same(set: RepeatingSet, formula: Formula) {
  members = formula.members()
  expect set.is_empty() == members.is_empty()
  expect set.is_finite() == members.all(n => n.abs() < reach)
  expect set.period() == formula.period()

  var passed = 0
  for n in -window..=reach {
    expect set.count(n, window) == members.size - passed
    is_member = members.get(passed) == n
    if is_member { passed += 1 }
    expect set.has(n) == is_member
    expect set.count(-window, n) == passed
    expect set.next_after(n) == members.get(passed)
  }
}

test "every answer agrees with the model" (seed: u64) {
  var rng = random.new(seed)
  formula = small_formula(edit rng, rng.below(5))
  expect_same(formula.build(), formula)
}

test "positions agree with the model" (seed: u64) {
  var rng = random.new(seed)
  formula = small_formula(edit rng, rng.below(5))
  (set, members) = (formula.build(), formula.members())
  origin = rng.below(2 * window) - window
  below = members.count(n => n < origin)
  for n in -window..=window {
    expect set.position_of(origin, n) == members.find(n).map(at => i128(at - below))
  }

  for at, member in members {
    expect set.member_at(origin, at - below) == member
    if at > 0 {
      expect set.previous_before(member) == members[at - 1]
      expect set.previous_before(members[at - 1] + 1) == members[at - 1]
    }
  }

  // The window has a whole period of each endless side, so it shows whether the members run out.
  goes_down = members.any(n => n < -reach)
  expect (set.member_at(origin, -below - 1) is not none) == goes_down
  expect (set.previous_before(-window) is not none) == goes_down
  expect (set.member_at(origin, members.size - below) is not none) == members.any(n => n > reach)
}

test "comparisons agree with the model" (seed: u64) {
  var rng = random.new(seed), built = List<(RepeatingSet, Set<Int>)>()
  for _ in 0..12 {
    formula = small_formula(edit rng, rng.below(4))
    built.push((formula.build(), Set.of(formula.members())))
  }

  for (a, a_members) in built {
    for (b, b_members) in built {
      common = a_members.count(n => b_members.has(n))
      expect (a == b) == (a_members == b_members)
      expect a.is_disjoint_from(b) == (common == 0)
      expect a.is_subset_of(b) == (common == a_members.size)
    }
  }
}

test "a limit refuses the long periods, and changes no result" (seed: u64) {
  var rng = random.new(seed)
  a = small_formula(edit rng, rng.below(3))
  b = small_formula(edit rng, rng.below(3))
  for formula in [Formula.union(a, b), :intersection(a, b), :difference(a, b)] {
    period = formula.period()
    members = formula.members()
    for limit in [1, 2, 5, 11, 30, max(period - 1, 1), period] {
      set = combine(formula, limit) catch refusal {
        expect refusal.limit == limit and refusal.period > limit
        expect common_period % refusal.period == 0

        // If its own period is short enough, it has to be too long to list between its ends.
        expect period > limit or changes(formula) > 2 * limit
        continue
      }

      expect period <= limit and set.period() == period
      expect set.count(-window, window) == members.size and members.all(n => set.has(n))
      expect set == formula.build()
    }
  }
}

fn combine(formula: Formula, limit: Int) -> RepeatingSet {
  match formula {
    :union(a, b) => a.build().union(b.build(), limit)
    :intersection(a, b) => a.build().intersection(b.build(), limit)
    :difference(a, b) => a.build().difference(b.build(), limit)
    else => panic("it isn't a combination")
  }
}

// The number of times that membership changes between the ends.
fn changes(formula: Formula) -> Int {
  var total = 0
  for n in -reach..reach {
    if formula.has(n) != formula.has(n + 1) { total += 1 }
  }

  total
}

test "the laws of sets hold under ==" (seed: u64) {
  var rng = random.new(seed)
  a = small_formula(edit rng, 2).build()
  b = small_formula(edit rng, 2).build()
  c = small_formula(edit rng, 2).build()
  expect a.intersection(b.union(c)) == a.intersection(b).union(c.intersection(a))
  expect a.intersection(b).union(a.difference(b)) == a
  expect a.union(b).shifted(7) == b.shifted(7).union(a.shifted(7))
  expect a.union(a.complement()) == repeating.integers()
}
