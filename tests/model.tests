// Compares the package with the model, on sets that are small enough to walk.

import random
import repeating { RepeatingSet }
import ./formulas { Formula, reach, small_formula, window }

fn expect_same(set: RepeatingSet, formula: Formula) {
  members = formula.members()
  expect set.is_empty() == members.is_empty()
  expect set.is_finite() == members.all(n => n.abs() < reach)
  expect set.period() == formula.period()

  var passed = 0
  for n in -window..=reach {
    expect set.count(n, window) == members.size - passed
    is_member = members.get(passed) == n
    if is_member { passed += 1 }
    expect set.has(n) == is_member
    expect set.count(-window, n) == passed
    expect set.next_after(n) == members.get(passed)
  }
}

test "every answer agrees with the model" (seed: u64) {
  var rng = random.new(seed)
  formula = small_formula(edit rng, rng.below(5))
  expect_same(formula.build(), formula)
}

test "comparisons agree with the model" (seed: u64) {
  var rng = random.new(seed), built = List<(RepeatingSet, Set<Int>)>()
  for _ in 0..12 {
    formula = small_formula(edit rng, rng.below(4))
    built.push((formula.build(), Set.of(formula.members())))
  }

  for (a, a_members) in built {
    for (b, b_members) in built {
      common = a_members.count(n => b_members.has(n))
      expect (a == b) == (a_members == b_members)
      expect a.is_disjoint_from(b) == (common == 0)
      expect a.is_subset_of(b) == (common == a_members.size)
    }
  }
}
