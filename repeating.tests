import random
import ./tests/examples { members, quintillion }
import ./tests/formulas { small_formula }

test "a progression runs up or down from its start, as far as its end" {
  expect members(progression(10, 3), -20, 20) == [10, 13, 16, 19]
  expect members(progression(10, 3, end: 16), -20, 20) == [10, 13, 16]
  expect members(progression(10, 3, end: 15), -20, 20) == [10, 13]
  expect members(progression(10, -9), -20, 20) == [-17, -8, 1, 10]
  expect members(progression(10, -9, end: -8), -20, 20) == [-8, 1, 10]
  expect members(progression(10, 3, end: 9), -20, 20) == []
  expect members(progression(10, -3, end: 11), -20, 20) == []
}

test "the other ways to start a set" {
  expect members(empty(), -2, 2) == []
  expect members(integers(), -2, 2) == [-2, -1, 0, 1, 2]
  expect members(of([4, -1, 4, 5]), -9, 9) == [-1, 4, 5]
  expect members(between(-1, 2), -9, 9) == [-1, 0, 1, 2]
  expect members(congruent(100, 7), -9, 9) == [-5, 2, 9]
  expect members(cycle(6, 3, 7), -2, 9) == [-1, 0, 1, 6, 7, 8]
  expect members(cycle(6, 0, 7), -2, 2) == []
  expect members(cycle(6, 9, 7), -2, 2) == [-2, -1, 0, 1, 2]
}

test "a step, a period or a factor from outside can be checked" {
  expect Step.of(0) is none and Step.of(Int.min_value()) is none and Step.of(-1) == -1
  expect Period.of(0) is none and Period.of(1) == 1
  expect Factor.of(0) is none and Factor.of(1) == 1
}

test "a set can reach both ends of Int" {
  (least, most) = (Int.min_value(), Int.max_value())
  wide = progression(least, most, end: most)
  expect wide.has(least) and wide.has(-1) and wide.has(most - 1) and not wide.has(most)
  expect of([most, least]).has(most) and between(least, most).has(least)
}

test "neighboring members share a piece" { expect of([3, 1, 2, 2]).layout.pieces.size == 2 }

test "counts and next members don't walk an enormous range" {
  thirds = progression(10, 3)
  expect thirds.count(0, quintillion) == 333_333_333_333_333_331
  expect thirds.next_after(Int.min_value()) == 10
  expect thirds.next_after(quintillion) == 1_000_000_000_000_000_003
  expect integers().count(Int.min_value(), Int.max_value()) == 0x1_0000_0000_0000_0000
  expect thirds.count(20, 10) == 0
}

// Walking the 40,000 pieces on each call would take far longer than a test is allowed.
test "counts and next members don't walk the pieces of a listed stretch" {
  period = 1_000_003 * 1_000_033
  listed = progression(0, 1_000_003, end: 20_000 * period).intersection(congruent(0, 1_000_033))
  gaps = listed.complement()
  for skipped in 0..10_000 {
    (first, last) = (skipped * period + 1, (20_000 - skipped) * period)
    expect listed.count(first, last) == 20_000 - 2 * skipped
    expect gaps.count(first, last) == (20_000 - 2 * skipped) * (period - 1)
    expect listed.next_after(first) == (skipped + 1) * period
  }
}

test "a member beyond Int isn't mistaken for no member" {
  most = Int.max_value()
  expect between(0, most).next_after(most) is none
  expect integers().next_after(most) fails BeyondInt { member: 0x8000_0000_0000_0000 }

  far = of([most]).shifted(most)
  expect not far.is_empty() and far.count(Int.min_value(), most) == 0
  expect far.next_after(0) fails BeyondInt { member: 0xffff_ffff_ffff_fffe }
  expect far.shifted(-most).next_after(0) == most
}

test "ends don't count toward the period" {
  expect progression(10, 3).period() == 3
  expect progression(10, -3).complement().period() == 3
  expect progression(10, 3, end: 100).period() == 1
  expect cycle(0, 7, 7).period() == 1
}

test "sets with the same members are equal, however they were built" {
  expect progression(1, 3, end: 11) == of([10, 7, 4, 1])
  expect progression(1, 3, end: 11) == progression(10, -3, end: 0)
  expect progression(0, 1).complement() == progression(-1, -1)
  expect congruent(0, 2).complement() == congruent(0, 2).shifted(-7)
  expect progression(10, 3) != progression(13, 3)

  huge = 3_000_000_000_000_000_000
  expect progression(0, 3, end: huge) == progression(huge, -3, end: -2)
  expect progression(0, 3, end: huge) != progression(0, 3, end: huge - 1)
}

test "patterns whose only differences are many exceptions are equal" {
  range = between(0, 5999)
  (evens, extras) = (progression(0, 2, end: 5999), List.filled_by(100, at => 60 * at + 31))
  larger = congruent(0, 2).union(congruent(31, 60)).intersection(range)
  expect larger.excluding(extras) == evens and evens == larger.excluding(extras)

  kept = each(0, 50, 99)
  nearly = larger.excluding(extras[..kept] + extras[kept + 1..])
  expect nearly != evens and evens != nearly
}

test "steps that share a factor may never coincide" {
  expect congruent(0, 6).is_disjoint_from(congruent(1, 4))
  expect not congruent(0, 6).is_disjoint_from(congruent(2, 4))
  expect progression(10, 6).is_subset_of(congruent(1, 3))
  expect not congruent(1, 3).is_subset_of(progression(10, 3))
}

test "sets that first meet beyond Int aren't disjoint" {
  most = Int.max_value()
  expect not progression(0, most).is_disjoint_from(progression(2, most - 1))
  expect progression(0, most, end: most).is_disjoint_from(progression(2, most - 1))
}

test "an end just short of the first meeting keeps two sets apart" {
  step = 1_000_000_007
  others = congruent(1, step + 1)
  expect progression(0, step, end: step * step - 1).is_disjoint_from(others)
  expect not progression(0, step, end: step * step).is_disjoint_from(others)
}

test "steps that share a factor are combined" {
  expect progression(10, 6).intersection(progression(0, 4)) == progression(16, 12)
  expect progression(10, 6).intersection(progression(1, 4)).is_empty()
  expect congruent(0, 4).union(congruent(2, 4)).period() == 2
}

test "the limit is on the result's shortest period" {
  expect congruent(0, 7).intersection(congruent(0, 11), limit: 77).period() == 77
  expect congruent(0, 7).intersection(congruent(0, 11), limit: 76) fails PeriodTooLong {
    period: 77,
    limit: 76,
  }

  evens = congruent(0, 2)
  expect evens.difference(congruent(1, quintillion), limit: 2) == evens
  expect congruent(5, quintillion).union(congruent(5, quintillion).complement(), limit: 1)
    == integers()
  expect evens.difference(congruent(0, quintillion)) fails PeriodTooLong {
    period: i128(quintillion),
    ..,
  }
}

test "the limit is 1,000,000 unless the caller gives another" {
  (longest, too_long) = (congruent(0, 1_000_000), congruent(0, 1_000_001))
  expect longest.intersection(integers()) == longest
  expect longest.union(empty()) == longest and longest.difference(empty()) == longest

  expect too_long.intersection(integers()) fails PeriodTooLong {
    period: 1_000_001,
    limit: 1_000_000,
  }

  expect too_long.union(empty()) fails PeriodTooLong { period: 1_000_001, limit: 1_000_000 }
  expect too_long.difference(empty()) fails PeriodTooLong { period: 1_000_001, limit: 1_000_000 }
}

test "the period has to suit both directions" {
  expect progression(0, -3).union(progression(0, 5)).period() == 15
  expect progression(0, -3).union(progression(0, 5), limit: 14) fails PeriodTooLong {
    period: 15,
    ..,
  }
}

test "a refusal names the first period that's over the limit, which may not be enough" {
  (both_ways, thirteens) = (progression(0, 7).union(progression(0, -11)), congruent(0, 13))
  expect both_ways.intersection(thirteens, limit: 100) fails PeriodTooLong { period: 143, .. }
  expect both_ways.intersection(thirteens, limit: 143) fails PeriodTooLong { period: 1001, .. }

  common = both_ways.intersection(thirteens, limit: 1001)
  expect common.period() == 1001 and common.count(-1001, 1001) == 19
}

test "a period that doesn't fit in an Int is refused" {
  most = Int.max_value()
  refusal = congruent(0, most).union(congruent(0, most - 1), limit: most) catch e {
    expect e.period == i128(most) * (most - 1)
    expect "{e}".contains("`limit` is {most}")
    return
  }

  panic("it has period {refusal.period()}")
}

test "a long period between two ends is refused, unless it's short enough to list" {
  sevens = progression(0, 7, end: quintillion)
  expect sevens.intersection(congruent(0, 11), limit: 50) fails PeriodTooLong { period: 77, .. }
  expect sevens.intersection(congruent(0, 11), limit: 77) == progression(0, 77, end: quintillion)
  expect progression(0, 7, end: 200).intersection(congruent(0, 11), limit: 3) == of([0, 77, 154])
}

// Each stretch has `runs` common multiples of 7 and 11, and an exception parts it from the next.
// A limit below 7 keeps neither pattern, and one from 11 up keeps both.
test "all the stretches share one allowance of listed runs" {
  (stretch_count, runs) = each((1, 4), (2, 3), (3, 3), (1, 30), (2, 11), (5, 9))
  holes = List.filled_by(stretch_count - 1, at => 77 * runs * (at + 1) - 35)
  sevens = progression(0, 7, end: 77 * runs * stretch_count - 1).excluding(holes)

  needed = stretch_count * (runs - 1)
  expect sevens.intersection(congruent(0, 11), limit: needed)
    == progression(0, 77, end: 77 * runs * stretch_count - 1)
  expect sevens.intersection(congruent(0, 11), limit: needed - 1) fails PeriodTooLong {
    period: 77,
    ..,
  }
}

test "a rare hole in a long progression doesn't list its members" {
  evens = progression(0, 2, end: 3 * quintillion)
  for limit in [5, Int.max_value()] {
    expect progression(0, 2, end: quintillion - 1).difference(congruent(0, quintillion), limit)
      == progression(2, 2, end: quintillion - 1)
    expect evens.difference(congruent(0, quintillion), limit)
      == evens.difference(of([0, quintillion, 2 * quintillion, 3 * quintillion]))
  }
}

test "a lone meeting of long steps is found under any limit" {
  step = 1_000_000_007
  bounded = progression(0, step, end: step * step)
  for limit in [1, 2 * step, Int.max_value()] {
    expect bounded.intersection(congruent(1, step + 1), limit) == of([step * step])
  }
}

test "exceptions add and remove single numbers, at any period" {
  expect members(progression(10, 3).including([2, 14]).excluding([13, 15]), 0, 19)
    == [2, 10, 14, 16, 19]
  expect progression(10, 3).excluding([10]) == progression(13, 3)
  expect progression(10, 3).including([7]) == progression(7, 3)

  rare = congruent(0, Int.max_value()).excluding([0]).including([5])
  expect rare.period() == Int.max_value() and rare.next_after(-9) == 5
}

test "an exception that's undone leaves no cut behind" {
  var set = congruent(0, 3)
  for n in 0..50 { set = set.excluding([3 * n]).including([3 * n]) }
  expect set.layout.pieces.is_empty() and set.layout.patterns.size == 1
}

// `next_after` goes from piece to piece until it finds a member, so this is what keeps it quick.
test "of any two neighboring pieces, one has a member and one has a gap" (seed: u64) {
  var rng = random.new(seed)
  for _ in 0..20 {
    set = small_formula(edit rng, 4).build(limit: 180)
    starts = set.layout.pieces.map(piece => Int(piece.start))
    for at in 2..starts.size {
      expect 0 < set.count(starts[at - 2], starts[at] - 1) < starts[at] - starts[at - 2]
    }
  }
}

test "a set prints as its pieces" {
  expect "{empty()} {integers()}" == `{} {..}`
  expect "{progression(10, 3).including([5])}" == `{5; 1 mod 3 in 10..}`
  expect "{between(1, 4).complement()}" == `{..=0; 5..}`
  expect "{cycle(0, 3, 7).union(congruent(4, 7))}" == `{0..=2, 4 mod 7}`
  expect "{BeyondInt { member: 1 }}" == "the member is 1, which is too large for an Int"
}
