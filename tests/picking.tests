// Examples of picking members by their positions.

import repeating {
  BeyondInt, PeriodTooLong, TooFar, between, congruent, cycle, empty, integers, of, progression,
}
import ./examples { calendar, members, quintillion, trillion, weekdays }

test "every third working day" {
  thirds = congruent(0, 3)
  picked = calendar().picked(0, thirds)
  expect members(picked, -10, 30) == [-10, -5, 0, 4, 9, 15, 18, 23, 28]
  expect picked.period() == 21 and picked.count(0, quintillion) == 238_095_238_095_238_095
  expect calendar().picked(0, thirds, limit: 21) == picked
  expect calendar().picked(0, thirds, limit: 20) fails PeriodTooLong { period: 21, limit: 20 }
}

test "it's the result's own shortest period that counts" {
  expect weekdays().picked(0, congruent(0, 5)) == congruent(0, 7)

  uneven = cycle(0, 2, 8).union(congruent(4, 8)).union(congruent(6, 8))
  expect uneven.picked(0, congruent(0, 2), limit: 4) == congruent(0, 4)
}

test "the addresses that a loop touches" {
  touched = progression(3, 8).picked(3, progression(99, -1).difference(congruent(0, 4)))
  expect touched.is_finite() and touched.count(Int.min_value(), Int.max_value()) == 75
  expect members(touched, -100, 43) == [11, 19, 27, 43]
  expect touched.previous_before(1_000_000) == 795
}

test "positions that no member has are ignored" {
  few = of([5, 9, 20])
  expect few.picked(9, congruent(1, 2)) == of([5, 20])
  expect few.picked(9, integers()) == few and few.picked(9, empty()).is_empty()
  expect few.picked(9, congruent(1, Int.max_value()), limit: 1) == of([20])
  expect progression(0, -quintillion).picked(0, of([-1, quintillion])) == of([-quintillion])
}

test "members beyond an Int are kept, unless they're too far" {
  rare = congruent(0, quintillion)
  tenth = rare.picked(0, of([10]))
  expect tenth.is_finite() and not tenth.is_empty()
  expect tenth.next_after(0) fails BeyondInt { member: 10_000_000_000_000_000_000 }
  expect rare.picked(0, of([quintillion])) fails TooFar {}
  expect "{TooFar {}}" == "the result needs an end or an exception more than 10^30 from 0"
}

test "an end or an exception can be just 10^30 from 0" {
  (rare, sign) = (congruent(0, quintillion), each(1, -1))
  furthest = rare.picked(0, of([sign * trillion]))
  expect furthest.is_finite() and not furthest.is_empty()
  expect rare.shifted(sign).picked(sign, of([sign * trillion])) fails TooFar {}
  expect rare.picked(0, of([sign * trillion]).complement(), quintillion)
    == rare.difference(furthest, quintillion)
  expect rare.picked(0, of([sign * (trillion + 1)]).complement(), quintillion) fails TooFar {}
}

test "an end that's too far only matters if the result needs it" {
  sign = each(1, -1)
  beyond = congruent(0, quintillion).picked(0, of([sign * trillion])).shifted(sign)
  set = beyond.including([0])
  expect set.picked(0, of([0])) == of([0])
  expect set.picked(0, of([sign])) fails TooFar {}
  expect weekdays().picked(0, beyond) fails TooFar {}
  expect of([0]).picked(0, set) == of([0])

  // These positions end at 3 trillion, long after the last of them.
  loose = progression(0, sign * 5 * trillion, end: sign * 3 * trillion)
  expect congruent(0, quintillion).picked(0, loose) == of([0])
}

test "a long period is refused, unless it's between two ends and short enough to list" {
  expect weekdays().picked(0, progression(0, 1_000_003)) fails PeriodTooLong {
    period: 7_000_021,
    limit: 1_000_000,
  }

  expect weekdays().picked(0, progression(0, 3, end: 60), limit: 20).count(0, 100) == 21
  expect weekdays().picked(0, progression(0, 3, end: 63), limit: 20) fails PeriodTooLong {
    period: 21,
    ..,
  }
}

test "all the stretches share one allowance of listed runs" {
  positions = progression(0, 3, end: 33).union(progression(100, 3, end: 130))
  expect weekdays().picked(0, positions.excluding([0]), limit: 20).count(0, 1000) == 22
  expect weekdays().picked(0, positions, limit: 20) fails PeriodTooLong { period: 21, .. }
}

test "the period has to suit both directions" {
  positions = progression(0, -3).union(progression(0, 2))
  expect weekdays().picked(0, positions).period() == 42
  expect weekdays().picked(0, positions, limit: 41) fails PeriodTooLong { period: 42, .. }
}

test "a period is named without building it, even if it doesn't fit in an Int" {
  most = Int.max_value()
  _ = cycle(0, most - 1, most).picked(0, congruent(0, most), limit: most) catch PeriodTooLong(e) {
    expect e.period == i128(most) * most
    return
  }

  panic("it wasn't refused")
}

test "a wide run of positions is filled with the set's pattern, and not listed" {
  rare = progression(0, trillion, end: 1000 * trillion)
  kept = weekdays().picked(0, rare.complement(), limit: each(1000, Int.max_value()))
  expect kept == weekdays().excluding(List.filled_by(1001, at => at * (trillion / 5 * 7)))
}

test "a wide run of members is filled with the positions' pattern" {
  limit = each(1000, Int.max_value())
  seasons = cycle(0, trillion, 2 * trillion).intersection(between(0, 1000 * trillion - 1), limit)
  thirds = congruent(0, 3)
  recurring = cycle(0, trillion, 2 * trillion).picked(0, between(0, 500 * trillion - 1), limit)
  expect recurring == seasons

  picked = cycle(0, trillion, 2 * trillion)
    .picked(0, thirds.intersection(between(0, 500 * trillion - 1)), limit)
  expect picked == seasons.picked(0, thirds, limit)
  expect picked.count(0, quintillion) == thirds.count(0, 500 * trillion - 1)
  expect picked.next_after(trillion) == 2 * trillion + 2
}

// Each holiday moves the picks on by a day. A pattern for each would have 100,000 runs.
test "exceptions don't each pay for a long pattern" {
  working = weekdays().excluding(List.filled_by(5000, at => 700 * at))
  rare = congruent(0, 100_003)
  kept = working.picked(0, rare.complement())
  expect kept.union(working.picked(0, rare)) == working
}

test "the limit on a pick is 1,000,000 unless the caller gives another" {
  expect integers().picked(0, congruent(0, 1_000_000)) == congruent(0, 1_000_000)
  expect integers().picked(0, congruent(0, 1_000_001)) fails PeriodTooLong {
    period: 1_000_001,
    limit: 1_000_000,
  }
}

test "the other calls work on a set that reaches 10^30" {
  (rare, most) = (congruent(0, quintillion), Int.max_value())
  wide = rare.picked(0, between(-trillion, trillion), quintillion)
  expect wide.is_finite() and wide.period() == 1 and wide.count(-most, most) == 19
  expect wide.is_subset_of(rare) and wide != rare and wide.is_disjoint_from(rare.shifted(1))
  expect not wide.is_disjoint_from(congruent(0, most))
  expect wide.intersection(congruent(0, most)) == of([0])
  expect wide.shifted(most).shifted(-most) == wide
  expect wide.member_at(0, trillion + 1) is none
  expect wide.member_at(0, -trillion) fails BeyondInt {
    member: -1_000_000_000_000_000_000_000_000_000_000,
  }

  expect wide.picked(0, wide) == of([0])
  expect "{wide.picked(0, of([trillion]))}" == `{1000000000000000000000000000000}`
}
