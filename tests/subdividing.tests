// Examples of giving a set in a finer unit.

import repeating {
  BeyondInt, PeriodTooLong, TooFar, between, congruent, cycle, empty, integers, of, progression,
}
import ./examples { calendar, quintillion, trillion, weekdays }

test "weekdays in hours" {
  hours = weekdays().subdivided(24)
  expect hours == cycle(0, 120, 168) and hours.period() == 168
  expect hours.has(119) and hours.has(-49)
  expect not hours.has(120) and not hours.has(-1) and not hours.has(-48)
}

test "office hours on working days" {
  hours = calendar().subdivided(24)
  expect hours.count(0, 503) == 312
  expect hours.next_after(47) == 72 and hours.previous_before(360) == 287

  office = hours.intersection(cycle(9, 8, 24))
  expect office.count(0, 503) == 104 and office.member_at(0, 16) == 81
}

test "every twelfth office hour" {
  office = calendar().subdivided(24).intersection(cycle(9, 8, 24))
  picked = office.picked(0, congruent(0, 12))
  expect picked.period() == 504 and picked.count(0, 503) == 9
  expect [-1, 0, 1, 2, 3, 4].map(position => picked.member_at(0, position))
    == [-83, 9, 37, 105, 181, 225]
}

test "a negative member's block is below 0" {
  expect of([-2, 0, 1]).subdivided(3) == of([-6, -5, -4, 0, 1, 2, 3, 4, 5])
}

test "an end comes along" {
  pairs = progression(10, 3).subdivided(2)
  expect [0, 1, 2, 3].map(position => pairs.member_at(0, position)) == [20, 21, 26, 27]
  expect pairs.previous_before(20) is none
  expect pairs.period() == 6 and pairs.count(0, quintillion) == 333_333_333_333_333_328
}

test "factors multiply, and a complement can be taken before or after" {
  expect calendar().subdivided(1) == calendar()
  expect calendar().subdivided(24).subdivided(60) == calendar().subdivided(1440)
  expect calendar().subdivided(1440).period() == 10_080
  expect calendar().complement().subdivided(24) == calendar().subdivided(24).complement()
}

test "the limit is on the result's shortest period, which suits both directions" {
  expect calendar().subdivided(24, limit: 168).period() == 168
  expect calendar().subdivided(24, limit: 167) fails PeriodTooLong { period: 168, limit: 167 }

  both_ways = progression(0, -3).union(progression(0, 5))
  expect both_ways.subdivided(2, limit: 30).period() == 30
  expect both_ways.subdivided(2, limit: each(1, 29)) fails PeriodTooLong { period: 30, .. }
}

test "the limit on subdividing is 1,000,000 unless the caller gives another" {
  expect calendar().subdivided(86_400).period() == 604_800
  expect congruent(0, 2).subdivided(500_000) == cycle(0, 500_000, 1_000_000)
  expect congruent(0, 101).subdivided(9901) fails PeriodTooLong {
    period: 1_000_001,
    limit: 1_000_000,
  }
}

test "a fortnightly rota in seconds needs a larger limit" {
  rota = cycle(0, 9, 14)
  expect rota.subdivided(86_400) fails PeriodTooLong { period: 1_209_600, limit: 1_000_000 }
  expect rota.subdivided(86_400, limit: 1_209_600) == cycle(0, 777_600, 1_209_600)
}

test "a period that doesn't fit in an Int is named, even if each side's would" {
  most = Int.max_value()
  (set, factor) =
    each((congruent(0, most), most), (progression(0, -2).union(progression(0, 3)), most / 3))
  _ = set.subdivided(factor, limit: most) catch PeriodTooLong(refusal) {
    expect refusal.period == i128(set.period()) * factor
    return
  }

  panic("it wasn't refused")
}

test "a set whose period is 1 keeps it, under any factor" {
  most = Int.max_value()
  expect empty().subdivided(most, limit: 1) == empty()
  expect integers().subdivided(most, limit: 1) == integers()
  expect progression(0, 1).subdivided(most, limit: 1) == progression(0, 1)
  expect of([-1, 0]).subdivided(most, limit: 1) == between(-most, most - 1)
}

test "a long period between two ends is listed, unless it has too many runs" {
  expect progression(0, 3, end: 6).subdivided(2, limit: 2) == of([0, 1, 6, 7, 12, 13])
  expect progression(0, 3, end: 9).subdivided(2, limit: 2) fails PeriodTooLong {
    period: 6,
    limit: 2,
  }

  long = progression(0, 3, end: quintillion)
  expect long.subdivided(2, limit: 6).count(0, 3 * quintillion) == 2 * long.count(0, quintillion)
  expect long.subdivided(2, limit: 5) fails PeriodTooLong { period: 6, limit: 5 }

  // No pattern could have this period.
  sparse = progression(0, trillion, end: 2 * trillion).subdivided(trillion)
  expect sparse == of([0, trillion, 2 * trillion]).subdivided(trillion)
}

test "all the subdivided stretches share one allowance of listed runs" {
  set = progression(0, 3, end: 30).union(progression(100, 3, end: 130))
  expect set.subdivided(100, limit: 20) == set.subdivided(100)
  expect set.subdivided(100, limit: 19) fails PeriodTooLong { period: 300, limit: 19 }
}

test "a block beyond an Int is kept, unless it's too far" {
  tenth = of([10]).subdivided(quintillion)
  expect tenth.is_finite() and not tenth.is_empty()
  expect tenth.next_after(0) fails BeyondInt { member: 10_000_000_000_000_000_000 }

  most = Int.max_value()
  expect of([each(Int.min_value(), most)]).subdivided(most) fails TooFar {}
  expect of([1]).subdivided(most).subdivided(most) fails TooFar {}
}

test "a block can reach just 10^30 from 0" {
  expect of([-trillion]).subdivided(quintillion).member_at(0, -quintillion) fails BeyondInt {
    member: -1_000_000_000_000_000_000_000_000_000_000,
  }

  expect of([-trillion - 1]).subdivided(quintillion) fails TooFar {}
  expect of([trillion - 1]).subdivided(quintillion).is_finite()
  expect of([trillion]).subdivided(quintillion) fails TooFar {}

  // The product of these is 10^30 + 1, so the block before that multiple ends with 10^30.
  (count, factor) = (10_099_989_899_000_101, 99_010_000_009_901)
  expect of([count - 1]).subdivided(factor).member_at(0, factor - 1) fails BeyondInt {
    member: 1_000_000_000_000_000_000_000_000_000_000,
  }

  expect of([count]).subdivided(factor) fails TooFar {}
  expect of([-count]).subdivided(factor) fails TooFar {}
}

test "an end that's too far only matters if the subdivided set needs it" {
  sign = each(1, -1)

  // This ends at 3 trillion, long after its only member.
  loose = progression(0, sign * 5 * trillion, end: sign * 3 * trillion)
  expect loose.subdivided(quintillion) == between(0, quintillion - 1)

  // This starts beyond 10^30, but could be written with an exception there.
  rare = congruent(0, quintillion)
  outer = rare.picked(0, progression(sign * (trillion + 1), sign), quintillion)
  expect outer.subdivided(1, quintillion) == outer
  expect outer.subdivided(2, 2 * quintillion) fails TooFar {}
}
