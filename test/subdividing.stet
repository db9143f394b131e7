// Subdivides sets at full size. It prints how long each part took.

import repeating { PeriodTooLong, RepeatingSet, cycle, progression }
import ./fixtures { dense_set, far, long_calendar, million_holes }
import ./timing { Timer }

// Each part takes a few seconds at most. One that worked through the numbers in each block, or
// through a long pattern at each exception, would take minutes.
const timer = Timer { too_slow: 30s }

// A calendar takes about 20 ms, whatever the factor is.
const calendar_timer = Timer { too_slow: 1s }

fn main() {
  try_calendars()
  try_dense_sets()
  try_long_periods()
}

fn try_calendars() {
  for spacing in [7, 7_000, 700_000_000] {
    calendar = long_calendar(spacing)
    for factor in [24, 86_400, 86_400_000_000_000] {
      label = "100,000 holidays {spacing} apart, by {factor}"
      calendar_timer.check(label, () => keeps_count(calendar, factor, limit: 7 * factor))
    }
  }

  calendar = cycle(0, 5, 7).excluding(List.filled_by(100_000, n => n * 700))
  for hour in [1, 3600] {
    timer.check("office hours on working days, with {hour} to the hour", () => {
      office = calendar.subdivided(24 * hour).intersection(cycle(9 * hour, 8 * hour, 24 * hour))
      office.count(0, 1_000_000_000 * 24 * hour - 1) == calendar.count(0, 999_999_999) * 8 * hour
    })
  }
}

fn try_dense_sets() {
  dense = dense_set()
  holed = dense.excluding(million_holes())
  timer.check("a dense set", () => keeps_count(dense, 1000, limit: far))
  timer.check("a dense set with a million exceptions", () => keeps_count(holed, 1000, limit: far))
}

fn try_long_periods() {
  timer.check("list a million runs after the first", () => {
    keeps_count(progression(0, 3, end: 3_000_000), 1_000_000, limit: 2_999_999)
  })

  timer.check("refuse to list more, under any limit", () => {
    _ = progression(0, 3, end: 3_000_003)
        .subdivided(1_000_000, limit: 2_999_999) catch PeriodTooLong(refusal) {
      return refusal.period == 3_000_000
    }

    false
  })
}

// Whether the subdivided set has a block for each member, as far out as an Int can count them.
fn keeps_count(set: RepeatingSet, factor: Int, limit: Int) -> Bool {
  blocks = far / factor
  set.subdivided(factor, limit).count(-blocks * factor, blocks * factor - 1)
    == set.count(-blocks, blocks - 1) * factor
}
