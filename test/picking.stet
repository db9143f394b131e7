// Counts along sets and picks from them at full size. It prints how long each part took.

import repeating { PeriodTooLong, RepeatingSet, between, congruent, cycle, integers, progression }
import ./fixtures { dense_set, far, long_calendar, million_holes }
import ./timing { Timer }

// Each part takes a few seconds at most. One that paid for a long pattern at each exception would
// take minutes.
const timer = Timer { too_slow: 30s }

fn main() {
  dense = dense_set()
  holed = dense.excluding(million_holes())
  try_single_members(holed)
  try_calendars()
  try_dense_sets(dense, holed)
  try_long_periods()
}

fn try_single_members(set: RepeatingSet) {
  starts = List.filled_by(1_000_000, n => n * 999_998_000)
  timer.check("a million counts", () => starts.all(n => set.count(-far, n) > 0))
  timer.check(
    "a million positions",
    () => starts.all(n => set.position_of(-far, n + 4) is not none),
  )
  timer.check(
    "a million previous members",
    () => starts.all(n => set.previous_before(n + 4) == n - 2),
  )
  timer.check("a million members at positions", () => {
    starts.size.all_below(n => set.member_at(0, n * (499_998_000 - 1)) == starts[n] + 4)
  })
}

fn try_calendars() {
  for spacing in [7, 7_000, 7_000_000_000_000] {
    calendar = long_calendar(spacing)
    for step in [3, 1000] {
      for origin in [0, -far] {
        label = "1 in {step} and the rest, from {origin}, with 100,000 holidays {spacing} apart"
        timer.check(label, () => shares_out(calendar, origin, congruent(0, step)))
      }
    }
  }

  holidays = cycle(0, 5, 7).excluding(List.filled_by(100_000, n => n * 700))
  timer.check("1 in 100,003 and the rest", () => shares_out(holidays, 0, congruent(0, 100_003)))
  timer.check("a calendar by itself", () => shares_out(holidays, 0, holidays))
}

fn try_dense_sets(dense: RepeatingSet, holed: RepeatingSet) {
  timer.check("every third of a dense set", () => shares_out(dense, 0, congruent(0, 3)))
  timer.check("every other, past a million exceptions", () => shares_out(holed, 0, congruent(0, 2)))
  timer.check("by a million exceptions", () => integers().picked(0, holed) == holed)
  timer.check(
    "refuse a dense set by itself",
    () => refused_period(dense, dense) == 999_998 * 499_999,
  )
}

fn try_long_periods() {
  weekdays = cycle(0, 5, 7)
  timer.check("list a million picks", () => {
    picked = weekdays.picked(0, progression(0, 1_000_003, end: 1_000_000_000_000))
    picked.count(-far, far) == 999_998
      and picked.member_at(0, 1) == 1_400_003
      and picked.previous_before(far) == 1_399_999_999_987
  })

  timer.check("list no more than a million runs after the first", () => {
    most = progression(0, 1_000_003, end: 1_000_000 * 1_000_003)
    weekdays.picked(0, most, limit: 7_000_020).count(0, far) == 1_000_001
      and refused_period(weekdays, most.including([-1_000_003]), limit: 7_000_020) == 7_000_021
  })

  timer.check("refuse to list wide runs of a dense pattern", () => {
    wide = cycle(0, 100_000_000, 100_000_007)
    dense = dense_set().intersection(between(0, far))
    refused_period(wide, dense) is not none
  })
}

// Whether the picks and the rest have the counts that they should, and the last few agree too.
fn shares_out(set: RepeatingSet, origin: Int, positions: RepeatingSet) -> Bool {
  total = Int(set.count(origin, far))
  [copy positions, positions.complement()].all(wanted => {
    picked = set.picked(origin, wanted)
    picked.count(origin, far) == wanted.count(0, total - 1) and 1000.all_below(back => {
      picked.has(set.member_at(origin, total - back) else panic("the set is endless"))
        == wanted.has(total - back)
    })
  })
}

fn refused_period(set: RepeatingSet, positions: RepeatingSet, limit: Int = 1_000_000) -> i128? {
  _ = set.picked(0, positions, limit) catch PeriodTooLong(refusal) { return refusal.period }
  none
}
