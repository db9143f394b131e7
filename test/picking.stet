// Counts along sets and picks from them at full size. It prints how long each part took.

import repeating {
  PeriodTooLong, RepeatingSet, TooLarge, between, congruent, cycle, integers, progression,
}

const far = 1_000_000_000_000_000_000

// Each part takes a few seconds at most. One that paid for a long pattern at each exception would
// take minutes.
const too_slow = 30s

fn timed<E>(label: Str, work: fn() -> Bool fails E) fails E {
  started = Clock.monotonic()
  if not work() { panic("wrong answer: {label}") }
  elapsed = Clock.monotonic() - started
  Console.print("{label}: {elapsed}")
  if elapsed > too_slow { panic("too slow: {label}") }
}

fn main() {
  // It has period 999,998, and about as many runs as any set can.
  dense = congruent(0, 2).difference(congruent(0, 499_999))
  holed = dense.excluding(List.filled_by(1_000_000, n => n * 999_998_000 + 2))
  try_single_members(holed)
  try_calendars()
  try_dense_sets(dense, holed)
  try_long_periods()
  try_many_alignments(dense)
}

fn try_single_members(set: RepeatingSet) {
  starts = List.filled_by(1_000_000, n => n * 999_998_000)
  timed("a million counts", () => starts.all(n => set.count(-far, n) > 0))
  timed("a million positions", () => starts.all(n => set.position_of(-far, n + 4) is not none))
  timed("a million previous members", () => starts.all(n => set.previous_before(n + 4) == n - 2))
  timed("a million members at positions", () => {
    starts.size.all_below(n => set.member_at(0, n * (499_998_000 - 1)) == starts[n] + 4)
  })
}

fn try_calendars() {
  for spacing in [7, 7_000, 7_000_000_000_000] {
    calendar = cycle(0, 5, 7).excluding(List.filled_by(100_000, n => n * spacing + n * n % 5))
    for step in [3, 1000] {
      for origin in [0, -far] {
        label = "1 in {step} and the rest, from {origin}, with 100,000 holidays {spacing} apart"
        timed(label, () => shares_out(calendar, origin, congruent(0, step)))
      }
    }
  }

  holidays = cycle(0, 5, 7).excluding(List.filled_by(100_000, n => n * 700))
  timed("1 in 100,003 and the rest", () => shares_out(holidays, 0, congruent(0, 100_003)))
  timed("a calendar by itself", () => shares_out(holidays, 0, holidays))
}

fn try_dense_sets(dense: RepeatingSet, holed: RepeatingSet) {
  timed("every third of a dense set", () => shares_out(dense, 0, congruent(0, 3)))
  timed("every other, past a million exceptions", () => shares_out(holed, 0, congruent(0, 2)))
  timed("by a million exceptions", () => integers().picked(0, holed) == holed)
  timed("refuse a dense set by itself", () => refused_period(dense, dense) == 999_998 * 499_999)
}

fn try_long_periods() {
  weekdays = cycle(0, 5, 7)
  timed("list a million picks", () => {
    picked = weekdays.picked(0, progression(0, 1_000_003, end: 1_000_000_000_000))
    picked.count(-far, far) == 999_998
      and picked.member_at(0, 1) == 1_400_003
      and picked.previous_before(far) == 1_399_999_999_987
  })

  timed("list no more than a million runs after the first", () => {
    most = progression(0, 1_000_003, end: 1_000_000 * 1_000_003)
    weekdays.picked(0, most, limit: 7_000_020).count(0, far) == 1_000_001
      and refused_period(weekdays, most.including([-1_000_003]), limit: 7_000_020) == 7_000_021
  })

  timed("refuse to list wide runs of a dense pattern", () => {
    wide = cycle(0, 100_000_000, 100_000_007)
    dense = congruent(0, 2).difference(congruent(0, 499_999)).intersection(between(0, far))
    refused_period(wide, dense) is not none
  })
}

// Each exception needs its own copy of the positions' 499,998 runs.
fn try_many_alignments(dense: RepeatingSet) {
  holes = List.filled_by(1000, n => n * 3_000_000)
  timed("five alignments of a dense pattern", () => {
    picked = integers().excluding(holes[..5]).picked(0, dense)
    picked.period() == 999_998 and picked.count(0, 1_000_000_000) == 499_998_997
  })

  timed("refuse a thousand as too large", () => is_too_large(integers().excluding(holes), dense))

  // The last exception makes 50 patterns, which count 500,008 each.
  timed("48 fit under a lower limit", () => {
    not is_too_large(integers().excluding(holes[..48]), dense, limit: 999_998)
  })

  crowded = integers().excluding(holes[..49])
  timed("49 don't by default", () => is_too_large(crowded, dense))
  timed("49 do under a higher limit", () => not is_too_large(crowded, dense, limit: 1_000_100))
  timed("a thousand don't, and the message gives that limit's size", () => {
    _ = integers().excluding(holes).picked(0, dense, limit: 1_000_100) catch TooLarge(refusal) {
      return "{refusal}"
        == "the result is too large to hold, since `limit` allows a size of 25002500"
    }

    false
  })
}

fn is_too_large(set: RepeatingSet, positions: RepeatingSet, limit: Int = 1_000_000) -> Bool {
  _ = set.picked(0, positions, limit) catch TooLarge(refusal) {
    if refusal.most != 25_000_000 or not "{refusal}".contains("too large to hold") {
      panic("wrong refusal")
    }

    return true
  }

  false
}

// Whether the picks and the rest have the counts that they should, and the last few agree too.
fn shares_out(set: RepeatingSet, origin: Int, positions: RepeatingSet) -> Bool {
  total = Int(set.count(origin, far))
  [copy positions, positions.complement()].all(wanted => {
    picked = set.picked(origin, wanted)
    picked.count(origin, far) == wanted.count(0, total - 1) and 1000.all_below(back => {
      picked.has(set.member_at(origin, total - back) else panic("the set is endless"))
        == wanted.has(total - back)
    })
  })
}

fn refused_period(set: RepeatingSet, positions: RepeatingSet, limit: Int = 1_000_000) -> i128? {
  _ = set.picked(0, positions, limit) catch PeriodTooLong(refusal) { return refusal.period }
  none
}
