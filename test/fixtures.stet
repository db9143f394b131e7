// The sets, numbers and checks that several scripts use.

import repeating { RepeatingSet, congruent, cycle }

pub const far = 1_000_000_000_000_000_000

// It has period 999,998, and about as many runs as any set can.
pub fn dense_set() -> RepeatingSet { congruent(0, 2).difference(congruent(0, 499_999)) }

// A million of the dense set's members, a thousand periods apart.
pub fn million_holes() -> List<Int> { List.filled_by(1_000_000, n => n * 999_998_000 + 2) }

// Working days, with 100,000 holidays that are about this far apart, on different days of the week.
pub fn long_calendar(spacing: Int) -> RepeatingSet {
  cycle(0, 5, 7).excluding(List.filled_by(100_000, n => n * spacing + n * n % 5))
}

// Checks a pick from origin 0, by its count up to `last` and by some numbers one by one.
pub fn is_pick(
  picked: RepeatingSet,
  set: RepeatingSet,
  positions: RepeatingSet,
  last: Int,
) -> Bool {
  picked.count(0, last) == positions.count(0, Int(set.count(0, last)) - 1)
    and 10_000.all_below(at => {
      n = at * 12_007
      picked.has(n) == (set.position_of(0, n) is some(found) and positions.has(Int(found)))
    })
}
