// The sets and numbers that several files of tests use.

import repeating { RepeatingSet, cycle }

pub const trillion = 1_000_000_000_000
pub const quintillion = 1_000_000_000_000_000_000

pub fn weekdays() -> RepeatingSet { cycle(0, 5, 7) }

// Working days, with two holidays.
pub fn calendar() -> RepeatingSet { weekdays().excluding([2, 14]) }

pub fn members(set: RepeatingSet, first: Int, last: Int) -> List<Int> {
  List.filled_by(last - first + 1, at => first + at).filter(n => set.has(n))
}
