// Examples of counting along a set.

import repeating { RepeatingSet, congruent, cycle, empty, integers, of }

const quintillion = 1_000_000_000_000_000_000

fn calendar() -> RepeatingSet { cycle(0, 5, 7).excluding([2, 14]) }

test "a member's position is counted from the origin, which needn't be a member" {
  expect calendar().position_of(0, 15) == 9 and calendar().position_of(0, -3) == -1
  expect calendar().position_of(0, 14) is none
  expect calendar().position_of(5, 7) == 0 and calendar().position_of(5, 4) == -1
  expect calendar().position_of(0, 1_400_000_000_000_000_002) == quintillion
}

test "a position can be too large for an Int" {
  (least, most) = (Int.min_value(), Int.max_value())
  expect integers().position_of(least, most) == 0xffff_ffff_ffff_ffff
  expect integers().position_of(most, least) == -0xffff_ffff_ffff_ffff
}
