// Examples of counting along a set.

import repeating { BeyondInt, congruent, empty, integers, of }
import ./examples { calendar, quintillion }

test "a member's position is counted from the origin, which needn't be a member" {
  expect calendar().position_of(0, 15) == 9 and calendar().position_of(0, -3) == -1
  expect calendar().position_of(0, 14) is none
  expect calendar().position_of(5, 7) == 0 and calendar().position_of(5, 4) == -1
  expect calendar().position_of(0, 1_400_000_000_000_000_002) == quintillion
}

test "a position can be too large for an Int" {
  (least, most) = (Int.min_value(), Int.max_value())
  expect integers().position_of(least, most) == 0xffff_ffff_ffff_ffff
  expect integers().position_of(most, least) == -0xffff_ffff_ffff_ffff
}

test "the member at a position skips the exceptions" {
  for (position, member) in [(0, 0), (2, 3), (20, 30), (-1, -3)] {
    expect calendar().member_at(0, position) == member
  }

  expect calendar().member_at(0, quintillion) == 1_400_000_000_000_000_002
  expect calendar().member_at(5, 0) == 7 and calendar().member_at(5, -1) == 4
  expect calendar().previous_before(15) == 11
}

test "where the members run out, so do the positions" {
  few = of([5, 9, 20])
  expect [-2, -1, 0, 1, 2].map(position => few.member_at(9, position)) == [none, 5, 9, 20, none]
  expect few.previous_before(5) is none
  expect few.member_at(9, each(Int.min_value(), Int.max_value())) is none
  expect empty().member_at(0, each(-1, 0)) is none
}

test "a member that doesn't fit in an Int is named, as too large or too small" {
  rare = congruent(0, quintillion)
  expect rare.member_at(0, 10) fails BeyondInt { member: 10_000_000_000_000_000_000 }
  expect rare.member_at(0, -10) fails BeyondInt { member: -10_000_000_000_000_000_000 }
  expect rare.previous_before(-9 * quintillion) fails BeyondInt {
    member: -10_000_000_000_000_000_000,
  }

  expect "{BeyondInt { member: 10_000_000_000_000_000_000 }}".contains("too large")
  expect "{BeyondInt { member: -10_000_000_000_000_000_000 }}"
    == "the member is -10000000000000000000, which is too small for an Int"
}

test "a member that's too large has the same message, whichever call finds it" {
  (rare, is_next) = (congruent(0, quintillion), each(true, false))
  _ = (if is_next {
    rare.next_after(9 * quintillion)
  } else {
    rare.member_at(0, 10)
  }) catch beyond {
    expect "{beyond}" == "the member is 10000000000000000000, which is too large for an Int"
    return
  }

  panic("it fits in an Int")
}

test "the furthest positions of the sparsest set are exact" {
  (least, most) = (Int.min_value(), Int.max_value())
  (origin, position) = each((least, least), (most, most))
  _ = congruent(origin, most).member_at(origin, position) catch beyond {
    expect beyond.member == origin + i128(position) * most
    return
  }

  panic("it fits in an Int")
}
