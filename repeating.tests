fn members(set: RepeatingSet, first: Int, last: Int) -> List<Int> {
  var found = List<Int>()
  for n in first..=last {
    if set.has(n) { found.push(n) }
  }

  found
}

test "a progression runs up or down from its start, as far as its end" {
  expect members(progression(10, 3), -20, 20) == [10, 13, 16, 19]
  expect members(progression(10, 3, end: 16), -20, 20) == [10, 13, 16]
  expect members(progression(10, 3, end: 15), -20, 20) == [10, 13]
  expect members(progression(10, -9), -20, 20) == [-17, -8, 1, 10]
  expect members(progression(10, -9, end: -8), -20, 20) == [-8, 1, 10]
  expect members(progression(10, 3, end: 9), -20, 20) == []
  expect members(progression(10, -3, end: 11), -20, 20) == []
}

test "the other ways to start a set" {
  expect members(empty(), -2, 2) == []
  expect members(integers(), -2, 2) == [-2, -1, 0, 1, 2]
  expect members(of([4, -1, 4, 5]), -9, 9) == [-1, 4, 5]
  expect members(between(-1, 2), -9, 9) == [-1, 0, 1, 2]
  expect members(congruent(100, 7), -9, 9) == [-5, 2, 9]
  expect members(cycle(6, 3, 7), -2, 9) == [-1, 0, 1, 6, 7, 8]
  expect members(cycle(6, 0, 7), -2, 2) == []
  expect members(cycle(6, 9, 7), -2, 2) == [-2, -1, 0, 1, 2]
}

test "a set can reach both ends of Int" {
  (least, most) = (Int.min_value(), Int.max_value())
  wide = progression(least, most, end: most)
  expect wide.has(least) and wide.has(-1) and wide.has(most - 1) and not wide.has(most)
  expect of([most, least]).has(most) and between(least, most).has(least)
}

test "neighboring members share a piece" { expect of([3, 1, 2, 2]).pieces.size == 2 }
