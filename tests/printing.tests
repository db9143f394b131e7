// How long sets print.

import repeating { RepeatingSet, congruent, cycle, of, progression }

// The even seconds on weekdays.
fn ticks() -> RepeatingSet { cycle(0, 432_000, 604_800).intersection(congruent(0, 2)) }

test "a long text is cut, and a short one isn't" {
  readings = ticks().excluding(List.filled_by(10_000, n => 30_000 * n))
  for set in [ticks(), readings] {
    text = "{set}"
    expect text.char_count() <= 10_000
    expect text.starts_with(`{0, 2, 4, 6, 8, `) and text.ends_with("…")
  }

  expect "{progression(10, 3).including([5])}" == `{5; 1 mod 3 in 10..}`
}

test "a cut text fills just 10,000 bytes" {
  text = "{ticks()}"
  expect text.char_count() == 9998 and text.size == 10_000
  expect text.ends_with("3512, 3514, 351…")
}

test "a run that crosses its period, and each kind of end, print as ranges" {
  expect "{cycle(6, 3, 7)}" == `{6..=8 mod 7}`
  expect "{progression(10, -3)}" == `{1 mod 3 in ..=10}`
  expect "{progression(10, 3, end: 100)}" == `{1 mod 3 in 10..=100}`
}

fn expect_printed(set: RepeatingSet, whole: Str) {
  text = "{set}"
  if whole.size <= 10_000 {
    expect text == whole
  } else {
    start = text.strip_suffix("…") else panic("it doesn't show that it was cut")
    expect whole.starts_with(start) and 9_990 <= text.char_count() <= 10_000
  }
}

type Count = Int where 2 <= it <= 3000

test "a set of many pieces prints in full, or its start does" (first: i32, count: Count) {
  members = List.filled_by(count, at => first + 2 * at)
  expect_printed(of(members), "\{{members.map(n => "{n}").join("; ")}}")
}

test "so does a set of many runs" (count: Count) {
  teeth = congruent(0, 2).intersection(cycle(0, 2 * count, 10_000))
  remainders = List.filled_by(count, at => "{2 * at}").join(", ")
  expect_printed(teeth, "\{{remainders} mod 10000}")
  expect_printed(
    teeth.excluding([-10_000]),
    "\{{remainders} mod 10000 in ..=-10001; {remainders} mod 10000 in -9999..}",
  )
}

test "a set of just 10,000 characters isn't cut" {
  digits = each(5, 6, 7, 8, 9)
  members = List.filled_by(1665, at => 1000 + 2 * at) + [10.pow(digits)]
  whole = "\{{members.map(n => "{n}").join("; ")}}"
  expect whole.size == 9993 + digits
  expect_printed(of(members), whole)
}
