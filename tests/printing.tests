// How long sets print.

import repeating { congruent, cycle, progression }

test "a long text is cut, and a short one isn't" {
  ticks = cycle(0, 432_000, 604_800).intersection(congruent(0, 2))
  readings = ticks.excluding(List.filled_by(10_000, n => 30_000 * n))
  for set in [ticks, readings] {
    text = "{set}"
    expect text.char_count() <= 10_000
    expect text.starts_with(`{0, 2, 4, 6, 8, `) and text.ends_with("…")
  }

  expect "{progression(10, 3).including([5])}" == `{5; 1 mod 3 in 10..}`
}
