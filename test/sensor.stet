// Picks from ten years of a sensor's readings, whose pattern has 216,000 runs. Each dropout gives
// the later picks a new alignment, which mustn't pay for all those runs again.

import repeating { RepeatingSet, congruent, cycle }

const last = 300_000_000

// Each part takes a second or so. One that paid for the pattern at each dropout would take minutes.
const too_slow = 10s

fn timed<E>(label: Str, work: fn() -> Bool fails E) fails E {
  started = Clock.monotonic()
  if not work() { panic("wrong answer: {label}") }
  elapsed = Clock.monotonic() - started
  Console.print("{label}: {elapsed}")
  if elapsed > too_slow { panic("too slow: {label}") }
}

fn main() {
  ticks = cycle(0, 432_000, 604_800).intersection(congruent(0, 2))
  readings = ticks.excluding(List.filled_by(10_000, n => 30_000 * n))
  try_long_runs(ticks, readings)
}

fn try_long_runs(ticks: RepeatingSet, readings: RepeatingSet) {
  most = congruent(0, 3600).complement()
  timed("all but every 3,600th, with the dropouts close together", () => {
    picked = ticks.excluding(List.filled_by(1000, n => 20 * n)).picked(0, most)
    picked.period() == 604_800
      and picked.count(0, 604_799) == 214_940
      and [4, 7998, 8004].all(n => picked.has(n))
      and not [2, 8002].any(n => picked.has(n))
  })

  timed("all but every 3,600th reading", () => {
    readings.picked(0, most).count(0, last) == 107_108_698
  })

  timed("the first 1,800 readings in every 3,600", () => {
    readings.picked(0, cycle(0, 1800, 3600)).count(0, last) == 53_569_800
  })
}
