// Picks from ten years of a sensor's readings, whose pattern has 216,000 runs. Each dropout gives
// the later picks a new alignment, which mustn't pay for all those runs again.

import random
import repeating { RepeatingSet, congruent, cycle }
import ./fixtures { is_pick }
import ./timing { Timer }

const last = 300_000_000

// Each part takes a second or so. One that paid for the pattern at each dropout would take minutes.
const timer = Timer { too_slow: 10s }

fn main() {
  for seed in 0..12 { try_drawn_sensor(seed) }

  ticks = cycle(0, 432_000, 604_800).intersection(congruent(0, 2))
  readings = ticks.excluding(List.filled_by(10_000, n => 30_000 * n))
  try_samples(readings)
  try_long_runs(ticks, readings)

  // Each pattern has one flaw, and it's a long way from one to the other.
  moved = congruent(0, 2).difference(congruent(0, 800_000)).union(congruent(1, 800_000))
  holed = moved.excluding(List.filled_by(400, n => 60 * n + 2))
  positions = congruent(0, 2).difference(congruent(390_000, 400_000))
  timer.check("dense positions", () => is_pick(holed.picked(0, positions), holed, positions, last))
}

fn try_samples(readings: RepeatingSet) {
  for (step, count) in [(3600, 29_761), (43_200, 2481)] {
    sample = readings.picked(0, congruent(0, step))
    timer.check("1 in {step} is a subset", () => {
      readings.count(0, last) == 107_138_459
        and sample.count(0, last) == count
        and sample.is_subset_of(readings)
    })

    timer.check("the readings without 1 in {step}", () => {
      rest = readings.difference(sample)
      rest.count(0, last) == 107_138_459 - count
        and rest.period() == 604_800
        and rest == readings.picked(0, congruent(0, step).complement())
    })
  }
}

fn try_long_runs(ticks: RepeatingSet, readings: RepeatingSet) {
  most = congruent(0, 3600).complement()
  timer.check("all but every 3,600th, with the dropouts close together", () => {
    picked = ticks.excluding(List.filled_by(1000, n => 20 * n)).picked(0, most)
    picked.period() == 604_800
      and picked.count(0, 604_799) == 214_940
      and [4, 7998, 8004].all(n => picked.has(n))
      and not [2, 8002].any(n => picked.has(n))
  })

  timer.check("all but every 3,600th reading", () => {
    readings.picked(0, most).count(0, last) == 107_108_698
  })

  timer.check("the first 1,800 readings in every 3,600", () => {
    readings.picked(0, cycle(0, 1800, 3600)).count(0, last) == 53_569_800
  })
}

// The positions' period goes into the members in each period, so each alignment could have a
// different period of its own.
fn try_drawn_sensor(seed: Int) {
  var rng = random.new(u64(seed))
  step = [1200, 3600, 7200][rng.below(3)]
  spacing = [20, 3000, 30_000, 300_000][rng.below(4)]
  readings = drawn_ticks(edit rng, kind: seed % 3, step)
    .excluding(List.filled_by(4000, n => n * spacing + rng.below(spacing)))

  for length in [step / 2, step - 1 - rng.below(3)] {
    positions = cycle(rng.below(step), length, step)
    timer.check("sensor {seed}: {length} readings in every {step}", () => {
      is_pick(readings.picked(0, positions), readings, positions, last)
    })
  }

  sample = readings.picked(0, cycle(rng.below(step), 1 + rng.below(2), step))
  try_sample("sensor {seed}", sample, readings)
}

// Tries each comparison and operation, both ways round.
fn try_sample(label: Str, sample: RepeatingSet, source: RepeatingSet) {
  var rest = repeating.empty()
  timer.check("{label}: differences with a sample", () => {
    rest = source.difference(sample)
    rest.count(0, last) == source.count(0, last) - sample.count(0, last)
      and sample.difference(source).is_empty()
  })

  timer.check(
    "{label}: subsets",
    () => sample.is_subset_of(source) and not source.is_subset_of(sample),
  )
  timer.check(
    "{label}: disjoint",
    () => sample.is_disjoint_from(rest) and rest.is_disjoint_from(sample),
  )
  timer.check("{label}: intersections", () => {
    sample.intersection(source) == sample and source.intersection(sample) == sample
  })

  timer.check(
    "{label}: unions",
    () => sample.union(source) == source and rest.union(sample) == source,
  )
}

// Every other number, but for something that's different once in a long period.
fn drawn_ticks(edit rng: random.Rng, kind: Int, step: Int) -> RepeatingSet {
  (evens, period, place) = (congruent(0, 2), 604_800, 2 * rng.below(302_400))
  match kind {
    0 => evens.difference(cycle(place, 2 * step * (1 + rng.below(12)), period))
    1 => evens.difference(congruent(place, period + 2))
    else => evens.difference(congruent(place, period)).union(congruent(place + 1, period))
  }
}
