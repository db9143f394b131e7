// Draws picks that would take many gigabytes to hold, or to work out carelessly. Each has to give
// the exact set or a refusal. Filling memory takes time, so the clock catches that too.

import random
import repeating { RepeatingSet, TooLarge, between, congruent, cycle, integers, progression }

const last = 1_000_000_000_000

// Each pick takes a few seconds at most.
const too_slow = 20s

fn main() {
  dense = congruent(0, 2).difference(congruent(0, 499_999))
  for seed in 0..2 {
    var rng = random.new(u64(seed))
    wide = cycle(rng.below(499_999), 200_000 + rng.below(200_000), 499_999)
    try_pick(
      "a pattern for each exception",
      holed(edit rng, congruent(0, 2), 100_000_000_000),
      wide,
      may_be_refused: true,
    )
    try_pick(
      "a list for each exception",
      holed(edit rng, integers(), 50_000),
      dense,
      may_be_refused: true,
    )

    // These need little room in the end, but each pair of patterns has a period to find.
    sample = holed(edit rng, between(0, 3_000_000_000), 3_000_000).picked(0, congruent(0, 999_983))
    try_pick("many patterns by a dense one", sample, dense)
    try_pick("many steps by a dense pattern", short_progressions(edit rng), dense)
  }

  positions = congruent(0, 2).difference(congruent(0, 405_405))
  try_pick("patterns that each share another factor with it", dividing_runs(405_405), positions)
}

// A few periods of a pattern for each divisor, which has that many members in each.
fn dividing_runs(n: Int) -> RepeatingSet {
  var all = repeating.empty()
  for length in List.filled_by(n, at => at + 1).filter(length => n % length == 0) {
    start = length * 2_000_000
    all = all.union(
      cycle(start, length, length + 1).intersection(between(start, start + 2 * length + 9))
    )
  }

  all
}

fn holed(edit rng: random.Rng, set: RepeatingSet, spacing: Int) -> RepeatingSet {
  set.excluding(List.filled_by(1000, n => n * spacing + 2 * rng.below(spacing / 20)))
}

fn short_progressions(edit rng: random.Rng) -> RepeatingSet {
  var all = repeating.empty()
  for at in 0..500 {
    (start, step) = (at * 100_000, 3 + rng.below(1000))
    all = all.union(progression(start, step, end: start + 20 * step))
  }

  all
}

fn try_pick(label: Str, set: RepeatingSet, positions: RepeatingSet, may_be_refused: Bool = false) {
  started = Clock.monotonic()
  is_right = (is_pick(set.picked(0, positions), set, positions)) catch TooLarge(_) {
    may_be_refused
  }

  elapsed = Clock.monotonic() - started
  Console.print("{label}: {elapsed}")
  if not is_right { panic("wrong answer: {label}") }
  if elapsed > too_slow { panic("too slow: {label}") }
}

fn is_pick(picked: RepeatingSet, set: RepeatingSet, positions: RepeatingSet) -> Bool {
  picked.count(0, last) == positions.count(0, Int(set.count(0, last)) - 1)
}
