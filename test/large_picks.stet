// Tests `TooLarge`, at its edge and on drawn picks that would take many gigabytes to hold, or to
// work out carelessly. Each has to give the exact set or a refusal. Filling memory takes time, so
// the clock catches that too.

import random
import repeating { RepeatingSet, TooLarge, between, congruent, cycle, integers, progression }
import ./fixtures { dense_set, is_pick }
import ./timing { Timer }

const last = 1_000_000_000_000

// Each pick takes a few seconds at most.
const timer = Timer { too_slow: 20s }

fn main() {
  dense = dense_set()
  try_many_alignments(dense)
  try_drawn_picks(dense)
}

// Each exception needs its own copy of the positions' 499,998 runs.
fn try_many_alignments(dense: RepeatingSet) {
  holes = List.filled_by(1000, n => n * 3_000_000)
  timer.check("five alignments of a dense pattern", () => {
    picked = integers().excluding(holes[..5]).picked(0, dense)
    picked.period() == 999_998 and picked.count(0, 1_000_000_000) == 499_998_997
  })

  timer.check(
    "refuse a thousand as too large",
    () => is_too_large(integers().excluding(holes), dense),
  )

  // The last exception makes 50 patterns, which count 500,008 each.
  timer.check("48 fit under a lower limit", () => {
    not is_too_large(integers().excluding(holes[..48]), dense, limit: 999_998)
  })

  crowded = integers().excluding(holes[..49])
  timer.check("49 don't by default", () => is_too_large(crowded, dense))
  timer.check(
    "49 do under a higher limit",
    () => not is_too_large(crowded, dense, limit: 1_000_100),
  )
  timer.check("a thousand don't, and the message gives that limit's size", () => {
    _ = integers().excluding(holes).picked(0, dense, limit: 1_000_100) catch TooLarge(refusal) {
      return "{refusal}"
        == "the result is too large to hold, since `limit` allows a size of 25002500"
    }

    false
  })
}

fn is_too_large(set: RepeatingSet, positions: RepeatingSet, limit: Int = 1_000_000) -> Bool {
  _ = set.picked(0, positions, limit) catch TooLarge(refusal) {
    if refusal.most != 25_000_000 or not "{refusal}".contains("too large to hold") {
      panic("wrong refusal")
    }

    return true
  }

  false
}

fn try_drawn_picks(dense: RepeatingSet) {
  for seed in 0..2 {
    var rng = random.new(u64(seed))
    wide = cycle(rng.below(499_999), 200_000 + rng.below(200_000), 499_999)
    try_pick(
      "a pattern for each exception",
      holed(edit rng, congruent(0, 2), 100_000_000_000),
      wide,
      may_be_refused: true,
    )
    try_pick(
      "a list for each exception",
      holed(edit rng, integers(), 50_000),
      dense,
      may_be_refused: true,
    )

    // These need little room in the end, but each pair of patterns has a period to find.
    sample = holed(edit rng, between(0, 3_000_000_000), 3_000_000).picked(0, congruent(0, 999_983))
    try_pick("many patterns by a dense one", sample, dense)
    try_pick("many steps by a dense pattern", short_progressions(edit rng), dense)
  }

  positions = congruent(0, 2).difference(congruent(0, 405_405))
  try_pick("patterns that each share another factor with it", dividing_runs(405_405), positions)
}

// A few periods of a pattern for each divisor, which has that many members in each.
fn dividing_runs(n: Int) -> RepeatingSet {
  var all = repeating.empty()
  for length in List.filled_by(n, at => at + 1).filter(length => n % length == 0) {
    start = length * 2_000_000
    all = all.union(
      cycle(start, length, length + 1).intersection(between(start, start + 2 * length + 9))
    )
  }

  all
}

fn holed(edit rng: random.Rng, set: RepeatingSet, spacing: Int) -> RepeatingSet {
  set.excluding(List.filled_by(1000, n => n * spacing + 2 * rng.below(spacing / 20)))
}

fn short_progressions(edit rng: random.Rng) -> RepeatingSet {
  var all = repeating.empty()
  for at in 0..500 {
    (start, step) = (at * 100_000, 3 + rng.below(1000))
    all = all.union(progression(start, step, end: start + 20 * step))
  }

  all
}

fn try_pick(label: Str, set: RepeatingSet, positions: RepeatingSet, may_be_refused: Bool = false) {
  timer.check(label, () => {
    (is_pick(set.picked(0, positions), set, positions, last)) catch TooLarge(_) { may_be_refused }
  })
}
