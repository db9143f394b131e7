// Intersects patterns that have both wide and narrow runs, between two ends. The time has to go by
// the meetings that are listed, and not by the narrow runs between them.

import random
import repeating { congruent, cycle, progression }
import ./fixtures { far }
import ./timing { Timer }

// Each part takes a second or so. One that passed every narrow run would take minutes.
const timer = Timer { too_slow: 10s }

fn main() {
  for seed in 0..16 { try_drawn_line(u64(seed)) }
  try_busy_line()
}

// The narrow runs fall between the polls, apart from any stray ones. The wide runs have several
// widths, and taking each by itself says what's right.
fn try_drawn_line(seed: u64) {
  var rng = random.new(seed)
  width = [1, 1, 2, 10][rng.below(4)]
  step = width * (2 + rng.below(2))
  day = step * (80_000 / step + rng.below(1000))
  skipped = step * [13, 17, 19, 23][rng.below(4)]

  var parts = [cycle(width, width, step)] + List.filled_by(1 + rng.below(3), at => {
    cycle(rng.below(day), (20_000 + rng.below(10_000)) >> (3 * at), day)
  })

  var polls = cycle(0, width, step).difference(cycle(0, width, skipped))
  if rng.below(2) == 0 { polls = polls.union(congruent(width, skipped * 1009)) }
  polls = polls.intersection(progression(0, 1, end: 50_000 * day))

  var busy = repeating.empty(), expected = repeating.empty()
  for part in parts {
    busy = busy.union(part)
    expected = expected.union(polls.intersection(part))
  }

  timer.check("drawn line {seed}", () => {
    expected == match seed % 3 {
      0 => polls.intersection(busy)
      1 => busy.difference(polls.complement())
      else => polls.complement().union(busy.complement()).complement()
    }
  })
}

fn try_busy_line() {
  busy = congruent(1, 2).union(cycle(32_400, 28_800, 86_400))
  for (end, count) in [(315_360_000, 48_516_923), (10_000_000_000, 1_538_464_986)] {
    polls = progression(0, 2, end).difference(congruent(0, 13))
    timer.check("polls up to {end}", () => {
      polls.intersection(busy).count(-far, far) == count
        and busy.intersection(polls).count(-far, far) == count
    })
  }

  polls = progression(0, 2, end: far).difference(congruent(0, 13))
  timer.check("refuse polls up to 10^18", () => {
    _ = polls.intersection(busy) catch refusal { return refusal.period == 1_123_200 }
    false
  })

  timer.check("the same, with that period as the limit", () => {
    polls.intersection(busy, limit: 1_123_200).count(-far, far) == 153_846_153_846_152_863
  })
}
