// Intersects patterns that have both wide and narrow runs, between two ends. The time has to go by
// the meetings that are listed, and not by the narrow runs between them.

import repeating { congruent, cycle, progression }

const far = 1_000_000_000_000_000_000

// Each part takes a second or so. One that passed every narrow run would take minutes.
const too_slow = 10s

fn timed<E>(label: Str, work: fn() -> Bool fails E) fails E {
  started = Clock.monotonic()
  if not work() { panic("wrong answer: {label}") }
  elapsed = Clock.monotonic() - started
  Console.print("{label}: {elapsed}")
  if elapsed > too_slow { panic("too slow: {label}") }
}

fn main() { try_busy_line() }

fn try_busy_line() {
  busy = congruent(1, 2).union(cycle(32_400, 28_800, 86_400))
  for (end, count) in [(315_360_000, 48_516_923), (10_000_000_000, 1_538_464_986)] {
    polls = progression(0, 2, end).difference(congruent(0, 13))
    timed("polls up to {end}", () => {
      polls.intersection(busy).count(-far, far) == count
        and busy.intersection(polls).count(-far, far) == count
    })
  }

  polls = progression(0, 2, end: far).difference(congruent(0, 13))
  timed("refuse polls up to 10^18", () => {
    _ = polls.intersection(busy) catch refusal { return refusal.period == 1_123_200 }
    false
  })

  timed("the same, with that period as the limit", () => {
    polls.intersection(busy, limit: 1_123_200).count(-far, far) == 153_846_153_846_152_863
  })
}
