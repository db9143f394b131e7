// The cost of dense patterns and the cost of many ends have to add up, and not multiply. This tries
// each operation on patterns that are hard to tell apart, cut by more and more windows.

import repeating { RepeatingSet, between, congruent, cycle, progression }
import ./timing { Timer }

const period = 99_998

// Each call takes a second at most. One that walked a period for each window would take far longer.
const timer = Timer { too_slow: 10s }

fn main() {
  for doublings in [10, 16] {
    try_near_copies([1, 5, 3 * period], doublings)
    try_bursts(doublings)
  }

  // Each of these windows has to be compared edge by edge, which is slow, so there are fewer.
  try_near_copies([period / 3, period, period + period / 2], 9)
  try_drifting_windows()
}

fn try_near_copies(widths: [Int], doublings: Int) {
  dense = congruent(0, 2).difference(congruent(0, period))
  added = dense.union(congruent(period - 3, period))
  near_copies = [
    ("a member added", added),
    ("a member moved", added.difference(congruent(period - 6, period))),
    ("a short period", congruent(0, 2)),
  ]

  for (change, near_copy) in near_copies {
    for width in widths {
      label = "{change}, with {1 << doublings} windows of {width}"
      try_operations(label, dense, near_copy, windows(period + 1, width, 2 * width, doublings))
    }
  }
}

// The two sets are equal, but one is every other burst of a pattern whose runs come in bursts.
fn try_bursts(doublings: Int) {
  evens = congruent(0, 2)
  for width in [1000, 200_000] {
    for spacing in [2 * width, 1_000_000, 1_000_000_000_000] {
      label = "{1 << doublings} bursts of {width} in every {spacing}"
      kept = windows(0, width, 2 * spacing, doublings)
      bursts = evens.intersection(cycle(0, width, spacing), spacing).intersection(kept, spacing)
      plain = evens.intersection(kept)
      for (a, b) in [(bursts, plain), (plain, bursts)] {
        are_right = timer.time("==: {label}", () => a == b)
          and timer.time("is_subset_of: {label}", () => a.is_subset_of(b))
          and timer.time("difference: {label}", () => a.difference(b).is_empty())
        if not are_right { panic("wrong answer") }
      }
    }
  }
}

// Here the cuts are in the result, which lists the windows that meet a burst. The periods share no
// factor, so each member of one pattern meets each member of the other just once in the range.
fn try_drifting_windows() {
  (limit, width) = (1_000_000_000, 10_000)
  for teeth in [cycle(0, 1, 2), cycle(0, 3, 4), cycle(0, 2, 50)] {
    for drift in [1, 2 * width - 1, 10 * width + 1] {
      for copies in [1, 3] {
        var blocks = repeating.empty(), drifting = repeating.empty()
        for at in 1..=copies {
          blocks = blocks.union(cycle(at * 1_234_567, width, limit), limit)
          drifting = drifting.union(cycle(at * 7_654_321, at * width, limit - drift), limit)
        }

        last = limit * (limit - drift)
        bursts = blocks.intersection(teeth, limit)
        bounded = drifting.intersection(between(1, last), limit)
        label =
          "{copies.with_noun("window", "windows")} drifting by {drift} across bursts of {teeth}"
        both = timer.time(label, () => bursts.intersection(bounded, limit))
        if both.count(1, last) != bursts.count(1, limit) * drifting.count(1, limit - drift) {
          panic("wrong answer")
        }
      }
    }
  }
}

// There are 2^doublings of them, and `spacing` is from the start of one to the start of the next.
fn windows(start: Int, width: Int, spacing: Int, doublings: Int) -> RepeatingSet {
  var all = between(start, start + width - 1)
  for doubling in 0..doublings { all = all.union(all.shifted(spacing << doubling)) }
  all
}

// The first pattern gives way to the second at 1, and comes back in each window.
fn try_operations(label: Str, first: RepeatingSet, second: RepeatingSet, windows: RepeatingSet) {
  changed = first.intersection(progression(0, -1)).union(second.intersection(progression(1, 1)))
  inside = timer.time("intersection: {label}", () => first.intersection(windows))
  outside = timer.time("difference: {label}", () => changed.difference(windows))
  mixed = timer.time("union: {label}", () => inside.union(outside))
  rebuilt = timer.time(
    "rebuilding: {label}",
    () => changed.union(inside).difference(windows.difference(first)),
  )

  are_right = timer.time("==: {label}", () => mixed == rebuilt)
    and timer.time("is_subset_of: {label}", () => inside.is_subset_of(mixed))
    and timer.time("is_disjoint_from: {label}", () => inside.is_disjoint_from(outside))
  if not are_right { panic("wrong answer") }
}
