// The cost of dense patterns and the cost of many ends have to add up, and not multiply. This tries
// each operation on patterns that are hard to tell apart, cut by more and more windows.

import repeating { RepeatingSet, between, congruent, progression }

const period = 99_998

// Each call takes well under a second. One that walked a period for each window would take minutes.
const too_slow = 10s

fn timed<T, E>(label: Str, work: fn() -> T fails E) -> T fails E {
  started = Clock.monotonic()
  answer = work()
  elapsed = Clock.monotonic() - started
  Console.print("{label}: {elapsed}")
  if elapsed > too_slow { panic("too slow") }
  answer
}

fn main() {
  dense = congruent(0, 2).difference(congruent(0, period))
  added = dense.union(congruent(period - 3, period))
  near_copies = [
    ("a member added", added),
    ("a member moved", added.difference(congruent(period - 6, period))),
    ("a short period", congruent(0, 2)),
  ]

  for (change, near_copy) in near_copies {
    for width in [1, 5, 3 * period] {
      for doublings in [10, 16] {
        label = "{change}, with {1 << doublings} windows of {width}"
        try_operations(label, dense, near_copy, windows(period + 1, width, doublings))
      }
    }
  }
}

// There are 2^doublings of them, with gaps that are as wide as they are.
fn windows(start: Int, width: Int, doublings: Int) -> RepeatingSet {
  var all = between(start, start + width - 1)
  for doubling in 0..doublings { all = all.union(all.shifted((2 * width) << doubling)) }
  all
}

// The first pattern gives way to the second at 1, and comes back in each window.
fn try_operations(label: Str, first: RepeatingSet, second: RepeatingSet, windows: RepeatingSet) {
  changed = first.intersection(progression(0, -1)).union(second.intersection(progression(1, 1)))
  inside = timed("intersection: {label}", () => first.intersection(windows))
  outside = timed("difference: {label}", () => changed.difference(windows))
  mixed = timed("union: {label}", () => inside.union(outside))
  rebuilt =
    timed("rebuilding: {label}", () => changed.union(inside).difference(windows.difference(first)))

  are_right = timed("==: {label}", () => mixed == rebuilt)
    and timed("is_subset_of: {label}", () => inside.is_subset_of(mixed))
    and timed("is_disjoint_from: {label}", () => inside.is_disjoint_from(outside))
  if not are_right { panic("wrong answer") }
}
