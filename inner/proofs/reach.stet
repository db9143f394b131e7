// Definitions and lemmas about sets that simply repeat from some number outward. The proofs about
// `TooFar` use them, for both picks and subdivisions.

part of repeating

spec fn is_outward(n: Int, start: Int, is_above: Bool) -> Bool { (n >= start) == is_above }

spec fn outward(distance: Int, is_above: Bool) -> Int {
  if is_above { distance } else { -distance }
}

spec fn reach_of(is_above: Bool) -> Int {
  if is_above { furthest_end + 1 } else { -furthest_end }
}

spec fn Layout.follows_outward(self, start: Int, is_above: Bool) -> Bool {
  every n: Integer {
    if is_outward(n.value, start, is_above) { @holds(n.value) == @side(is_above).holds(n.value) }
  }
}

spec fn Layout.repeats_outward(self, start: Int, distance: Int, is_above: Bool) -> Bool {
  opaque

  every n: Integer {
    if is_outward(n.value, start, is_above) {
      @holds(n.value + outward(distance, is_above)) == @holds(n.value)
    }
  }
}

proof fn set_repeats_often(
  set: Layout,
  start: Int,
  distance: Int,
  is_above: Bool,
  n: Int,
  times: Int,
) {
  require distance > 0,
    times >= 0,
    set.repeats_outward(start, distance, is_above),
    is_outward(n, start, is_above)
  claim set.holds(n + outward(times * distance, is_above)) == set.holds(n)
  decreases times

  if times > 0 {
    set_repeats_often(set, start, distance, is_above, n, times - 1)
  }
}

// A set that repeats from some number outward has been following its outermost pattern all along.
proof fn repeating_follows_side(set: Layout, start: Int, distance: Int, is_above: Bool) {
  require distance > 0, set.repeats_outward(start, distance, is_above)
  claim set.follows_outward(start, is_above)

  side = set.side(is_above)
  prove every n: Integer {
    if is_outward(n.value, start, is_above) { set.holds(n.value) == side.holds(n.value) }
  } by {
    laps = max(n.value, -n.value) + set.reach() + 1
    set_repeats_often(set, start, distance, is_above, n.value, laps * side.period)
    repeats_itself(side, n.value + outward(laps * side.period * distance, is_above), n.value)
    follows_side(set, n.value + outward(laps * side.period * distance, is_above))
  }
}
