// Definitions and lemmas about what sets do beyond all their ends and exceptions.

part of repeating

// No piece starts further from 0 than this.
spec fn Layout.reach(self) -> Int {
  if @pieces.is_empty() {
    0
  } else {
    max(0, max(-@pieces[0].start, @pieces[@pieces.size - 1].start))
  }
}

spec fn Layout.side(self, is_above: Bool) -> Pattern {
  if is_above { @above() } else { @below() }
}

proof fn follows_side(set: Layout, n: Int) {
  require is_beyond(n, set.reach())
  claim set.holds(n) == set.side(n > 0).holds(n)

  follows_piece(set, if n > 0 { set.pieces.size } else { 0 }, n)
}

// A number beyond the bound that's whole periods of both patterns from n.
spec fn far_twin(n: Int, a: Pattern, b: Pattern, bound: Int, is_above: Bool) -> Int {
  opaque

  laps = max(n, -n) + max(bound, 0) + 1
  n + (if is_above { laps } else { -laps }) * a.period * b.period
}

proof fn twin_is_far(n: Int, a: Pattern, b: Pattern, bound: Int, is_above: Bool, distance: Int) {
  spec twin = far_twin(n, a, b, bound, is_above)

  claim if is_above { twin > max(bound, 0) } else { twin < -max(bound, 0) }
  claim a.holds(twin + distance) == a.holds(n + distance)
    and b.holds(twin + distance) == b.holds(n + distance)

  laps = (max(n, -n) + max(bound, 0) + 1) * if is_above { 1 } else { -1 }
  product_is_multiple(laps * a.period, b.period)
  repeats_itself(a, twin + distance, n + distance)
}

// What two sets' outermost patterns do at n, the sets themselves do beyond any bound.
spec fn far_copy(left: Layout, right: Layout, n: Int, bound: Int, is_above: Bool) -> Int {
  far_twin(
    n,
    left.side(is_above),
    right.side(is_above),
    max(bound, 0) + left.reach() + right.reach(),
    is_above,
  )
}

proof fn copy_is_far(
  left: Layout,
  right: Layout,
  n: Int,
  bound: Int,
  is_above: Bool,
  distance: Int,
) {
  require -bound <= distance <= bound

  spec far = far_copy(left, right, n, bound, is_above)

  claim is_beyond(far, bound)
  claim left.holds(far + distance) == left.side(is_above).holds(n + distance)
  claim right.holds(far + distance) == right.side(is_above).holds(n + distance)

  twin_is_far(
    n,
    left.side(is_above),
    right.side(is_above),
    bound + left.reach() + right.reach(),
    is_above,
    distance,
  )
  follows_side(left, far + distance)
  follows_side(right, far + distance)
}

proof fn sides_meet_in_sets(left: Layout, right: Layout, is_above: Bool) {
  claim every n: Integer {
    if left.side(is_above).holds(n.value) and right.side(is_above).holds(n.value) {
      any far: Integer { left.holds(far.value) and right.holds(far.value) }
    }
  } by {
    copy_is_far(left, right, n.value, 0, is_above, 0)
  }
}

proof fn same_sets_have_same_side(left: Layout, right: Layout, is_above: Bool) {
  spec are_same = every n: Integer { left.holds(n.value) == right.holds(n.value) }

  claim if are_same { left.side(is_above) == right.side(is_above) }

  if are_same {
    prove every n: Integer {
      left.side(is_above).holds(n.value) == right.side(is_above).holds(n.value)
    } by {
      copy_is_far(left, right, n.value, 0, is_above, 0)
    }

    same_members_are_equal(left.side(is_above), right.side(is_above))
  }
}

proof fn side_is_endless(set: Layout, is_above: Bool) {
  claim set.side(is_above).is_empty() or every bound: Integer {
    any n: Integer { is_beyond(n.value, bound.value) and set.holds(n.value) }
  }

  if not set.side(is_above).is_empty() {
    prove every bound: Integer {
      any n: Integer { is_beyond(n.value, bound.value) and set.holds(n.value) }
    } by {
      copy_is_far(set, set, set.side(is_above).some_member(), max(bound.value, 0), is_above, 0)
    }
  }
}

proof fn ends_decide_finiteness(set: Layout) {
  claim (set.below().is_empty() and set.above().is_empty()) == any bound: Integer {
    every n: Integer { not (is_beyond(n.value, bound.value) and set.holds(n.value)) }
  }

  if set.below().is_empty() and set.above().is_empty() {
    reach = Integer { value: set.reach() }
    prove every n: Integer { not (is_beyond(n.value, reach.value) and set.holds(n.value)) }
  } else {
    side_is_endless(set, false)
    side_is_endless(set, true)
  }
}

// Whether moving by this distance keeps membership of both sets at once, beyond the bound.
spec fn repeat_beyond(left: Layout, right: Layout, distance: Int, bound: Int) -> Bool {
  opaque

  every n: Integer {
    if is_beyond(n.value, bound) {
      (left.holds(n.value + distance) and right.holds(n.value + distance))
        == (left.holds(n.value) and right.holds(n.value))
    }
  }
}

// Whether the distance is a period of the two sets' intersection, in the sense of `has_period`.
spec fn repeat_together(left: Layout, right: Layout, distance: Int) -> Bool {
  any bound: Integer { repeat_beyond(left, right, distance, bound.value) }
}

proof fn side_has_period(left: Layout, right: Layout, distance: Int, bound: Int, is_above: Bool) {
  require distance > 0, repeat_beyond(left, right, distance, bound)
  claim have_joint_period(left.side(is_above), right.side(is_above), distance)

  (a, b) = (left.side(is_above), right.side(is_above))
  prove every n: Integer {
    (a.holds(n.value + distance) and b.holds(n.value + distance))
      == (a.holds(n.value) and b.holds(n.value))
  } by {
    copy_is_far(left, right, n.value, max(bound, distance), is_above, 0)
    copy_is_far(left, right, n.value, max(bound, distance), is_above, distance)
  }
}

proof fn ends_decide_joint_periods(left: Layout, right: Layout, distance: Int) {
  require distance > 0

  spec sides_repeat = have_joint_period(left.below(), right.below(), distance)
    and have_joint_period(left.above(), right.above(), distance)

  claim repeat_together(left, right, distance) == sides_repeat

  if sides_repeat {
    reach = Integer { value: left.reach() + right.reach() + distance }
    prove every n: Integer {
      if is_beyond(n.value, reach.value) {
        (left.holds(n.value + distance) and right.holds(n.value + distance))
          == (left.holds(n.value) and right.holds(n.value))
      }
    } by {
      follows_side(left, n.value)
      follows_side(right, n.value)
    }
  } else {
    prove every bound: Integer { not repeat_beyond(left, right, distance, bound.value) } by {
      if repeat_beyond(left, right, distance, bound.value) {
        side_has_period(left, right, distance, bound.value, false)
        side_has_period(left, right, distance, bound.value, true)
      }
    }
  }
}

proof fn ends_decide_periods(set: RepeatingSet, distance: Int) {
  require distance > 0
  claim set.has_period(distance)
    == (distance % set.layout.below().period == 0 and distance % set.layout.above().period == 0)

  ends_decide_joint_periods(set.layout, set.layout, distance)
  periods_are_multiples(set.layout.below(), distance)
  periods_are_multiples(set.layout.above(), distance)
}
