// Definitions and lemmas for the argument at the top of overlap.stet, that an overlap knows whether
// the intersection is empty, and knows its shortest period.

part of overlap

// A common divisor of two periods, with the multiples of them that add up to it.
spec data Gcd { value: Int, left: Int, right: Int }

spec fn Gcd.swapped(self) -> Gcd { Gcd { value: @value, left: @right, right: @left } }

spec fn Gcd.is_of(self, left: Pattern, right: Pattern) -> Bool {
  @value > 0
    and left.period % @value == 0
    and right.period % @value == 0
    and @left * left.period + @right * right.period == @value
}

// Whether some member has the same remainder as n.
spec fn has_remainder(pattern: Pattern, n: Int, divisor: Int) -> Bool {
  opaque

  divisor > 0 and any member: Integer {
    pattern.holds(member.value) and (member.value - n) % divisor == 0
  }
}

spec fn are_shared_remainders(shared: Pattern, left: Pattern, right: Pattern, gcd: Gcd) -> Bool {
  gcd.is_of(left, right) and gcd.value % shared.period == 0 and every n: Integer {
    shared.holds(n.value)
      == (has_remainder(left, n.value, gcd.value) and has_remainder(right, n.value, gcd.value))
  }
}

spec fn changes_only_at(sampled: Pattern, samples: Pattern, n: Int) -> Bool {
  samples.holds(n) or sampled.holds(n) == sampled.holds(n - 1)
}

spec fn is_sampled_at(sampled: Pattern, pattern: Pattern, samples: Pattern) -> Bool {
  (not samples.is_empty() or sampled == samples)
    and (every n: Integer {
      if samples.holds(n.value) { sampled.holds(n.value) == pattern.holds(n.value) }
    })
    and every n: Integer { changes_only_at(sampled, samples, n.value) }
}

proof fn member_has_remainder(pattern: Pattern, member: Int, n: Int, divisor: Int) {
  require divisor > 0
  claim if pattern.holds(member) and (member - n) % divisor == 0 {
    has_remainder(pattern, n, divisor)
  }
}

proof fn runs_have_remainders(pattern: Pattern, runs: [Span], n: Int, divisor: Int) {
  require divisor > 0, pattern.period % divisor == 0, every run in runs { pattern.fills(run) }
  require every m: Integer {
    if pattern.holds(m.value) {
      any run in runs { run.repeats_at(m.value, pattern.period) }
    }
  }

  claim (any run in runs { run.repeats_at(n, divisor) }) == has_remainder(pattern, n, divisor)

  prove every run in runs {
    if run.repeats_at(n, divisor) { has_remainder(pattern, n, divisor) }
  } by {
    member_has_remainder(pattern, run.place_of(n, divisor), n, divisor)
  }

  prove every member: Integer {
    every run in runs {
      if run.repeats_at(member.value, pattern.period) and (member.value - n) % divisor == 0 {
        run.repeats_at(n, divisor)
      }
    }
  } by {
    repeats_by_divisor(run, member.value, pattern.period, divisor)
    same_remainder(member.value - run.start, n - run.start, divisor)
  }
}

proof fn changes_at_samples(samples: Pattern, span: Span, n: Int, period: Int) {
  require period > 0,
    period % samples.period == 0,
    samples.holds(span.start),
    samples.holds(span.end)
  claim samples.holds(n) or span.repeats_at(n, period) == span.repeats_at(n - 1, period)

  repeats_itself(samples, n, span.place_of(n, period))
}

// The Chinese remainder theorem's number that's whole periods of `left` from a, and of the other
// pattern from b.
spec fn meeting_of(left: Pattern, gcd: Gcd, a: Int, b: Int) -> Int {
  opaque

  a + quotient(b - a, gcd.value) * gcd.left * left.period
}

proof fn meeting_is_twin(left: Pattern, right: Pattern, gcd: Gcd, a: Int, b: Int, distance: Int) {
  require gcd.is_of(left, right), (b - a) % gcd.value == 0

  spec meeting = meeting_of(left, gcd, a, b)

  claim left.holds(meeting + distance) == left.holds(a + distance)
  claim right.holds(meeting + distance) == right.holds(b + distance)

  gaps = quotient(b - a, gcd.value)
  prove b - a == gaps * gcd.value
  product_is_multiple(-gaps * gcd.right, right.period)
  repeats_itself(left, meeting + distance, a + distance)
}

proof fn shared_remainders_meet(shared: Pattern, left: Pattern, right: Pattern, gcd: Gcd) {
  require are_shared_remainders(shared, left, right, gcd)
  claim shared.is_empty() or any n: Integer { left.holds(n.value) and right.holds(n.value) }
  claim every n: Integer {
    if left.holds(n.value) and right.holds(n.value) { shared.holds(n.value) }
  } by {
    member_has_remainder(right, n.value, n.value, gcd.value)
  }

  has_a_member(shared)
  remainder = shared.some_member()
  prove every a: Integer {
    every b: Integer {
      if left.holds(a.value)
          and (a.value - remainder) % gcd.value == 0
          and right.holds(b.value)
          and (b.value - remainder) % gcd.value == 0 {
        any n: Integer { left.holds(n.value) and right.holds(n.value) }
      }
    }
  } by {
    meeting_is_twin(left, right, gcd, a.value, b.value, 0)
  }
}

// A member that has a shared remainder meets the other pattern some whole periods later. That
// meeting repeats with the intersection, and so the member does too.
proof fn member_moves(
  shared: Pattern,
  left: Pattern,
  right: Pattern,
  gcd: Gcd,
  distance: Int,
  n: Int,
) {
  require are_shared_remainders(shared, left, right, gcd), have_joint_period(left, right, distance)
  claim if shared.holds(n) and left.holds(n) {
    shared.holds(n + distance) and left.holds(n + distance)
  }

  prove every b: Integer {
    if left.holds(n) and right.holds(b.value) and (b.value - n) % gcd.value == 0 {
      left.holds(n + distance) and has_remainder(right, n + distance, gcd.value)
    }
  } by {
    meeting_is_twin(left, right, gcd, n, b.value, 0)
    meeting_is_twin(left, right, gcd, n, b.value, distance)
  }
}

proof fn shared_remainder_moves(
  shared: Pattern,
  left: Pattern,
  right: Pattern,
  gcd: Gcd,
  distance: Int,
  n: Int,
) {
  require are_shared_remainders(shared, left, right, gcd), have_joint_period(left, right, distance)
  claim if shared.holds(n) { shared.holds(n + distance) }

  prove every a: Integer {
    if shared.holds(n) and left.holds(a.value) and (a.value - n) % gcd.value == 0 {
      shared.holds(n + distance)
    }
  } by {
    repeats_itself(shared, a.value, n)
    member_moves(shared, left, right, gcd, distance, a.value)
  }
}

proof fn shared_remainders_repeat(
  shared: Pattern,
  left: Pattern,
  right: Pattern,
  gcd: Gcd,
  distance: Int,
) {
  require are_shared_remainders(shared, left, right, gcd), have_joint_period(left, right, distance)
  claim shared.has_period(distance) and have_joint_period(shared, left, distance)

  prove every n: Integer { shared.holds(n.value + distance) == shared.holds(n.value) } by {
    shared_remainder_moves(shared, left, right, gcd, distance, n.value)
    shared_remainder_moves(shared, left, right, gcd, -distance, n.value + distance)
  }

  prove every n: Integer {
    (shared.holds(n.value + distance) and left.holds(n.value + distance))
      == (shared.holds(n.value) and left.holds(n.value))
  } by {
    member_moves(shared, left, right, gcd, distance, n.value)
    member_moves(shared, left, right, gcd, -distance, n.value + distance)
  }
}

// A sampled pattern does at n what it did at the last sample, which is at most this far back.
proof fn sampled_moves(
  sampled: Pattern,
  pattern: Pattern,
  samples: Pattern,
  distance: Int,
  n: Int,
  back: Int,
) {
  require is_sampled_at(sampled, pattern, samples), back >= 0, samples.holds(n - back)
  require distance % samples.period == 0, have_joint_period(samples, pattern, distance)
  claim sampled.holds(n + distance) == sampled.holds(n)
  decreases back

  repeats_itself(samples, n + distance, n)
  if not samples.holds(n) {
    sampled_moves(sampled, pattern, samples, distance, n - 1, back - 1)
  }
}

proof fn sampled_repeats(
  sampled: Pattern,
  left: Pattern,
  right: Pattern,
  shared: Pattern,
  gcd: Gcd,
  distance: Int,
) {
  require are_shared_remainders(shared, left, right, gcd), is_sampled_at(sampled, left, shared)
  require have_joint_period(left, right, distance)
  claim distance % shared.period == 0 and distance % sampled.period == 0

  shared_remainders_repeat(shared, left, right, gcd, distance)
  periods_are_multiples(shared, distance)
  if not shared.is_empty() {
    has_a_member(shared)
    prove every n: Integer { sampled.holds(n.value + distance) == sampled.holds(n.value) } by {
      back = modulo(n.value - shared.some_member(), shared.period)
      repeats_itself(shared, n.value - back, shared.some_member())
      sampled_moves(sampled, left, shared, distance, n.value, back)
    }

    periods_are_multiples(sampled, distance)
  }
}

proof fn periods_are_joint(
  overlap: Overlap,
  left: Pattern,
  right: Pattern,
  gcd: Gcd,
  distance: Int,
) {
  require are_shared_remainders(overlap.shared_remainders, left, right, gcd)
  require is_sampled_at(overlap.left, left, overlap.shared_remainders)
  require is_sampled_at(overlap.right, right, overlap.shared_remainders)
  claim overlap.fits(distance) == have_joint_period(left, right, distance)

  shared = overlap.shared_remainders
  if have_joint_period(left, right, distance) {
    sampled_repeats(overlap.left, left, right, shared, gcd, distance)
    sampled_repeats(overlap.right, right, left, shared, gcd.swapped(), distance)
  } else if overlap.fits(distance) {
    shared_remainders_meet(shared, left, right, gcd)
    prove every n: Integer {
      (left.holds(n.value + distance) and right.holds(n.value + distance))
        == (left.holds(n.value) and right.holds(n.value))
    } by {
      repeats_itself(shared, n.value + distance, n.value)
      repeats_itself(overlap.left, n.value + distance, n.value)
      repeats_itself(overlap.right, n.value + distance, n.value)
    }
  }
}
