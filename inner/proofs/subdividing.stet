// Definitions and lemmas for the proof that a subdivided set has the right members and period.

part of repeating

// Whether n is in the block of a member.
spec fn Layout.has_block(self, factor: Int, n: Int) -> Bool { @holds(quotient(n, factor)) }

spec fn is_subdivision_before(set: Layout, source: Layout, factor: Int, end: Int) -> Bool {
  every n: Integer {
    if quotient(n.value, factor) < end { set.holds(n.value) == source.has_block(factor, n.value) }
  }
}

spec fn is_subdivided(fine: Pattern, pattern: Pattern, factor: Int) -> Bool {
  every n: Integer {
    fine.holds(n.value) == pattern.holds(quotient(n.value, factor))
  }
}

spec fn are_subdivided(
  built: Map<Size, Size>,
  sources: [Pattern],
  patterns: [Pattern],
  factor: Int,
) -> Bool {
  every source, index in built {
    source < sources.size
      and index < patterns.size
      and is_subdivided(patterns[index], sources[source], factor)
  }
}

// The two sides' periods have the same common multiples as before, but counted in blocks.
proof fn sides_are_subdivided(set: Layout, factor: Factor, below: Period, above: Period) {
  require below == set.below().subdivided_period(factor)
  require above == set.above().subdivided_period(factor)
  claim lcm(below, above) == set.subdivided_period(factor)

  (a, b) = (set.below().period, set.above().period)
  constant_has_period_one(set.below())
  constant_has_period_one(set.above())
  (coarse, fine) = (Integer { value: lcm(a, b) }, Integer { value: lcm(below, above) })
  prove is_common_multiple(coarse.value, a, b) and is_common_multiple(fine.value, below, above)
  if a > 1 or b > 1 {
    blocks = Integer { value: fine.value / factor }
    whole = Integer { value: coarse.value * factor }
    prove fine.value == blocks.value * factor
    multiple_in_blocks(blocks.value, a, factor)
    multiple_in_blocks(blocks.value, b, factor)
    multiple_in_blocks(coarse.value, a, factor)
    multiple_in_blocks(coarse.value, b, factor)
    prove blocks.value % coarse.value == 0 and whole.value % fine.value == 0
    prove blocks.value >= coarse.value and whole.value >= fine.value
  }
}

proof fn multiple_in_blocks(n: Int, divisor: Int, factor: Int) {
  require divisor > 0, factor > 0
  claim ((n * factor) % (divisor * factor) == 0) == (n % divisor == 0)
}
