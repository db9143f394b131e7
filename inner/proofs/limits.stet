// Definitions and lemmas for the proof that a result's period is within the limit.

part of repeating

// Whether the two periods have a common multiple that's within the limit.
spec fn are_within(below: Period, above: Period, limit: Int) -> Bool {
  opaque

  any distance in 1..=limit { is_common_multiple(distance, below, above) }
}

// Whether the set's period is within the limit.
spec fn Layout.keeps_to(self, limit: Int) -> Bool {
  lcm(@below().period, @above().period) <= limit
    and are_within(@below().period, @above().period, limit)
}

spec fn is_common_multiple(n: Int, a: Period, b: Period) -> Bool { n % a == 0 and n % b == 0 }

proof fn common_multiple_is_within(below: Period, above: Period, period: Int, limit: Int) {
  require 1 <= period <= limit, is_common_multiple(period, below, above)
  claim are_within(below, above, limit)
}

proof fn ends_keep_to_limit(set: RepeatingSet, limit: Int) {
  about set.repeats_within(limit)
  claim if set.layout.keeps_to(limit) { set.repeats_within(limit) }

  prove every distance in 1..=limit {
    if distance % set.layout.below().period == 0 and distance % set.layout.above().period == 0 {
      set.has_period(distance)
    }
  } by {
    ends_decide_periods(set, distance)
  }
}
