// The rules for a caller's `limit`, which intersections, picks and subdivisions all build by.
//
// Each starts a draft from the result's two endless sides, adds the stretches between them from low
// to high, and closes it with `finish_at`. A stretch either follows a pattern that's within the
// limit, or is listed run by run. If its period is over the limit, the list needs an `Allowance`.

part of repeating

// A listed run is larger than a run in a pattern, and slows later operations down, so it's weighed
// as several wherever either would do.
const cost_of_listed_run = 16

fn check_period(period: i128, limit: Period) fails PeriodTooLong {
  claim fails == (period > limit)
  claim if fails PeriodTooLong(refusal) { refusal.period == period and refusal.limit == limit }

  if period > limit { fail PeriodTooLong { period, limit } }
}

// Starts a result that follows these patterns below and above all its cuts. Its period has to suit
// them both.
fn Draft.between(below: Pattern, above: Pattern, limit: Period) -> Draft fails PeriodTooLong {
  claim if succeeds {
    result.set.pieces.is_empty()
      and result.set.below() == below
      and result.set.patterns[result.highest] == above
      and lcm(below.period, above.period) <= limit
      and are_within(below.period, above.period, limit)
  }

  claim if fails PeriodTooLong(refusal) {
    refusal.limit == limit
      and refusal.period > limit
      and refusal.period == lcm(below.period, above.period)
  }

  period = lcm(below.period, above.period)
  check_period(period, limit)
  proof common_multiple_is_within(below.period, above.period, period, limit)

  var draft = Draft.new(below)
  draft.highest = draft.index_of(above)
  draft
}
