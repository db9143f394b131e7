// The rules for a caller's `limit`, which intersections, picks and subdivisions all build by.
//
// Each starts a draft from the result's two endless sides, adds the stretches between them from low
// to high, and closes it with `finish_at`. A stretch either follows a pattern that's within the
// limit, or is listed run by run. If its period is over the limit, the list needs an `Allowance`.

part of repeating

// A stretch whose period is over the limit would be refused, but for being short enough to list.
// This keeps a generous limit from filling memory with a list that should have been a refusal.
const most_listed_runs = 1_000_000

// A listed run is larger than a run in a pattern, and slows later operations down, so it's weighed
// as several wherever either would do.
const cost_of_listed_run = 16

fn check_period(period: i128, limit: Period) fails PeriodTooLong {
  claim fails == (period > limit)
  claim if fails PeriodTooLong(refusal) { refusal.period == period and refusal.limit == limit }

  if period > limit { fail PeriodTooLong { period, limit } }
}

// Starts a result that follows these patterns below and above all its cuts. Its period has to suit
// them both.
fn Draft.between(below: Pattern, above: Pattern, limit: Period) -> Draft fails PeriodTooLong {
  claim if succeeds {
    result.set.pieces.is_empty()
      and result.set.below() == below
      and result.set.patterns[result.highest] == above
      and lcm(below.period, above.period) <= limit
      and are_within(below.period, above.period, limit)
  }

  claim if fails PeriodTooLong(refusal) {
    refusal.limit == limit
      and refusal.period > limit
      and refusal.period == lcm(below.period, above.period)
  }

  period = lcm(below.period, above.period)
  check_period(period, limit)
  proof common_multiple_is_within(below.period, above.period, period, limit)

  var draft = Draft.new(below)
  draft.highest = draft.index_of(above)
  draft
}

// The runs that a result may list, in all its stretches whose periods are over the limit.
//
// Each stretch's first run is free. It takes about as much room as the end or the exception that
// began the stretch, so a set isn't refused just for having many of those.
type Allowance { limit: Period, spare_runs: Int }
  claim 0 <= @spare_runs <= min(@limit, most_listed_runs)

spec fn Allowance.spent(self) -> Int { min(@limit, most_listed_runs) - @spare_runs }

fn Allowance.new(limit: Period) -> Allowance {
  claim result.limit == limit and result.spent() == 0

  Allowance { limit, spare_runs: min(limit, most_listed_runs) }
}

// How many runs the next stretch may have, with its free one. Listing can stop once it has more.
fn Allowance.most_runs(self) -> Int { @spare_runs + 1 }

// Pays for a stretch's runs, or refuses the result for that stretch's period.
fn Allowance.spend(edit self, runs: i128, period: i128) fails PeriodTooLong {
  claim fails == (runs > (old self).most_runs()) and @limit == old @limit
  claim if succeeds { @spent() == (old self).spent() + max(runs - 1, 0) }
  claim if fails PeriodTooLong(refusal) { refusal.period == period and refusal.limit == @limit }

  if runs > @most_runs() { fail PeriodTooLong { period, limit: @limit } }
  if runs > 1 { @spare_runs -= Int(runs) - 1 }
}
