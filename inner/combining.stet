// Intersects two sets. Unions and differences are made from this and complements.

part of repeating

// A stretch whose period is over the limit would be refused, but for being short enough to list.
// This keeps a generous limit from filling memory with a list that should have been a refusal.
const most_listed_runs = 1_000_000

// A listed run is larger than a run in a pattern, and slows counts down, so it's weighed as
// several.
const cost_of_listed_run = 16

// What to do in the stretches where one pair of patterns meets.
type Plan = follow(Size) | list(Listing)

// Lists the runs of one pattern. Each is filled with the other pattern, if that's within the limit
// and so has an index in the draft, and otherwise with a list of the other's runs.
data Listing { period: i128, lists_left: Bool, filling: Size? }

fn intersect(left: RepeatingSet, right: RepeatingSet, limit: Period) -> RepeatingSet
    fails PeriodTooLong {
  below = Overlap.of(left.below(), right.below())
  above = Overlap.of(left.above(), right.above())
  check_period(below.period(), above.period(), limit)

  // The endless parts' patterns are built in any case, so the stretches between may use them too.
  var draft = Draft.new(below.pattern()), plans = Map<Pair, Plan>()
  lowest = (left.lowest, right.lowest)
  highest = (left.index_after(left.pieces.size), right.index_after(right.pieces.size))
  highest_pattern = if highest == lowest {
    draft.set.lowest
  } else {
    draft.index_of(above.pattern())
  }

  plans[lowest] = :follow(draft.set.lowest)
  plans[highest] = :follow(highest_pattern)

  between_cuts = stretches(left, right)
  lengths = total_lengths(between_cuts)
  var spare_runs = min(limit, most_listed_runs)
  for stretch in between_cuts {
    pair = stretch.pair
    a = left.patterns[pair.0]
    b = right.patterns[pair.1]
    if not plans.has(pair) { plans[pair] = draft.plan(a, b, lengths[pair], limit) }

    match plans[pair] {
      :follow(pattern) => draft.switch_at(stretch.span.start, pattern)
      :list(listing) => {
        // Within the limit, a list is only chosen where it's smaller than the pattern would be.
        is_over_limit = listing.period > limit
        most = if is_over_limit { spare_runs + 1 } else { Int.max_value() }
        runs = listing.runs(a, b, stretch.span, most)
          else fail PeriodTooLong { period: listing.period, limit }
        if is_over_limit and runs.size > 1 { spare_runs -= runs.size - 1 }
        draft.add_runs(runs, listing.filling else all_members, stretch.span)
      }
    }
  }

  if last_cut(left, right) is some(cut) { draft.switch_at(cut, highest_pattern) }
  draft.finish()
}

// A set's period is the least that suits both of its endless parts.
fn check_period(below: i128, above: i128, limit: Period) fails PeriodTooLong {
  longer = max(below, above)
  period = if longer > limit { longer } else { lcm(Int(below), Int(above)) }
  if period > limit { fail PeriodTooLong { period, limit } }
}

fn total_lengths(between_cuts: [Stretch]) -> Map<Pair, i128> {
  var lengths = Map<Pair, i128>()
  for stretch in between_cuts {
    lengths.get_or_insert(stretch.pair, 0) += stretch.span.length()
  }

  lengths
}

fn last_cut(left: RepeatingSet, right: RepeatingSet) -> i128? {
  a = left.pieces.last()?.start
  b = right.pieces.last()?.start
  if a is some(one) and b is some(other) { max(one, other) } else { a else b }
}

// Two patterns' intersection is built if it's within the limit, and if the stretches where they
// meet, whose total length is given, repeat it often enough for that to be smaller than a list.
fn Draft.plan(edit self, left: Pattern, right: Pattern, length: i128, limit: Period) -> Plan {
  // A list would be of a pattern that's too long to keep, or else of the one with fewer runs.
  lists_left = if (left.period > limit) != (right.period > limit) {
    left.period > limit
  } else {
    i128(left.run_count()) * right.period <= i128(right.run_count()) * left.period
  }

  listed = if lists_left { left } else { right }
  other = if lists_left { right } else { left }
  can_fill = other.period <= limit
  repeats_to_pay = if can_fill {
    max(runs_per_run(listed, other) / cost_of_listed_run, 1)
  } else {
    1
  }

  overlap = Overlap.of(left, right)
  period = overlap.period()
  if overlap.is_empty() { return :follow(no_members) }
  if period <= limit and length / period >= repeats_to_pay {
    return :follow(@index_of(overlap.pattern()))
  }

  :list(Listing { period, lists_left, filling: if can_fill { @index_of(other) } else { none } })
}

// About how many of the inner pattern's runs fit in one of the outer's.
fn runs_per_run(outer: Pattern, inner: Pattern) -> i128 {
  if outer.is_constant() { return 0 }

  mean_length = outer.members_per_period() / outer.run_count()
  mean_length * inner.run_count() / inner.period
}

// The runs to fill in the span, or none if there are more than `most`.
fn Listing.runs(self, left: Pattern, right: Pattern, span: Span, most: Int) -> List<Span>? {
  listed = if @lists_left { left } else { right }
  other = if @lists_left { right } else { left }
  outer_runs = try runs_meeting(listed, other, span, most)
  if @filling is not none { return outer_runs }

  var runs = List<Span>()
  for outer in outer_runs {
    runs.append(try runs_meeting(other, Pattern.constant(true), outer, most - runs.size))
  }

  runs
}

// Has the span follow the pattern in these runs, and be empty between them.
fn Draft.add_runs(edit self, runs: [Span], pattern: Size, span: Span) {
  @switch_at(span.start, no_members)
  for run in runs {
    @switch_at(run.start, pattern)
    @switch_at(run.end, no_members)
  }
}
