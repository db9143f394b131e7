// Decides whether a pick builds the pattern for a stretch's course, or lists the stretch's picks.
// The period that this goes by comes from selection_period.stet.

part of repeating

type PickPlan = follow(Size) | list(List<Patch>)

// What a pick remembers from one stretch to the next.
type PickPlanner {
  periods: PickedPeriods,
  // The draft's index for each course whose pattern has been built.
  built: Map<Course, Size>,
  // What has been listed so far, for each course that's within the limit.
  listed: Map<Course, i128>,
  allowance: Allowance,
}

fn PickPlanner.new(pick: Pick, take built: Map<Course, Size>, limit: Period) -> PickPlanner {
  PickPlanner {
    periods: PickedPeriods.new(pick.set.layout.patterns, pick.positions.patterns),
    built,
    listed: Map(),
    allowance: Allowance.new(limit),
  }
}

fn Draft.plan_picks(
  edit self,
  pick: Pick,
  course: Course,
  span: Span,
  edit planner: PickPlanner,
  limit: Period,
) -> PickPlan fails PeriodTooLong {
  proved require span.start <= span.end and pick.has_pair(course.pair)
  proved require planner.is_for(pick, @set.patterns, limit)

  spec picks = pick.selection(course).rank(span.end) - pick.selection(course).rank(span.start)

  claim @set.grew_from(old @set)
  claim every n: Integer { @set.holds(n.value) == (old @set).holds(n.value) }
  claim if succeeds {
    result.is_for(pick, course, span, @set.patterns)
      and planner.is_for(pick, @set.patterns, limit)
      and planner.allowance.spent() <= (old planner).allowance.spent() + max(picks, 0)
  }

  claim if fails PeriodTooLong(refusal) {
    refusal.limit == limit
      and refusal.period > limit
      and picks > (old planner).allowance.most_runs()
  }

  if planner.built.get(course) is some(pattern) { return :follow(pattern) }

  (selection, period) = (pick.selection(course), pick.period(course, edit planner.periods))
  if period > limit {
    (patches, cost) = selection.patches(span, limit, planner.allowance.most_runs())
    planner.allowance.spend(cost, period)
    return :list(patches)
  }

  // Every exception can start a new course, so one that's within the limit is listed too, until its
  // lists would be larger than its pattern.
  most = selection.most_runs_in(Span { start: 0, end: period }) / cost_of_listed_run
    - (planner.listed.get(course) else 0)
  (patches, cost) = selection.patches(span, limit, most)
  if cost <= most {
    planner.listed.get_or_insert(course, 0) += cost
    return :list(patches)
  }

  pattern = @index_of(selection.pattern(Int(period)))
  planner.built[course] = pattern
  :follow(pattern)
}
