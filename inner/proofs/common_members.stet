// Lemmas for the proof that a pattern's runs become the right ranks.

part of common_members

pub proof fn rank_of_multiple(pattern: Pattern, n: Int, distance: Int) {
  require distance % pattern.period == 0
  claim pattern.rank(n + distance) == pattern.rank(n) + pattern.rank(distance)
  claim pattern.holds(n + distance) == pattern.holds(n)

  rank_of_laps(pattern, n, distance / pattern.period)
  rank_of_laps(pattern, 0, distance / pattern.period)
}

// A member is in a repeat of the run exactly when its rank is in a repeat of the run's ranks.
proof fn ranks_repeat_alike(members: Pattern, run: Span, ranks: Span, period: Int, n: Int) {
  require period > 0, period % members.period == 0, members.rank(period) > 0, members.holds(n)
  require ranks.start == members.rank(run.start), ranks.end == members.rank(run.end)
  claim run.repeats_at(n, period) == ranks.repeats_at(members.rank(n), members.rank(period))

  (laps, place) = (quotient(n - run.start, period), run.place_of(n, period))
  rank_of_periods(members, place, period, laps)
  rank_of_multiple(members, run.start, period)
  remainder_is(
    members.rank(n) - ranks.start,
    members.rank(period),
    laps,
    members.rank(place) - ranks.start,
  )
  ranks_are_ordered(members, run.end, place)
}

proof fn rank_of_periods(pattern: Pattern, n: Int, period: Int, laps: Int) {
  require period % pattern.period == 0
  claim pattern.rank(n + laps * period) == pattern.rank(n) + laps * pattern.rank(period)
  claim pattern.holds(n + laps * period) == pattern.holds(n)

  times = period / pattern.period
  rank_of_laps(pattern, n, laps * times)
  rank_of_laps(pattern, 0, times)
}

// Which of the run's copies comes last before n, in a period that has this many of them.
spec fn lap_of(run: Span, n: Int, period: Int, laps: Int) -> Int {
  modulo(quotient(n - run.start, period), laps)
}

proof fn lap_has_repeat(run: Span, n: Int, period: Int, laps: Int) {
  require period > 0, laps > 0

  spec start = run.start + lap_of(run, n, period, laps) * period

  claim modulo(n - start, laps * period) == modulo(n - run.start, period)

  remainder_is(
    n - start,
    laps * period,
    quotient(quotient(n - run.start, period), laps),
    modulo(n - run.start, period),
  )
}
