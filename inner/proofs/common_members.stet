// Lemmas for the proof that a pattern's runs become the right ranks.

part of common_members

// A member is in a repeat of the run exactly when its rank is in a repeat of the run's ranks.
proof fn ranks_repeat_alike(members: Pattern, run: Span, ranks: Span, period: Int, n: Int) {
  require period > 0, period % members.period == 0, members.rank(period) > 0, members.holds(n)
  require ranks.start == members.rank(run.start), ranks.end == members.rank(run.end)
  claim run.repeats_at(n, period) == ranks.repeats_at(members.rank(n), members.rank(period))

  (laps, place) = (quotient(n - run.start, period), run.place_of(n, period))
  ranks_repeat(members, place, period, laps)
  ranks_repeat(members, run.start, period, 1)
  repeats_itself(members, n, place)
  remainder_is(
    members.rank(n) - ranks.start,
    members.rank(period),
    laps,
    members.rank(place) - ranks.start,
  )
  ranks_are_ordered(members, run.end, place)
}

// Which of the run's copies comes last before n, in a period that has this many of them.
spec fn lap_of(run: Span, n: Int, period: Int, laps: Int) -> Int {
  modulo(quotient(n - run.start, period), laps)
}

proof fn lap_has_repeat(run: Span, n: Int, period: Int, laps: Int) {
  require period > 0, laps > 0

  spec start = run.start + lap_of(run, n, period, laps) * period

  claim modulo(n - start, laps * period) == modulo(n - run.start, period)

  remainder_is(
    n - start,
    laps * period,
    quotient(quotient(n - run.start, period), laps),
    modulo(n - run.start, period),
  )
}
