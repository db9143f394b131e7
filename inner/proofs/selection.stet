// Lemmas about a selection's picks.

part of selection

pub proof fn picks_step(selection: Selection, n: Int) {
  claim selection.rank(n + 1) == selection.rank(n) + Int(selection.holds(n))

  rank_steps(selection.members, n)
}

pub proof fn picks_grow(selection: Selection, start: Int, end: Int) {
  claim if start <= end { selection.rank(start) <= selection.rank(end) }
  claim if start < end and selection.holds(start) { selection.rank(start) < selection.rank(end) }
  decreases end - start

  if start < end {
    picks_grow(selection, start, end - 1)
    picks_step(selection, end - 1)
  }
}

// In a run of members, the positions go up with the numbers.
pub proof fn run_has_positions(selection: Selection, start: Int, end: Int) {
  require every n in start..end { selection.members.holds(n) }
  claim every n in start..=end {
    selection.position(n) == selection.position(start) + (n - start)
  } by {
    rank_is_steady(selection.members, start, n, true)
  }
}

pub proof fn picks_repeat(selection: Selection, period: Int, n: Int, laps: Int) {
  require selection.has_period(period)
  claim selection.holds(n + laps * period) == selection.holds(n)
  decreases max(laps, -laps)

  if laps > 0 {
    picks_repeat(selection, period, n, laps - 1)
  } else if laps < 0 {
    picks_repeat(selection, period, n, laps + 1)
  }
}

proof fn runs_repeat(selection: Selection, runs: [Span], period: Int, n: Int) {
  require period > 0, selection.has_period(period)
  require every run in runs {
    every m in run.start..run.end { selection.holds(m) }
  }

  require every m in 0..period {
    if selection.holds(m) {
      any run in runs { run.start <= m < run.end }
    }
  }

  claim selection.holds(n) == any run in runs { run.repeats_at(n, period) }

  picks_repeat(selection, period, modulo(n, period), quotient(n, period))
  prove every run in runs {
    if run.repeats_at(n, period) { selection.holds(n) }
  } by {
    picks_repeat(selection, period, run.place_of(n, period), quotient(n - run.start, period))
  }

  prove every run in runs {
    if run.start <= modulo(n, period) < run.end { run.repeats_at(n, period) }
  }
}

proof fn gap_keeps_rank(selection: Selection, start: Int, end: Int) {
  require start <= end
  claim selection.rank(end) == selection.rank(start) or any n in start..end { selection.holds(n) }
  decreases end - start

  if start < end {
    gap_keeps_rank(selection, start, end - 1)
    picks_step(selection, end - 1)
  }
}

// The product of the two periods is long enough to hold a pick, wherever it starts.
pub proof fn picks_recur(selection: Selection, start: Int) {
  require not selection.is_empty()
  claim any n in start..start + selection.members.period * selection.positions.period {
    selection.holds(n)
  }

  (members, positions) = (selection.members, selection.positions)
  period_has_members(positions)
  ranks_repeat(members, start, members.period, positions.period)
  ranks_repeat(positions, selection.position(start), positions.period, members.rank(members.period))
  gap_keeps_rank(selection, start, start + members.period * positions.period)
}
