// Lemmas for the proof that the picks repeat with the period that's found. That no shorter period
// would do is only tested.

part of selection_period

// Whether the distance is a period of the picks at every offset that has this remainder.
spec fn fits_offsets(
  members: Pattern,
  positions: Pattern,
  divisor: Period,
  remainder: Int,
  distance: Int,
) -> Bool {
  opaque

  distance >= 1 and every offset: i128 {
    if modulo(offset, divisor) == remainder {
      Selection { members, positions, offset }.has_period(distance)
    }
  }
}

proof fn candidates_repeat(candidates: Selection) {
  require candidates.members.rank(candidates.members.period) % candidates.positions.period == 0
  claim candidates.has_period(candidates.members.period)

  (members, period) = (candidates.members, candidates.members.period)
  prove every n: Integer {
    candidates.holds(n.value + period) == candidates.holds(n.value)
  } by {
    ranks_repeat(members, n.value, period, 1)
    repeats_itself(members, n.value + period, n.value)
  }
}

proof fn one_period_decides(selection: Selection, distance: Int, period: Int) {
  require period > 0, selection.has_period(period)
  claim if every n in 0..period { selection.holds(n + distance) == selection.holds(n) } {
    selection.has_period(distance)
  }

  if every n in 0..period { selection.holds(n + distance) == selection.holds(n) } {
    prove every n: Integer {
      selection.holds(n.value + distance) == selection.holds(n.value)
    } by {
      picks_repeat(selection, period, modulo(n.value, period), quotient(n.value, period))
      picks_repeat(selection, period, modulo(n.value, period) + distance, quotient(n.value, period))
    }
  }
}

// Every period has as many picks, wherever it starts.
proof fn lap_has_same_count(selection: Selection, lap: Int, n: Int) {
  require selection.has_period(lap)
  claim selection.rank(n + lap) - selection.rank(n) == selection.rank(lap) - selection.rank(0)
  decreases max(n, -n)

  if n != 0 {
    lower = if n > 0 { n - 1 } else { n }
    lap_has_same_count(selection, lap, if n > 0 { n - 1 } else { n + 1 })
    picks_step(selection, lower)
    picks_step(selection, lower + lap)
  }
}

proof fn laps_add_up(selection: Selection, lap: Int, n: Int, laps: Int) {
  require selection.has_period(lap), laps >= 0
  claim selection.rank(n + laps * lap)
    == selection.rank(n) + laps * (selection.rank(lap) - selection.rank(0))
  decreases laps

  if laps > 0 {
    laps_add_up(selection, lap, n, laps - 1)
    lap_has_same_count(selection, lap, n + (laps - 1) * lap)
  }
}

proof fn choice_comes_round(
  picks: Selection,
  candidates: Selection,
  picked: Pattern,
  lap: Int,
  laps: Int,
) {
  require picks.members == candidates.members,
    is_choice(picks.positions, candidates.positions, picked)
  require (picks.offset - candidates.offset) % candidates.positions.period == 0
  require candidates.has_period(lap), laps >= 0
  require laps * (candidates.rank(lap) - candidates.rank(0)) % picked.period == 0
  claim picks.has_period(laps * lap)

  shift = picks.offset - candidates.offset
  prove every n: Integer {
    picks.holds(n.value)
      == (candidates.holds(n.value)
        and picked.holds(candidates.rank(n.value) + candidates.positions.rank(shift)))
  } by {
    ranks_repeat(candidates.positions, candidates.position(n.value), shift, 1)
    repeats_itself(candidates.positions, picks.position(n.value), candidates.position(n.value))
  }

  prove every n: Integer { picks.holds(n.value + laps * lap) == picks.holds(n.value) } by {
    // Naming the later number saves a long search.
    later = Integer { value: n.value + laps * lap }
    prove picks.holds(later.value)
      == (candidates.holds(later.value)
        and picked.holds(candidates.rank(later.value) + candidates.positions.rank(shift)))
    picks_repeat(candidates, lap, n.value, laps)
    laps_add_up(candidates, lap, n.value, laps)
    rank = candidates.rank(n.value) + candidates.positions.rank(shift)
    repeats_itself(picked, rank + laps * (candidates.rank(lap) - candidates.rank(0)), rank)
  }
}

// Whether the positions are just those of the candidates whose ranks are picked.
spec fn is_choice(positions: Pattern, candidates: Pattern, picked: Pattern) -> Bool {
  every n: Integer {
    positions.holds(n.value)
      == (candidates.holds(n.value) and picked.holds(candidates.rank(n.value)))
  }
}
