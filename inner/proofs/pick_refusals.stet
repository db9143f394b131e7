// Definitions and lemmas for the proofs that a small pick is never refused for its period, and that
// one is refused as too far exactly when it is.

part of repeating

spec fn Pick.count(self, start: Int, end: Int) -> Int {
  opaque

  range_list(start, end).count(n => @holds(n))
}

spec fn Pick.is_finite(self) -> Bool {
  opaque

  any bound: Integer {
    every n: Integer { not (is_beyond(n.value, bound.value) and @holds(n.value)) }
  }
}

spec fn Pick.is_large(self, limit: Int) -> Bool {
  not @is_finite() or any span: Span { @count(span.start, span.end) > min(limit, 1_000_000) }
}

proof fn stretch_adds_picks(pick: Pick, selection: Selection, first: Int, start: Int, end: Int) {
  require first <= start <= end, every n in start..end { selection.holds(n) == pick.holds(n) }
  claim pick.count(first, end)
    == pick.count(first, start) + selection.rank(end) - selection.rank(start)
  claim pick.count(first, first) == 0
  decreases end - start

  if start < end {
    stretch_adds_picks(pick, selection, first, start, end - 1)
    picks_step(selection, end - 1)
  }
}

proof fn side_makes_endless(pick: Pick, selection: Selection, start: Int, is_above: Bool) {
  require every n: Integer {
    if is_outward(n.value, start, is_above) { selection.holds(n.value) == pick.holds(n.value) }
  }

  claim selection.is_empty() or not pick.is_finite()

  if not selection.is_empty() {
    period = selection.members.period * selection.positions.period
    prove every bound: Integer {
      any n: Integer { is_beyond(n.value, bound.value) and pick.holds(n.value) }
    } by {
      from = if is_above { max(start, bound.value + 1) } else { min(start, -bound.value) - period }
      picks_recur(selection, from)
      prove every n in from..from + period {
        if selection.holds(n) {
          any m: Integer { is_beyond(m.value, bound.value) and pick.holds(m.value) }
        }
      }
    }
  }
}

proof fn small_picks_are_kept(pick: Pick, holds: pure fn(Int) -> Bool, limit: Int) {
  require every n: Integer { holds(n.value) == pick.holds(n.value) }
  claim if is_small(holds, limit) { not pick.is_large(limit) }
}

spec fn Pick.repeats_outward(self, start: Int, distance: Int, is_above: Bool) -> Bool {
  opaque

  every n: Integer {
    if is_outward(n.value, start, is_above) {
      @holds(n.value + outward(distance, is_above)) == @holds(n.value)
    }
  }
}

spec fn Pick.settles(self, is_above: Bool) -> Bool {
  any distance: Integer {
    distance.value > 0 and @repeats_outward(reach_of(is_above), distance.value, is_above)
  }
}

spec fn Pick.settles_by(self, distance: Int) -> Bool {
  distance > 0
    and @repeats_outward(reach_of(false), distance, false)
    and @repeats_outward(reach_of(true), distance, true)
}

proof fn pick_repeats_often(
  pick: Pick,
  start: Int,
  distance: Int,
  is_above: Bool,
  n: Int,
  times: Int,
) {
  require distance > 0,
    times >= 0,
    pick.repeats_outward(start, distance, is_above),
    is_outward(n, start, is_above)
  claim pick.holds(n + outward(times * distance, is_above)) == pick.holds(n)
  decreases times

  if times > 0 {
    pick_repeats_often(pick, start, distance, is_above, n, times - 1)
  }
}

proof fn side_has_laps(set: Layout, is_above: Bool, n: Int, laps: Int) {
  spec started = if is_above { set.pieces.size } else { 0 }
  spec side = set.side(is_above)
  spec far = n + outward(laps, is_above) * side.period

  require laps >= 0, is_by_piece(set.pieces, started, n)

  claim set.rank(far) == set.rank(n) + outward(laps, is_above) * side.rank(side.period)
  claim if is_in_piece(set.pieces, started, n) { set.holds(far) == set.holds(n) }

  ranks_repeat(side, n, side.period, outward(laps, is_above))
  repeats_itself(side, far, n)
  rank_follows_piece(set, started, n, far)
  follows_throughout(set, started)
}

// On an endless side, every position has a member.
proof fn side_has_position(pick: Pick, start: Int, is_above: Bool, position: Int) {
  require is_by_piece(
    pick.set.layout.pieces,
    if is_above { pick.set.layout.pieces.size } else { 0 },
    start,
  )
  require not pick.set.layout.side(is_above).is_empty(),
    is_outward(position, pick.position(start), is_above)
  claim any n: Integer {
    pick.set.holds(n.value) and pick.position(n.value) == position
  }

  (set, side) = (pick.set.layout, pick.set.layout.side(is_above))
  laps = outward(position - pick.position(start), is_above) + 1
  far = start + outward(laps, is_above) * side.period
  period_has_members(side)
  side_has_laps(set, is_above, start, laps)
  ranks_have_members(set, min(start, far), max(start, far), position + pick.origin_rank)
}

proof fn position_repeats(pick: Pick, start: Int, is_above: Bool, distance: Int, position: Int) {
  spec side = pick.set.layout.side(is_above)
  spec later = position + outward(distance * side.rank(side.period), is_above)

  require is_by_piece(
    pick.set.layout.pieces,
    if is_above { pick.set.layout.pieces.size } else { 0 },
    start,
  )
  require if is_above { start >= reach_of(true) } else { start <= reach_of(false) }
  require distance > 0, pick.repeats_outward(reach_of(is_above), distance, is_above)
  require not side.is_empty(), is_outward(position, pick.position(start), is_above)

  claim pick.positions.holds(later) == pick.positions.holds(position)

  side_has_position(pick, start, is_above, position)
  prove every n: Integer {
    if pick.set.holds(n.value) and pick.position(n.value) == position {
      pick.positions.holds(later) == pick.positions.holds(position)
    }
  } by {
    set_ranks_are_ordered(pick.set.layout, start, n.value)
    side_has_laps(pick.set.layout, is_above, n.value, distance)
    pick_repeats_often(pick, reach_of(is_above), distance, is_above, n.value, side.period)
  }
}

// If the picks repeat on an endless side, so do the positions.
proof fn settling_is_steady(pick: Pick, start: i128, is_above: Bool) {
  require is_by_piece(
    pick.set.layout.pieces,
    if is_above { pick.set.layout.pieces.size } else { 0 },
    start,
  )
  require if is_above { start >= reach_of(true) } else { start <= reach_of(false) }
  claim if pick.settles(is_above) { pick.is_steady_outward(start, is_above) }

  side = pick.set.layout.side(is_above)
  period_has_members(side)
  prove every distance: Integer {
    if not side.is_empty()
        and distance.value > 0
        and pick.repeats_outward(reach_of(is_above), distance.value, is_above) {
      pick.positions.follows_outward(pick.position(start), is_above)
    }
  } by {
    count = distance.value * side.rank(side.period)
    prove every position: Integer {
      if is_outward(position.value, pick.position(start), is_above) {
        pick.positions.holds(position.value + outward(count, is_above))
          == pick.positions.holds(position.value)
      }
    } by {
      position_repeats(pick, start, is_above, distance.value, position.value)
    }

    repeating_follows_side(pick.positions, pick.position(start), count, is_above)
  }
}

proof fn settling_follows_side(pick: Pick, picked: Layout, period: Int, is_above: Bool) {
  require every n: Integer { picked.holds(n.value) == pick.holds(n.value) }
  require period > 0, period % picked.side(is_above).period == 0
  claim if pick.settles(is_above) { picked.follows_outward(reach_of(is_above), is_above) }
  claim if picked.follows_outward(reach_of(is_above), is_above) {
    pick.repeats_outward(reach_of(is_above), period, is_above)
  }

  start = reach_of(is_above)
  prove every distance: Integer {
    if distance.value > 0 and pick.repeats_outward(start, distance.value, is_above) {
      picked.follows_outward(start, is_above)
    }
  } by {
    repeating_follows_side(picked, start, distance.value, is_above)
  }

  if picked.follows_outward(start, is_above) {
    prove every n: Integer {
      if is_outward(n.value, start, is_above) {
        pick.holds(n.value + outward(period, is_above)) == pick.holds(n.value)
      }
    } by {
      // Naming the later number saves a long search.
      later = Integer { value: n.value + outward(period, is_above) }
      prove is_outward(later.value, start, is_above)
        and picked.holds(later.value) == pick.holds(later.value)
      repeats_itself(picked.side(is_above), later.value, n.value)
    }
  }
}

proof fn settling_is_within_reach(pick: Pick, holds: pure fn(Int) -> Bool) {
  require every n: Integer { holds(n.value) == pick.holds(n.value) }
  claim is_within_reach(holds) == any distance: Integer { pick.settles_by(distance.value) }

  prove every distance: Integer {
    (distance.value > 0 and repeats_out_of_reach(holds, distance.value))
      == pick.settles_by(distance.value)
  } by {
    sides_repeat_alike(pick, holds, distance.value)
  }
}

proof fn sides_repeat_alike(pick: Pick, holds: pure fn(Int) -> Bool, distance: Int) {
  require every n: Integer { holds(n.value) == pick.holds(n.value) }
  claim (distance > 0 and repeats_out_of_reach(holds, distance)) == pick.settles_by(distance)
}
