// Definitions and lemmas for the proof that a pick has just the right members.

part of repeating

spec fn Pick.position(self, n: Int) -> Int { @set.layout.rank(n) - @origin_rank }

spec fn Pick.holds(self, n: Int) -> Bool { @set.holds(n) and @positions.holds(@position(n)) }

spec fn Pick.has_pair(self, pair: Pair) -> Bool {
  pair.0 < @set.layout.patterns.size and pair.1 < @positions.patterns.size
}

// Whether the course's selection has n.
spec fn Pick.selects(self, course: Course, n: Int) -> Bool {
  @has_pair(course.pair)
    and @set.layout.patterns[course.pair.0].holds(n)
    and @positions.patterns[course.pair.1].holds(
      @set.layout.patterns[course.pair.0].rank(n) + course.offset
    )
}

// Whether neither set has a cut between two of these, or one that matters outside them.
spec fn Pick.are_cuts(self, cuts: [i128]) -> Bool {
  cuts.size > 0 and are_cuts_of(cuts, @set.layout) and every piece in @positions.pieces {
    piece.start <= @position(cuts[0])
      or piece.start >= @position(cuts[cuts.size - 1])
      or any cut in cuts { @position(cut) == piece.start }
  }
}

spec fn Pick.is_steady_outward(self, start: Int, is_above: Bool) -> Bool {
  is_by_piece(@set.layout.pieces, if is_above { @set.layout.pieces.size } else { 0 }, start)
    and (@set.layout.side(is_above).is_empty()
      or @positions.follows_outward(@position(start), is_above))
}

spec fn Pick.are_periods(self, periods: PickedPeriods) -> Bool {
  periods.is_for(@set.layout.patterns, @positions.patterns)
}

spec fn Pick.are_built(self, built: Map<Course, Size>, patterns: [Pattern]) -> Bool {
  every course, index in built {
    index < patterns.size
      and every n: Integer { patterns[index].holds(n.value) == @selects(course, n.value) }
  }
}

// The patterns are the draft's.
spec fn PickPlanner.is_for(self, pick: Pick, patterns: [Pattern], limit: Period) -> Bool {
  pick.are_periods(@periods) and pick.are_built(@built, patterns) and @allowance.limit == limit
}

spec fn PickPlan.is_for(self, pick: Pick, course: Course, span: Span, patterns: [Pattern]) -> Bool {
  pick.has_pair(course.pair) and match self {
    :follow(index) => index < patterns.size and every n: Integer {
      patterns[index].holds(n.value) == pick.selects(course, n.value)
    }
    :list(patches) => pick.selection(course).are_patches(patches, span)
  }
}

spec fn are_sources_for(sources: [SourcePattern], set: Layout, patterns: [Pattern]) -> Bool {
  sources.size == set.patterns.size
    and every at in 0..sources.size { sources[at].is_for(set.patterns[at], patterns) }
}

// What a set's memory goes by.
spec fn Layout.size(self) -> Int {
  @pieces.size + 10 * @patterns.size + @patterns.sum(pattern => pattern.run_count())
}

spec fn is_pick_before(set: Layout, pick: Pick, end: Int) -> Bool {
  every n: Integer {
    if n.value < end { set.holds(n.value) == pick.holds(n.value) }
  }
}

// Between two cuts, the set stays in one piece, and so do its members' positions.
proof fn stretch_has_one_course(pick: Pick, cuts: [i128], at: Int, n: Int) {
  require pick.are_cuts(cuts), 0 <= at < cuts.size - 1, cuts[at] <= n < cuts[at + 1]
  claim pick.shares_course(cuts[at], n)

  (layout, start) = (pick.set.layout, cuts[at])
  if layout.holds(n) {
    set_rank_grows(layout, cuts[0], start)
    set_rank_grows(layout, start, n)
    set_rank_grows(layout, n, cuts[cuts.size - 1])
    prove every cut in cuts {
      not (pick.position(start) < pick.position(cut) <= pick.position(n))
    } by {
      set_rank_grows(layout, cut, start)
      set_rank_grows(layout, n, cut)
    }

    passed = started_by(pick.positions.pieces, pick.position(start))
    follows_piece(pick.positions, passed, pick.position(start))
    follows_piece(pick.positions, passed, pick.position(n))
  }
}

spec fn Pick.shares_course(self, start: Int, n: Int) -> Bool {
  is_in_piece(@set.layout.pieces, started_by(@set.layout.pieces, start), n)
    and (not @set.holds(n)
      or @positions_follow(pattern_at(@positions.lowest, @positions.pieces, @position(start)), n))
}

spec fn Pick.positions_follow(self, pattern: Int, n: Int) -> Bool {
  @positions.patterns.get(pattern) is some(followed)
    and followed.holds(@position(n)) == @positions.holds(@position(n))
}

proof fn side_has_one_course(pick: Pick, start: Int, is_above: Bool, n: Int) {
  require pick.is_steady_outward(start, is_above), is_outward(n, start, is_above)

  spec started = if is_above { pick.set.layout.pieces.size } else { 0 }
  spec pattern = pick.positions.index_after(if is_above { pick.positions.pieces.size } else { 0 })

  claim is_in_piece(pick.set.layout.pieces, started, n)
  claim not pick.set.holds(n) or pick.positions_follow(pattern, n)

  follows_piece(pick.set.layout, started, n)
  set_ranks_are_ordered(pick.set.layout, start, n)
}
