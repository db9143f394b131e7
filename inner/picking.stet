// Picks a set's members by their positions, one stretch at a time.
//
// The picks in a stretch are a selection (selection.stet), which is built or listed as
// pick_planning.stet decides. The result keeps to the rules in limits.stet and reach.stet.

part of repeating

// Each exception can need its own copy of a pick's pattern, so the period alone doesn't bound its
// memory. At the default limit, this allows about 1.2 GB while the set is built.
const size_per_unit_of_limit = 25

// Says which selection holds in a stretch. It has the index of the set's pattern, that of the
// positions' pattern, and the offset, which each exception can change.
data Course { pair: Pair, offset: i128 }

data Pick { set: read RepeatingSet, positions: read Layout, origin_rank: i128 }

// The position of the least member that's at least n.
fn Pick.position_of(self, n: i128) -> i128 { @set.rank_of(n) - @origin_rank }

// The course where this many of the set's pieces have started, and the positions have this pattern.
fn Pick.course(self, started: Int, pattern: Size) -> Course {
  proved require 0 <= started <= @set.layout.pieces.size and pattern < @positions.patterns.size
  claim result.pair == (@set.layout.index_after(started), pattern) and @has_pair(result.pair)
  claim every n: Integer {
    if is_in_piece(@set.layout.pieces, started, n.value)
        and (not @set.holds(n.value) or @positions_follow(pattern, n.value)) {
      @selects(result, n.value) == @holds(n.value)
    }
  }

  wanted = @positions.patterns[pattern]
  offset = @set.rank_offset(started) - @origin_rank
  course = Course {
    pair: (@set.layout.index_after(started), pattern),
    offset: offset.floor_mod(wanted.period),
  }

  prove every n: Integer {
    if is_in_piece(@set.layout.pieces, started, n.value) {
      @selects(course, n.value) == (@set.holds(n.value) and wanted.holds(@position(n.value)))
    }
  } by {
    follows_piece(@set.layout, started, n.value)
    rank = @set.layout.pattern_after(started).rank(n.value)
    repeats_itself(wanted, rank + offset, rank + course.offset)
  }

  course
}

fn Pick.course_from(self, n: i128) -> Course {
  claim @has_pair(result.pair)
  claim every m: Integer {
    if @shares_course(n, m.value) { @selects(result, m.value) == @holds(m.value) }
  }

  started = @set.layout.pieces_through(n)
  @course(started, @positions.index_at(@position_of(n)))
}

fn Pick.selection(self, course: Course) -> Selection {
  Selection {
    members: @set.layout.patterns[course.pair.0],
    positions: @positions.patterns[course.pair.1],
    offset: course.offset,
  }
}

// Where the course may change. The first and last cuts are beyond all that the result may have, and
// beyond all of the set's own, which may have been shifted further still.
fn Pick.cuts(self) -> List<i128> fails TooFar {
  claim if succeeds {
    result.size >= 2
      and @are_cuts(result)
      and @is_steady_outward(result[0], false)
      and @is_steady_outward(result[result.size - 1], true)
  }

  claim if fails { not (@settles(false) and @settles(true)) }

  layout = @set.layout
  start = min(-furthest_end, layout.anchor())
  end = max(furthest_end + 1, layout.pieces.last()?.start else 0)

  // The members at the positions outside these aren't worked out, since they could overflow.
  (first, beyond) = (@position_of(start), @position_of(end))
  proof settling_is_steady(self, start, false)
  proof settling_is_steady(self, end, true)
  if not (layout.below().is_empty() or @positions.repeats_before(first)) { fail TooFar {} }
  if not (layout.above().is_empty() or @positions.repeats_from(beyond)) { fail TooFar {} }

  var cuts = layout.pieces.map(piece => piece.start) + [start, end]
  for at, piece in @positions.pieces {
    invariant every cut in cuts { start <= cut <= end }
    invariant every done in @positions.pieces[..at] {
      if first < done.start < beyond {
        any cut in cuts { @position(cut) == done.start }
      }
    }

    if first < piece.start < beyond {
      member = @set.member_with_rank(piece.start + @origin_rank)
        else panic("the ranks on both sides of it have members")
      cuts.push(member)
    }
  }

  spec unsorted = cuts
  cuts.sort()
  cuts.dedup()
  prove every cut in unsorted { cuts.has(cut) }
  prove cuts.size > 0 and cuts[0] == start and cuts[cuts.size - 1] == end
  cuts
}

fn Pick.period(self, course: Course, edit periods: PickedPeriods) -> i128 {
  proved require @has_pair(course.pair) and @are_periods(periods)
  claim @are_periods(periods) and result >= 1 and @selection(course).has_period(result)
  claim if @selection(course).is_empty() { result == 1 }

  if @selection(course).is_empty() { return 1 }
  periods.at(course.pair.0, course.pair.1, course.offset)
}

fn Pick.endless_pattern(self, course: Course, limit: Period) -> Pattern fails PeriodTooLong {
  proved require @has_pair(course.pair)
  claim if succeeds {
    every n: Integer { result.holds(n.value) == @selects(course, n.value) }
  }

  claim if fails PeriodTooLong(refusal) { refusal.limit == limit and refusal.period > limit }
  claim if @selection(course).is_empty() { succeeds and result.period == 1 }

  var periods = PickedPeriods.new(@set.layout.patterns, @positions.patterns)
  period = @period(course, edit periods)
  check_period(period, limit)
  @selection(course).pattern(Int(period))
}

fn Pick.layout(self, limit: Period) -> Layout fails PeriodTooLong | TooFar | TooLarge {
  claim if succeeds {
    every n: Integer { result.holds(n.value) == @holds(n.value) }
  }

  claim if succeeds { result.keeps_to(limit) }
  claim if fails PeriodTooLong(refusal) {
    refusal.limit == limit and refusal.period > limit and @is_large(limit)
  }

  claim if succeeds {
    any distance: Integer { @settles_by(distance.value) }
  }

  claim if fails TooFar(_) { not (@settles(false) and @settles(true)) }

  cuts = @cuts()
  lowest = @course(0, @positions.lowest)
  highest = @course(@set.layout.pieces.size, @positions.index_after(@positions.pieces.size))
  prove every n: Integer {
    if n.value < cuts[0] { @selects(lowest, n.value) == @holds(n.value) }
  } by {
    side_has_one_course(self, cuts[0], false, n.value)
  }

  prove every n: Integer {
    if n.value >= cuts[cuts.size - 1] { @selects(highest, n.value) == @holds(n.value) }
  }

  proof side_makes_endless(self, @selection(lowest), cuts[0], false)
  proof side_makes_endless(self, @selection(highest), cuts[cuts.size - 1], true)
  below = @endless_pattern(lowest, limit)
  above = if highest == lowest { copy below } else { @endless_pattern(highest, limit) }
  var draft = Draft.between(below, above, limit), built = Map<Course, Size>()
  built[lowest] = draft.set.lowest
  built[highest] = draft.highest
  draft.add_picks(self, cuts, built, limit)
  picked = draft.finish_at(cuts[cuts.size - 1])

  spec distance = Integer { value: below.period * above.period }
  proof settling_follows_side(self, picked, distance.value, false)
  proof settling_follows_side(self, picked, distance.value, true)
  if not (picked.repeats_before(-furthest_end) and picked.repeats_from(furthest_end + 1)) {
    fail TooFar {}
  }

  picked
}

// Adds the picks from the first cut to the last, given the patterns that the draft already has.
fn Draft.add_picks(
  edit self,
  pick: Pick,
  cuts: [i128],
  take built: Map<Course, Size>,
  limit: Period,
) fails PeriodTooLong | TooLarge {
  proved require cuts.size >= 2
    and pick.are_cuts(cuts)
    and pick.are_built(built, @set.patterns)
    and is_pick_before(@set, pick, cuts[0])
  claim if succeeds {
    is_pick_before(@set, pick, cuts[cuts.size - 1]) and @set.grew_from(old @set)
  }

  claim if succeeds { @set.size() <= 25 * max(limit, default_limit) }
  claim if fails PeriodTooLong(refusal) {
    refusal.limit == limit and refusal.period > limit and pick.is_large(limit)
  }

  var planner = PickPlanner.new(pick, built, limit)
  var sources = pick.set.layout.patterns.map(pattern => SourcePattern.new(pattern))
  for at in 0..cuts.size - 1 {
    invariant @set.grew_from(old @set) and is_pick_before(@set, pick, cuts[at])
    invariant planner.is_for(pick, @set.patterns, limit)
      and are_sources_for(sources, pick.set.layout, @set.patterns)
    invariant planner.allowance.spent() <= pick.count(cuts[0], cuts[at])
    invariant at == 0 or @set.size() <= 25 * max(limit, default_limit)

    span = Span { start: cuts[at], end: cuts[at + 1] }
    course = pick.course_from(span.start)
    prove every n in span.start..span.end { pick.selects(course, n) == pick.holds(n) } by {
      stretch_has_one_course(pick, cuts, at, n)
    }

    selection = pick.selection(course)
    spec so_far = Span { start: cuts[0], end: span.end }
    proof stretch_adds_picks(pick, selection, so_far.start, span.start, so_far.end)
    proof picks_grow(selection, span.start, span.end)
    match @plan_picks(pick, course, span, edit planner, limit) {
      :follow(pattern) => @switch_at(span.start, pattern)
      :list(patches) => @add_patches(patches, selection, span, edit sources[course.pair.0])
    }

    @check_size(limit)
  }
}

// One stretch adds little to the most that's allowed, so it's enough to check between them.
fn Draft.check_size(self, limit: Period) fails TooLarge {
  claim fails == (@set.size() > 25 * max(limit, default_limit))

  most = i128(max(limit, default_limit)) * size_per_unit_of_limit
  if @size() > most { fail TooLarge { most } }
}

// Has the span follow the patches, and be empty between them.
fn Draft.add_patches(
  edit self,
  patches: [Patch],
  selection: Selection,
  span: Span,
  edit members: SourcePattern,
) {
  proved require selection.are_patches(patches, span)
  proved require members.is_for(selection.members, @set.patterns)
  claim members.is_for(selection.members, @set.patterns) and @set.grew_from(old @set)
  claim every n: Integer {
    if n.value < span.start { @set.holds(n.value) == (old @set).holds(n.value) }
  }

  claim every n in span.start..span.end { @set.holds(n) == selection.holds(n) }

  @switch_at(span.start, no_members)
  for done, patch in patches {
    invariant span.start <= end_of(patches, done, span)
    invariant every n: Integer {
      @set.holds(n.value)
        == if n.value < span.start {
          (old @set).holds(n.value)
        } else {
          n.value < end_of(patches, done, span) and selection.holds(n.value)
        }
    }

    pattern = match patch.filling {
      :solid => all_members
      :members => @index_of_source(edit members)
      :positions(distance) => @index_of(selection.positions.shifted(distance))
    }

    prove pattern < @set.patterns.size and every n: Integer {
      @set.patterns[pattern].holds(n.value) == selection.filling_holds(patch.filling, n.value)
    }

    @switch_at(patch.span.start, pattern)
    @switch_at(patch.span.end, no_members)
  }
}
