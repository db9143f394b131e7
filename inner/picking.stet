// Picks a set's members by their positions, one stretch at a time.

part of repeating

// A picked set has no end or exception further from 0 than this. Each pick can multiply a distance
// by nearly 2^63, so without a bound, a few of them would overflow.
const furthest_end: i128 = 1_000_000_000_000_000_000_000_000_000_000

// Says which selection holds in a stretch. It has the index of the set's pattern, that of the
// positions' pattern, and the offset, which each exception can change.
data Course { pair: Pair, offset: i128 }

data Pick { set: read RepeatingSet, positions: read Layout, origin_rank: i128 }

// The position of the least member that's at least n.
fn Pick.position_of(self, n: i128) -> i128 { @set.rank_of(n) - @origin_rank }

// The course where this many of the set's pieces have started, and the positions have this pattern.
fn Pick.course(self, started: Int, pattern: Size) -> Course {
  proved require 0 <= started <= @set.layout.pieces.size

  offset = (@set.rank_offset(started) - @origin_rank).floor_mod(@positions.patterns[pattern].period)
  Course { pair: (@set.layout.index_after(started), pattern), offset }
}

fn Pick.course_from(self, n: i128) -> Course {
  @course(@set.layout.pieces_through(n), @positions.index_at(@position_of(n)))
}

fn Pick.selection(self, course: Course) -> Selection {
  Selection {
    members: @set.layout.patterns[course.pair.0],
    positions: @positions.patterns[course.pair.1],
    offset: course.offset,
  }
}

// Where the course may change. The first and last cuts are beyond all that the result may have, and
// beyond all of the set's own, which may have been shifted further still.
fn Pick.cuts(self) -> List<i128> fails TooFar {
  layout = @set.layout
  start = min(-furthest_end, layout.anchor())
  end = max(furthest_end + 1, layout.pieces.last()?.start else 0)

  // The members at the positions outside these aren't worked out, since they could overflow.
  (first, beyond) = (@position_of(start), @position_of(end))
  if not (layout.below().is_empty() or @positions.repeats_before(first)) { fail TooFar {} }
  if not (layout.above().is_empty() or @positions.repeats_from(beyond)) { fail TooFar {} }

  var cuts = layout.pieces.map(piece => piece.start) + [start, end]
  for piece in @positions.pieces {
    if first < piece.start < beyond {
      cuts.push(@set.member_with_rank(piece.start + @origin_rank) else panic("it's between two"))
    }
  }

  cuts.sort()
  cuts.dedup()
  cuts
}

// Whether the set follows its lowest pattern all the way up to n, whatever cuts it has there.
fn Layout.repeats_before(self, n: i128) -> Bool {
  @agrees_with(@lowest, Span { start: @anchor(), end: n })
}

// Whether it follows its highest pattern from n on.
fn Layout.repeats_from(self, n: i128) -> Bool {
  @agrees_with(@index_after(@pieces.size), Span { start: n, end: @pieces.last()?.start else n })
}

fn Layout.agrees_with(self, pattern: Size, span: Span) -> Bool {
  var start = span.start
  while start < span.end {
    started = @pieces_through(start)
    piece = Span { start, end: min(@pieces.get(started)?.start else span.end, span.end) }
    if @index_after(started) != pattern
        and @pattern_after(started).first_difference(@patterns[pattern], piece) is not none {
      return false
    }

    start = piece.end
  }

  true
}

fn Pick.period(self, course: Course, edit periods: Map<Pair, PickedPeriods>) -> i128 {
  from self

  selection = @selection(course)
  if selection.is_empty() { return 1 }
  if not periods.has(course.pair) {
    periods[course.pair] = PickedPeriods.new(selection.members, selection.positions)
  }

  periods[course.pair].at(course.offset)
}

fn Pick.endless_pattern(self, course: Course, limit: Period) -> Pattern fails PeriodTooLong {
  var periods = Map<Pair, PickedPeriods>()
  period = @period(course, edit periods)
  if period > limit { fail PeriodTooLong { period, limit } }
  @selection(course).pattern(Int(period))
}

fn Pick.layout(self, limit: Period) -> Layout fails PeriodTooLong | TooFar {
  cuts = @cuts()
  lowest = @course(0, @positions.lowest)
  highest = @course(@set.layout.pieces.size, @positions.index_after(@positions.pieces.size))
  below = @endless_pattern(lowest, limit)
  above = if highest == lowest { copy below } else { @endless_pattern(highest, limit) }
  period = lcm(below.period, above.period)
  if period > limit { fail PeriodTooLong { period, limit } }

  var draft = Draft.new(below)
  highest_pattern = draft.index_of(above)
  built = Map.of_pairs([(lowest, draft.set.lowest), (highest, highest_pattern)])
  draft.add_picks(self, cuts, built, limit)
  draft.switch_at(cuts[cuts.size - 1], highest_pattern)

  picked = draft.finish()
  if not (picked.repeats_before(-furthest_end) and picked.repeats_from(furthest_end + 1)) {
    fail TooFar {}
  }

  picked
}

// Adds the picks from the first cut to the last, given the patterns that the draft already has.
fn Draft.add_picks(
  edit self,
  pick: Pick,
  cuts: [i128],
  take built: Map<Course, Size>,
  limit: Period,
) fails PeriodTooLong {
  var periods = Map<Pair, PickedPeriods>(), fillings = Map<Size, Size>()
  var listed = Map<Course, i128>(), spare_runs: i128 = min(limit, most_listed_runs)
  for at in 0..cuts.size - 1 {
    span = Span { start: cuts[at], end: cuts[at + 1] }
    course = pick.course_from(span.start)
    if not built.has(course) {
      selection = pick.selection(course)
      period = pick.period(course, edit periods)

      // Every exception can start a new course, so one that's within the limit is listed too, until
      // its lists would be larger than its pattern.
      most: i128 = if period > limit {
        spare_runs + 1
      } else {
        selection.most_runs_in(Span { start: 0, end: period }) / cost_of_listed_run
          - (listed.get(course) else 0)
      }

      if selection.patches(span, limit, most) is some((patches, cost)) {
        if period <= limit {
          listed.get_or_insert(course, 0) += cost
        } else if cost > 1 {
          spare_runs -= cost - 1
        }

        @add_patches(patches, selection, course.pair.0, span, edit fillings)
        continue
      }

      if period > limit { fail PeriodTooLong { period, limit } }
      built[course] = @index_of(selection.pattern(Int(period)))
    }

    @switch_at(span.start, built[course])
  }
}

// Has the span follow the patches, and be empty between them. `fillings` gives the draft's index
// for each of the set's patterns that has filled one, and `source` is the set's own for this one.
fn Draft.add_patches(
  edit self,
  patches: [Patch],
  selection: Selection,
  source: Size,
  span: Span,
  edit fillings: Map<Size, Size>,
) {
  @switch_at(span.start, no_members)
  for patch in patches {
    pattern = match patch.filling {
      :solid => all_members
      :members => fillings.get_or_insert_by(source, () => @index_of(selection.members))
      :positions(distance) => @index_of(selection.positions.shifted(distance))
    }

    @switch_at(patch.span.start, pattern)
    @switch_at(patch.span.end, no_members)
  }
}
