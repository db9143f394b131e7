// The members of one pattern whose positions are in another.
//
// Every position has a member, so the next one to be picked is always found directly. There are no
// misses to skip, as there are in an intersection.

part proofs/selection

import ./multiples { Integer, modulo, quotient }
import ./pattern {
  Pattern, Period, full_has_ranks, period_has_members, periods_are_multiples, rank_is_steady,
  rank_steps, ranks_are_ordered, ranks_repeat, repeats_itself, runs_have_members,
}
import ./span { Span }

// A member's position is its rank plus the offset.
pub data Selection { members: read Pattern, positions: read Pattern, offset: i128 }

pub spec fn Selection.position(self, n: Int) -> Int { @members.rank(n) + @offset }

pub spec fn Selection.holds(self, n: Int) -> Bool {
  @members.holds(n) and @positions.holds(@position(n))
}

// This goes up by 1 after each pick.
pub spec fn Selection.rank(self, n: Int) -> Int { @positions.rank(@position(n)) }

pub spec fn Selection.has_period(self, distance: Int) -> Bool {
  opaque

  every n: Integer { @holds(n.value + distance) == @holds(n.value) }
}

pub fn Selection.is_empty(self) -> Bool { @members.is_empty() or @positions.is_empty() }

// The position of the least member that's at least n, whether it's picked or not.
pub fn Selection.position_of(self, n: i128) -> i128 { @members.rank_of(n) + @offset }

// The least picked member that's at least n.
pub fn Selection.first_from(self, n: i128) -> i128? {
  claim if result is some(first) {
    first >= n and @holds(first) and every m in n..first { not @holds(m) }
  } else {
    every m: Integer { not @holds(m.value) }
  }

  if @members.is_empty() { return none }
  position = try @positions.first_from(@position_of(n))
  first = @members.member_with_rank(position - @offset)
  proof ranks_are_ordered(@members, n, first)

  // The members on the way have the positions that were skipped.
  prove every m in n..first { not @holds(m) }

  first
}

// The first run of picked members in the span, cut to fit it.
pub fn Selection.first_run_in(self, span: Span) -> Span? {
  claim every n in span.start..(result?.start else span.end) { not @holds(n) }
  claim if result is some(run) {
    run.start < run.end and run.is_inside(span) and every n in run.start..run.end { @holds(n) }
  }

  start = try @first_from(span.start)
  if start >= span.end { return none }

  length = @members.steady_length(start, span.end - start)
  proof run_has_positions(self, start, start + length)
  Span { start, end: start + @positions.steady_length(@position_of(start), length) }
}

// Builds the picks, which have to repeat with this period, in time that goes by their runs.
pub fn Selection.pattern(self, period: Period) -> Pattern {
  proved require @has_period(period)
  claim every n: Integer { result.holds(n.value) == @holds(n.value) }
  claim period % result.period == 0

  // If every number is a member, the picks are just the positions, moved back by the offset.
  if @members.is_constant() and not @members.is_empty() {
    moved = @positions.shifted(Int((-@offset).floor_mod(@positions.period)))
    prove every n: Integer { moved.holds(n.value) == @holds(n.value) } by {
      full_has_ranks(@members, n.value)
      repeats_itself(@positions, n.value + @offset, n.value - modulo(-@offset, @positions.period))
    }

    proof periods_are_multiples(moved, period)
    return moved
  }

  var runs = List<Span>(), rest = Span { start: 0, end: period }
  while @first_run_in(rest) is some(run) {
    invariant every n in 0..rest.start {
      if @holds(n) {
        any done in runs { done.start <= n < done.end }
      }
    }

    runs.push(run)
    rest.start = run.end
  }

  prove every n: Integer {
    @holds(n.value) == any run in runs { run.repeats_at(n.value, period) }
  } by {
    runs_repeat(self, runs, period, n.value)
  }

  Pattern.repeating(runs, period)
}

// About how many runs the span has, at most. Each ends a run of positions or a run of members.
pub fn Selection.most_runs_in(self, span: Span) -> i128 {
  covered = Span { start: @position_of(span.start), end: @position_of(span.end) }
  @positions.edge_count_in(covered) / 2
    + min(@members.edge_count_in(span) / 2, @positions.count(covered))
}

// A run, or a wide run of one pattern that's filled with the other.
pub data Patch { span: Span, filling: Filling }

// The positions' pattern has to be shifted by the given distance.
pub type Filling = solid | members | positions(Int)

// Each patch shifts the positions' pattern differently, so it's only worth it for several periods.
const periods_to_fill = 8

pub spec fn Selection.filling_holds(self, filling: Filling, n: Int) -> Bool {
  match filling {
    :solid => true
    :members => @members.holds(n)
    :positions(distance) => @positions.holds(n - distance)
  }
}

// Whether the patch has just the picks in its span, and there are none from `start` up to it.
pub spec fn Selection.is_next_patch(self, start: Int, patch: Patch) -> Bool {
  start <= patch.span.start < patch.span.end and every n in start..patch.span.end {
    @holds(n) == (n >= patch.span.start and @filling_holds(patch.filling, n))
  }
}

// Where the first few patches end.
pub spec fn end_of(patches: [Patch], done: Int, span: Span) -> Int {
  if 0 < done <= patches.size { patches[done - 1].span.end } else { span.start }
}

pub spec fn Selection.are_patches(self, patches: [Patch], span: Span) -> Bool {
  (every at in 0..patches.size { @is_next_patch(end_of(patches, at, span), patches[at]) })
    and end_of(patches, patches.size, span) <= span.end
    and every n in end_of(patches, patches.size, span)..span.end { not @holds(n) }
}

// A patch counts as one run, unless it needs its own copy of a pattern's runs.
fn Selection.cost_of(self, patch: Patch) -> Int {
  if patch.filling is :positions(_) { @positions.run_count() } else { 1 }
}

// Lists the picks in the span with their total cost, and stops short once that's more than `most`.
// A pattern is only used as a filling if its period is within the limit.
pub fn Selection.patches(self, span: Span, limit: Period, most: i128) -> (List<Patch>, i128) {
  proved require span.start <= span.end
  claim 0 <= result.1 <= @rank(span.end) - @rank(span.start)
  claim if result.1 <= most { @are_patches(result.0, span) }

  var patches = List<Patch>(), rest = span, cost: i128 = 0
  while cost <= most and @first_run_in(rest) is some(run) {
    invariant rest.end == span.end
      and rest.start == end_of(patches, patches.size, span)
      and rest.start <= span.end
    invariant 0 <= cost <= @rank(rest.start) - @rank(span.start)

    patch = @widened(run, span.end, limit)
    proof picks_grow(self, rest.start, run.start)
    proof picks_grow(self, run.start, patch.span.end)
    cost += @cost_of(patch)
    patches.push(patch)
    rest.start = patch.span.end
  }

  proof picks_grow(self, rest.start, span.end)
  (patches, cost)
}

// Takes a run on for as long as either pattern's own run lasts, but not past the end.
fn Selection.widened(self, run: Span, end: i128, limit: Period) -> Patch {
  proved require run.start < run.end <= end and every n in run.start..run.end { @holds(n) }
  claim result.span.start == run.start and run.start < result.span.end <= end
  claim every n in run.start..result.span.end { @holds(n) == @filling_holds(result.filling, n) }
  claim if result.filling is :positions(_) {
    @positions.run_count() <= @rank(result.span.end) - @rank(run.start)
  }

  position = @position_of(run.start)
  count = @positions.steady_length(position, @position_of(end) - position)
  if count > run.length() and @members.period <= limit {
    last = @members.member_with_rank(position + (count - 1) - @offset)
    proof ranks_are_ordered(@members, run.start, last)
    return Patch { span: Span { ..run, end: last + 1 }, filling: :members }
  }

  length = @members.steady_length(run.start, end - run.start)
  if length > run.length()
      and length / periods_to_fill >= @positions.period
      and @positions.period <= limit {
    distance = Int((run.start - position).floor_mod(@positions.period))
    proof run_has_positions(self, run.start, run.start + length)
    prove every n in run.start..run.start + length {
      @holds(n) == @positions.holds(n - distance)
    } by {
      repeats_itself(@positions, @position(n), n - distance)
    }

    proof runs_have_members(@positions, position, position + length)
    return Patch { span: Span { ..run, end: run.start + length }, filling: :positions(distance) }
  }

  Patch { span: run, filling: :solid }
}
