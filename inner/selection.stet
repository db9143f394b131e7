// The members of one pattern whose positions are in another.
//
// Every position has a member, so the next one to be picked is always found directly. There are no
// misses to skip, as there are in an intersection.

import ./pattern { Pattern, Period }
import ./span { Span }

// A member's position is its rank plus the offset.
pub data Selection { members: read Pattern, positions: read Pattern, offset: i128 }

pub fn Selection.is_empty(self) -> Bool { @members.is_empty() or @positions.is_empty() }

// The position of the least member that's at least n, whether it's picked or not.
pub fn Selection.position_of(self, n: i128) -> i128 { @members.rank_of(n) + @offset }

// The least picked member that's at least n.
pub fn Selection.first_from(self, n: i128) -> i128? {
  if @members.is_empty() { return none }
  position = try @positions.first_from(@position_of(n))
  @members.member_with_rank(position - @offset)
}

// The first run of picked members in the span, cut to fit it.
pub fn Selection.first_run_in(self, span: Span) -> Span? {
  start = try @first_from(span.start)
  if start >= span.end { return none }

  length = @members.steady_length(start, span.end - start)
  Span { start, end: start + @positions.steady_length(@position_of(start), length) }
}

// Builds the picks, which have to repeat with this period, in time that goes by their runs.
pub fn Selection.pattern(self, period: Period) -> Pattern {
  var runs = List<Span>(), rest = Span { start: 0, end: period }
  while @first_run_in(rest) is some(run) {
    runs.push(run)
    rest.start = run.end
  }

  Pattern.repeating(runs, period)
}

// About how many runs the span has, at most. Each ends a run of positions or a run of members.
pub fn Selection.most_runs_in(self, span: Span) -> i128 {
  covered = Span { start: @position_of(span.start), end: @position_of(span.end) }
  @positions.edge_count_in(covered) / 2
    + min(@members.edge_count_in(span) / 2, @positions.count(covered))
}

// A run, or a wide run of one pattern that's filled with the other.
pub data Patch { span: Span, filling: Filling }

// The positions' pattern has to be shifted by the given distance.
pub type Filling = solid | members | positions(Int)

// Each patch shifts the positions' pattern differently, so it's only worth it for several periods.
const periods_to_fill = 8

// A patch counts as one run, unless it needs its own copy of a pattern's runs.
pub fn Selection.cost_of(self, patch: Patch) -> Int {
  if patch.filling is :positions(_) { @positions.run_count() } else { 1 }
}

// Lists the picks in the span, or returns none if that costs more than `most`. A pattern is only
// used as a filling if its period is within the limit.
pub fn Selection.patches(self, span: Span, limit: Period, most: i128) -> List<Patch>? {
  var patches = List<Patch>(), rest = span, cost: i128 = 0
  while @first_run_in(rest) is some(run) {
    patch = @widened(run, span.end, limit)
    cost += @cost_of(patch)
    if cost > most { return none }

    patches.push(patch)
    rest.start = patch.span.end
  }

  patches
}

// Takes a run on for as long as either pattern's own run lasts, but not past the end.
fn Selection.widened(self, run: Span, end: i128, limit: Period) -> Patch {
  position = @position_of(run.start)
  count = @positions.steady_length(position, @position_of(end) - position)
  if count > run.length() and @members.period <= limit {
    last = @members.member_with_rank(position + (count - 1) - @offset)
    return Patch { span: Span { ..run, end: last + 1 }, filling: :members }
  }

  length = @members.steady_length(run.start, end - run.start)
  if length > run.length()
      and length / periods_to_fill >= @positions.period
      and @positions.period <= limit {
    distance = Int((run.start - position).floor_mod(@positions.period))
    return Patch { span: Span { ..run, end: run.start + length }, filling: :positions(distance) }
  }

  Patch { span: run, filling: :solid }
}
