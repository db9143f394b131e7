// The members of one pattern whose positions are in another.
//
// Every position has a member, so the next one to be picked is always found directly. There are no
// misses to skip, as there are in an intersection.

import ./pattern { Pattern, Period }
import ./span { Span }

// A member's position is its rank plus the offset.
pub data Selection { members: read Pattern, positions: read Pattern, offset: i128 }

pub fn Selection.is_empty(self) -> Bool { @members.is_empty() or @positions.is_empty() }

// The position of the least member that's at least n, whether it's picked or not.
pub fn Selection.position_of(self, n: i128) -> i128 { @members.rank_of(n) + @offset }

// The least picked member that's at least n.
pub fn Selection.first_from(self, n: i128) -> i128? {
  if @members.is_empty() { return none }
  position = try @positions.first_from(@position_of(n))
  @members.member_with_rank(position - @offset)
}

// The first run of picked members in the span, cut to fit it.
pub fn Selection.first_run_in(self, span: Span) -> Span? {
  start = try @first_from(span.start)
  if start >= span.end { return none }

  length = @members.steady_length(start, span.end - start)
  Span { start, end: start + @positions.steady_length(@position_of(start), length) }
}

// The runs in the span, or none if there are more than `most`.
pub fn Selection.runs(self, span: Span, most: Int) -> List<Span>? {
  var runs = List<Span>(), rest = span
  while @first_run_in(rest) is some(run) {
    if runs.size >= most { return none }
    runs.push(run)
    rest.start = run.end
  }

  runs
}

// Builds the picks, which have to repeat with this period, in time that goes by their runs.
pub fn Selection.pattern(self, period: Period) -> Pattern {
  runs = @runs(Span { start: 0, end: period }, period) else panic("each run has a number")
  Pattern.repeating(runs, period)
}
