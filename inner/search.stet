// Finds where two patterns coincide between two ends, without building their intersection, whose
// period may be far longer than the span.

import ./pattern { Pattern }
import ./remainders { steps_to_land }
import ./span { Span }

// About how many steps of a walk cost as much as one call of steps_to_land.
const steps_per_jump = 8

// The runs of `pattern` in the span that hold a member of `other`, in order, or none if there are
// more than `most`. A run is cut to fit the span, and may lack numbers that `other` lacks too.
pub fn runs_meeting(pattern: Pattern, other: Pattern, span: Span, most: Int) -> List<Span>? {
  // Walking is quickest while the patterns meet often. Once it has wasted as much time as a jump
  // for each pair of runs would take, the rest is done by jumps.
  var patience = i128(pattern.run_count()) * other.run_count() * steps_per_jump
  var found = List<Span>(), rest = span
  while pattern.first_run_in(rest) is some(run) and other.first_from(run.start) is some(member) {
    if member < run.end {
      if found.size >= most { return none }
      found.push(run)
    } else {
      patience -= 1
    }

    rest.start = max(member, run.end)
    if patience < 0 {
      return found + try runs_by_jumps(pattern, other, rest, most - found.size)
    }
  }

  found
}

// The same for a pattern that isn't constant, in time that doesn't depend on the span's length.
fn runs_by_jumps(pattern: Pattern, other: Pattern, span: Span, most: Int) -> List<Span>? {
  var found = List<Span>()
  for run in pattern.runs() {
    for target in starts_that_meet(other, run.length()) {
      // Begin with the first repeat of the run that ends after the span starts.
      var repeat =
        run.shifted(((span.start - run.end).floor_div(pattern.period) + 1) * pattern.period)
      width = Int(target.length())
      while steps_to_land(repeat.start - target.start, pattern.period, other.period, width)
          is some(steps) {
        repeat = repeat.shifted(i128(steps) * pattern.period)
        if repeat.start >= span.end { break }

        // A run that crosses an end of the span may only meet the other pattern outside it.
        inside = repeat.within(span)
        if other.first_run_in(inside) is not none {
          if found.size >= most { return none }
          found.push(inside)
        }

        repeat = repeat.shifted(pattern.period)
      }
    }
  }

  found.sort_by(run => run.start)
  found
}

// Where a run of this length has to start to hold a member of the pattern, as separate spans that
// cover one of the pattern's periods.
fn starts_that_meet(pattern: Pattern, length: i128) -> List<Span> {
  var starts = List<Span>()
  runs = pattern.runs()
  for at, run in runs {
    previous_end = if at == 0 { runs[runs.size - 1].end - pattern.period } else { runs[at - 1].end }
    starts.push(Span { start: max(run.start - length + 1, previous_end), end: run.end })
  }

  starts
}
