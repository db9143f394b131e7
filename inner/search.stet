// Finds where two patterns coincide between two ends, without building their intersection, whose
// period may be far longer than the span.

import ./pattern { Pattern }
import ./remainders { Moduli, steps_to_land }
import ./span { Span }

// About how many steps of a walk cost as much as one call of steps_to_land.
const steps_per_jump = 8

// The runs of `pattern` in the span that hold a member of `other`, in order, or none if there are
// more than `most`. A run is cut to fit the span, and may lack numbers that `other` lacks too.
pub fn runs_meeting(pattern: Pattern, other: Pattern, span: Span, most: Int) -> List<Span>? {
  // Walking is quickest while the patterns meet often. Once it has wasted as much time as the
  // cheaper of the other two methods would take, that one does the rest.
  cost_of_jumps = i128(pattern.run_count()) * other.run_count() * steps_per_jump
  cost_of_orbits = pattern.members_per_period() + other.members_per_period()
  var patience = min(cost_of_jumps, cost_of_orbits)
  var found = List<Span>(), rest = span
  while pattern.first_run_in(rest) is some(run) and other.first_from(run.start) is some(member) {
    if member < run.end {
      if found.size >= most { return none }
      found.push(run)
    } else {
      patience -= 1
    }

    rest.start = max(member, run.end)
    if patience < 0 {
      room = most - found.size
      if cost_of_orbits < cost_of_jumps {
        return found + try runs_by_orbits(pattern, other, rest, room)
      }

      return found + try runs_by_jumps(pattern, other, rest, room)
    }
  }

  found
}

// The same for a pattern that isn't constant, by jumping to the meetings of each pair of runs.
fn runs_by_jumps(pattern: Pattern, other: Pattern, span: Span, most: Int) -> List<Span>? {
  var found = List<Span>()
  for run in pattern.runs() {
    for target in starts_that_meet(other, run.length()) {
      // Begin with the first repeat of the run that ends after the span starts.
      var repeat =
        run.shifted(((span.start - run.end).floor_div(pattern.period) + 1) * pattern.period)
      width = Int(target.length())
      while steps_to_land(repeat.start - target.start, pattern.period, other.period, width)
          is some(steps) {
        repeat = repeat.shifted(i128(steps) * pattern.period)
        if repeat.start >= span.end { break }

        // A run that crosses an end of the span may only meet the other pattern outside it.
        inside = repeat.within(span)
        if other.first_run_in(inside) is not none {
          if found.size >= most { return none }
          found.push(inside)
        }

        repeat = repeat.shifted(pattern.period)
      }
    }
  }

  found.sort_by(run => run.start)
  found
}

// Where a run of this length has to start to hold a member of the pattern, as separate spans that
// cover one of the pattern's periods.
fn starts_that_meet(pattern: Pattern, length: i128) -> List<Span> {
  var starts = List<Span>()
  runs = pattern.runs()
  for at, run in runs {
    previous_end = if at == 0 { runs[runs.size - 1].end - pattern.period } else { runs[at - 1].end }
    starts.push(Span { start: max(run.start - length + 1, previous_end), end: run.end })
  }

  starts
}

// The same, for patterns with too many pairs of runs. The repeats of one member of `pattern` go
// round an orbit of remainders by the other's period. With the other's members sorted by their
// places in the orbits, those that it will meet come one after another.
fn runs_by_orbits(pattern: Pattern, other: Pattern, span: Span, most: Int) -> List<Span>? {
  moduli = Moduli.new(pattern.period, other.period)
  var targets =
    members_in(other, Span { start: 0, end: other.period }).map(n => moduli.place_in_orbit(n))
  targets.sort()

  // For the end of each run that's found, this has the run's first meeting.
  var starts = Map<i128, i128>()
  first_period = span.within(Span { start: span.start, end: span.start + pattern.period })
  for member in members_in(pattern, first_period) {
    (orbit, place) = moduli.place_in_orbit(member)
    first = targets.partition_point(target => target.0 < orbit)
    size = targets.partition_point(target => target.0 <= orbit) - first
    if size == 0 { continue }

    var passed = targets.partition_point(target => target < (orbit, place)) - first
    loop {
      steps = i128(passed / size) * moduli.orbit_size() + targets[first + passed % size].1 - place
      run = pattern.first_run_in(Span { start: member + steps * pattern.period, end: span.end })
        else break
      starts[run.end] = min(run.start, starts.get(run.end) else run.start)
      if starts.size > most { return none }
      passed += 1
    }
  }

  starts.map((end, start) => Span { start, end }).sorted_by(run => run.start)
}

fn members_in(pattern: Pattern, span: Span) -> List<i128> {
  var members = List<i128>(), from = span.start
  while pattern.first_from(from) is some(member) and member < span.end {
    members.push(member)
    from = member + 1
  }

  members
}
