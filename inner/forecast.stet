// Says how far a search can skip without missing a number that's in both of two patterns.
//
// The meetings are divided among tracks, on each of which the next one can be worked out directly.
// A queue has the tracks in order of their next meetings, so passing an end or an exception only
// disturbs the tracks that had a meeting there.

import ./orbits { Orbits }
import ./pattern { Pattern, Period }
import ./remainders { steps_to_land }
import ./span { Span }

// About how many steps of a walk cost as much as one call of steps_to_land.
const steps_per_jump = 8

// With jumps, a track is where one run of each pattern overlap. Patterns with too many pairs of
// runs use orbits, where a track is the repeats of one member.
type Method = jumps(Jumps) | orbits(Orbits)

type Jumps { runs: List<Span>, period: Period, other_runs: List<Span>, other_period: Period }

// The indexes of two runs, or a member and 0.
type Track = (Int, Int)

// The track has no meeting before `next`, in the part that's still ahead.
data Entry { next: i128, track: Track }

fn is_earlier(a: Entry, b: Entry) -> Bool { a.next < b.next }

pub type Forecast {
  method: Method,
  pub readonly ahead: Span,
  // This leaves out the tracks that have no more meetings ahead.
  queue: Heap<Entry>,
}

// About how many steps of a walk it takes to make a forecast.
pub fn cost_of_forecast(pattern: Pattern, other: Pattern) -> i128 {
  min(cost_of_jumps(pattern, other), cost_of_orbits(pattern, other))
}

fn cost_of_jumps(pattern: Pattern, other: Pattern) -> i128 {
  i128(pattern.run_count()) * other.run_count() * steps_per_jump
}

fn cost_of_orbits(pattern: Pattern, other: Pattern) -> i128 {
  pattern.members_per_period() + other.members_per_period()
}

pub fn Forecast.new(pattern: Pattern, other: Pattern, ahead: Span) -> Forecast {
  if cost_of_orbits(pattern, other) < cost_of_jumps(pattern, other) {
    Forecast.by_orbits(pattern, other, ahead)
  } else {
    Forecast.by_jumps(pattern, other, ahead)
  }
}

pub fn Forecast.by_jumps(pattern: Pattern, other: Pattern, ahead: Span) -> Forecast {
  require not pattern.is_constant() and not other.is_constant()

  var forecast = Forecast.empty(
    :jumps(Jumps {
      runs: pattern.runs(),
      period: pattern.period,
      other_runs: other.runs(),
      other_period: other.period,
    }),
    ahead,
  )
  for run in 0..pattern.run_count() {
    for other_run in 0..other.run_count() { forecast.add((run, other_run)) }
  }

  forecast
}

pub fn Forecast.by_orbits(pattern: Pattern, other: Pattern, ahead: Span) -> Forecast {
  var forecast = Forecast.empty(:orbits(Orbits.new(pattern.period, other)), ahead)
  for member in pattern.members() { forecast.add((member, 0)) }
  forecast
}

fn Forecast.empty(take method: Method, ahead: Span) -> Forecast {
  Forecast { method, ahead, queue: Heap() }
}

fn Forecast.add(edit self, track: Track) {
  if @method.next_on(track, @ahead.start) is some(next) and next < @ahead.end {
    @queue.push(Entry { next: max(next, @ahead.start), track }, is_earlier)
  }
}

// Returns a number before which the patterns don't meet, from `from` on. It brings at most one
// track up to date, and skips nothing until they all are. So it costs about as much as a step of
// the walk, which can finish a short stretch without waiting for thousands of tracks to catch up.
pub fn Forecast.skip_from(edit self, from: i128) -> i128 {
  require @ahead.start <= from <= @ahead.end

  @ahead.start = from
  if @queue.peek() is some(first) and first.next < from {
    track = first.track
    _ = @queue.pop(is_earlier)
    @add(track)
  }

  max(from, @queue.peek()?.next else @ahead.end)
}

// A number that's no later than the track's first meeting from `from` on, or none if it has none.
fn Method.next_on(self, track: Track, from: i128) -> i128? {
  match self {
    :jumps(jumps) => next_overlap(
      jumps.runs[track.0],
      jumps.period,
      jumps.other_runs[track.1],
      jumps.other_period,
      from,
    )
    :orbits(orbits) => orbits.next_meeting(track.0, from)
  }
}

// The start of the first repeat of the run that ends after `from`, and overlaps a repeat of the
// other.
fn next_overlap(run: Span, period: Period, other: Span, other_period: Period, from: i128) -> i128? {
  start = run.start + ((from - run.end).floor_div(period) + 1) * period

  // These are the places where a run of this length can start, to hold a member of the other.
  target = Span { start: other.start - (run.length() - 1), end: other.end }
  width = Int(min(target.length(), other_period))
  start + i128(try steps_to_land(start - target.start, period, other_period, width)) * period
}
