// Says how far a search can skip without missing a number that's in both of two patterns.
//
// The meetings are divided among tracks, on each of which the next one can be worked out directly.
// A queue has the tracks in order of their next meetings, so passing an end or an exception only
// disturbs the tracks that had a meeting there.

part proofs/forecast

import ./multiples { Integer, modulo, quotient }
import ./orbits { Orbits }
import ./pattern { Pattern, Period }
import ./remainders { steps_to_land }
import ./span { Span }

// About how many steps of a walk cost as much as one call of steps_to_land.
const steps_per_jump = 8

// With jumps, a track is where one run of the pattern overlaps one cluster of the other's runs.
// Patterns with too many such pairs use orbits, where a track is the repeats of one member.
type Method = jumps(Jumps) | orbits(Orbits)

type Jumps { runs: List<Span>, period: Period, clusters: List<Span>, other_period: Period }

// The indexes of a run and a cluster, or a member and 0.
type Track = (Int, Int)

// The track has no meeting before `next`, in the part that's still ahead.
data Entry { next: i128, track: Track }

fn is_earlier(a: Entry, b: Entry) -> Bool { a.next < b.next }

pub type Forecast {
  method: Method,
  pub readonly ahead: Span,
  // This leaves out the tracks that have no more meetings ahead.
  queue: Heap<Entry>,
}
  claim is_heap(@queue.items(), is_earlier)

// Whether n is on a track that's queued for n or earlier, so that it won't be skipped.
pub spec fn Forecast.foresees(self, n: Int) -> Bool {
  any entry in @queue.items() { entry.next <= n and @method.is_on(entry.track, n) }
}

pub spec fn Forecast.foresees_meetings(self, pattern: Pattern, other: Pattern) -> Bool {
  every n in @ahead.start..@ahead.end {
    if pattern.holds(n) and other.holds(n) { @foresees(n) }
  }
}

// About how many steps of a walk it takes to make a forecast, at most.
pub fn cost_of_forecast(pattern: Pattern, other: Pattern) -> i128 {
  min(cost_of_jumps(pattern, other.run_count()), cost_of_orbits(pattern, other))
}

fn cost_of_jumps(pattern: Pattern, cluster_count: Int) -> i128 {
  i128(pattern.run_count()) * cluster_count * steps_per_jump
}

fn cost_of_orbits(pattern: Pattern, other: Pattern) -> i128 {
  pattern.members_per_period() + other.members_per_period()
}

pub fn Forecast.new(pattern: Pattern, other: Pattern, ahead: Span) -> Forecast {
  claim result.ahead == ahead and result.foresees_meetings(pattern, other)

  if cost_of_orbits(pattern, other) < cost_of_jumps(pattern, clusters_for(pattern, other).size) {
    Forecast.by_orbits(pattern, other, ahead)
  } else {
    Forecast.by_jumps(pattern, other, ahead)
  }
}

pub fn Forecast.by_jumps(pattern: Pattern, other: Pattern, ahead: Span) -> Forecast {
  require not pattern.is_constant() and not other.is_constant()
  claim result.ahead == ahead and result.foresees_meetings(pattern, other)

  (runs, clusters) = (pattern.runs(), clusters_for(pattern, other))
  jumps = Jumps { runs, period: pattern.period, clusters, other_period: other.period }
  var forecast = Forecast.empty(:jumps(jumps), ahead)
  for run in 0..runs.size {
    invariant every n in ahead.start..ahead.end {
      every done in 0..run {
        if runs[done].repeats_at(n, pattern.period) and other.holds(n) { forecast.foresees(n) }
      }
    }

    spec before = forecast
    for cluster in 0..clusters.size {
      invariant every n in ahead.start..ahead.end {
        if before.foresees(n) { forecast.foresees(n) }
      }

      invariant every n in ahead.start..ahead.end {
        every done in 0..cluster {
          if runs[run].repeats_at(n, pattern.period)
              and clusters[done].repeats_at(n, other.period) {
            forecast.foresees(n)
          }
        }
      }

      forecast.add((run, cluster))
    }
  }

  forecast
}

// The other's runs, joined across the gaps that no run of the pattern could fit in. A run that
// overlaps a cluster is then sure to meet it, and disturbs one track however many runs it covers.
fn clusters_for(pattern: Pattern, other: Pattern) -> List<Span> {
  claim every run in other.runs() {
    any cluster in result { run.is_inside(cluster) }
  }

  runs = other.runs()
  shortest = pattern.runs().map(run => run.length()).min() else return runs
  var clusters = List<Span>()
  for run in runs {
    if clusters.last() is some(last) and last.end <= run.start < last.end + shortest {
      clusters[clusters.size - 1].end = run.end
    } else {
      clusters.push(run)
    }

    prove run.is_inside(clusters[clusters.size - 1])
  }

  clusters
}

pub fn Forecast.by_orbits(pattern: Pattern, other: Pattern, ahead: Span) -> Forecast {
  claim result.ahead == ahead and result.foresees_meetings(pattern, other)

  var forecast = Forecast.empty(:orbits(Orbits.new(pattern.period, other)), ahead)
  members = pattern.members()
  for done, member in members {
    invariant every n in ahead.start..ahead.end {
      if members[..done].has(modulo(n, pattern.period)) and other.holds(n) { forecast.foresees(n) }
    }

    forecast.add((member, 0))
  }

  prove every n in ahead.start..ahead.end {
    if pattern.holds(n) { members.has(modulo(n, pattern.period)) }
  }

  forecast
}

fn Forecast.empty(take method: Method, ahead: Span) -> Forecast {
  Forecast { method, ahead, queue: Heap() }
}

fn Forecast.add(edit self, track: Track) {
  claim @ahead == old @ahead and identical(@method, old @method)
  claim every n in @ahead.start..@ahead.end {
    if (old self).foresees(n) or @method.is_on(track, n) { @foresees(n) }
  }

  if @method.next_on(track, @ahead.start) is some(next) and next < @ahead.end {
    @queue.push(Entry { next: max(next, @ahead.start), track }, is_earlier)
  }
}

// Returns a number before which the patterns don't meet, from `from` on. It brings at most one
// track up to date, and skips nothing until they all are. So it costs about as much as a step of
// the walk, which can finish a short stretch without waiting for thousands of tracks to catch up.
pub fn Forecast.skip_from(edit self, from: i128) -> i128 {
  require @ahead.start <= from <= @ahead.end
  claim @ahead == Span { start: from, end: old @ahead.end } and from <= result
  claim every n in from..@ahead.end {
    if (old self).foresees(n) { @foresees(n) and result <= n }
  }

  @ahead.start = from
  if @queue.peek() is some(first) and first.next < from {
    track = first.track
    _ = @queue.pop(is_earlier)
    @add(track)
  }

  // No other track meets before the one at the head of the queue.
  proof heap_root_is_minimum(@queue.items(), is_earlier)
  max(from, @queue.peek()?.next else @ahead.end)
}

// A number that's no later than the track's first meeting from `from` on, or none if it has none.
fn Method.next_on(self, track: Track, from: i128) -> i128? {
  claim every n: i128 {
    if n >= from and @is_on(track, n) { result is some(next) and next <= n }
  }

  match self {
    :jumps(jumps) => next_overlap(
      jumps.runs[track.0],
      jumps.period,
      jumps.clusters[track.1],
      jumps.other_period,
      from,
    )
    :orbits(orbits) => orbits.next_meeting(track.0, from)
  }
}

// The start of the first repeat of the run that ends after `from`, and overlaps a repeat of the
// other.
fn next_overlap(run: Span, period: Period, other: Span, other_period: Period, from: i128) -> i128? {
  claim every n: i128 {
    if n >= from and run.repeats_at(n, period) and other.repeats_at(n, other_period) {
      result is some(next) and next <= n
    }
  }

  laps = (from - run.end).floor_div(period) + 1
  start = run.start + laps * period

  // These are the places where a run of this length can start, to hold a member of the other.
  target = Span { start: other.start - (run.length() - 1), end: other.end }
  width = Int(min(target.length(), other_period))
  jump = steps_to_land(start - target.start, period, other_period, width)
  prove every n: i128 {
    if n >= from and run.repeats_at(n, period) and other.repeats_at(n, other_period) {
      jump is some(steps) and start + steps * period <= n
    }
  } by {
    k = Integer { value: quotient(n - run.start, period) - laps }
    widened_has_start(other, target, n, start + k.value * period, other_period)
  }

  start + i128(try jump) * period
}
