// Definitions and lemmas for the proof that a forecast skips no meeting.

part of forecast

spec fn Method.is_on(self, track: Track, n: Int) -> Bool {
  match self {
    :jumps(jumps) => 0 <= track.0 < jumps.runs.size
      and 0 <= track.1 < jumps.clusters.size
      and jumps.runs[track.0].repeats_at(n, jumps.period)
      and jumps.clusters[track.1].repeats_at(n, jumps.other_period)
    :orbits(orbits) => orbits.is_meeting(track.0, n)
  }
}

proof fn widened_has_start(run: Span, widened: Span, n: Int, start: Int, period: Int) {
  require run.repeats_at(n, period),
    widened.end == run.end,
    0 <= n - start <= run.start - widened.start
  claim widened.repeats_at(start, period)
}
