// Finds where two patterns coincide between two ends, without building their intersection, whose
// period may be far longer than the span.

import ./forecast { Forecast, cost_of_forecast }
import ./multiples { Integer }
import ./pattern { Pattern }
import ./span { Span }

// One search serves all the stretches where its two patterns meet, from low to high, so that many
// ends and exceptions don't each pay for a forecast.
pub type Search {
  pub readonly pattern: read Pattern,
  pub readonly other: read Pattern,
  // The part that may still be asked about.
  ahead: Span,
  // Walking is quickest while the patterns meet often. Once it has wasted as much time as making a
  // forecast would take, it gets one for each band.
  patience: i128,
  bands: List<Band>,
}
  claim @bands.is_empty() or are_bands(@bands, @pattern, @other, @ahead.end)

// Those of a pattern's runs that are about as wide as each other. No one forecast suits both wide
// and narrow runs: each meeting of a wide one would put thousands of tracks out of date, and the
// search would walk the narrow ones while those caught up.
type Band { runs: Pattern, forecast: Forecast }

spec fn Band.foresees(self, other: Pattern, end: Int) -> Bool {
  @forecast.ahead.end == end and @forecast.foresees_meetings(@runs, other)
}

spec fn are_bands(bands: [Band], pattern: Pattern, other: Pattern, end: Int) -> Bool {
  (every band in bands { band.foresees(other, end) }) and every n: Integer {
    if pattern.holds(n.value) {
      any band in bands { band.runs.holds(n.value) }
    }
  }
}

fn bands_of(pattern: Pattern, other: Pattern, ahead: Span) -> List<Band> {
  require not pattern.is_constant()
  claim are_bands(result, pattern, other, ahead.end)

  all_runs = pattern.runs()
  var classes = all_runs.map(width_class).sorted(), bands = List<Band>()
  classes.dedup()
  for done, class in classes {
    invariant every band in bands { band.foresees(other, ahead.end) }
    invariant every n: Integer {
      every run in all_runs {
        if classes[..done].has(width_class(run)) and run.repeats_at(n.value, pattern.period) {
          any band in bands { band.runs.holds(n.value) }
        }
      }
    }

    runs = Pattern.repeating(all_runs.filter(run => width_class(run) == class), pattern.period)
    bands.push(Band { forecast: Forecast.new(runs, other, ahead), runs })
  }

  bands
}

// Runs of one class are less than 8 times as wide as each other.
fn width_class(run: Span) -> Int { Int(run.length()).bit_width() / 3 }

// Returns a number before which the band doesn't meet the other pattern, from `from` on.
fn Band.skip_from(edit self, from: i128, other: ProofOnly<Pattern>) -> i128 {
  proved require @foresees(other, @forecast.ahead.end)
  claim @runs == old @runs and @foresees(other, old @forecast.ahead.end) and from <= result
  claim every n in from..@forecast.ahead.end {
    if @runs.holds(n) and other.holds(n) { result <= n }
  }

  // Even while its forecast is catching up, it can't meet before its next run.
  max(@forecast.skip_from(from), @runs.first_from(from) else panic("a band has runs"))
}

// Returns a number before which the patterns don't meet in the span.
fn Search.skip_in(edit self, span: Span) -> i128 {
  proved require not @bands.is_empty() and span.start <= span.end <= @ahead.end
  claim @pattern == old @pattern and @other == old @other and @ahead == old @ahead
  claim span.start <= result
    and every n in span.start..result { not (@pattern.holds(n) and @other.holds(n)) }

  var least = span.end
  for at in 0..@bands.size {
    invariant span.start <= least <= span.end and every i in 0..at {
      every n in span.start..least { not (@bands[i].runs.holds(n) and @other.holds(n)) }
    }

    least = min(least, @bands[at].skip_from(span.start, proof_only(@other)))
  }

  least
}

pub fn Search.new(pattern: Pattern, other: Pattern, span: Span) -> Search {
  claim result.pattern == pattern and result.other == other

  Search { pattern, other, ahead: span, patience: cost_of_forecast(pattern, other), bands: [] }
}

// The first number in the span that's in both patterns, with the rest of its run in `pattern`, cut
// to fit the span. Each call has to begin at or after the end of what the last one searched.
pub fn Search.first_run_in(edit self, span: Span) -> Span? {
  require span.start >= @ahead.start and span.end <= @ahead.end
  claim @pattern == old @pattern and @other == old @other
  claim every n in span.start..(result?.start else span.end) {
    not (@pattern.holds(n) and @other.holds(n))
  }

  claim if result is some(run) {
    run.start < run.end and run.is_inside(span) and @pattern.fills(run) and @other.holds(run.start)
  }

  claim if result is some(run) { run.end == span.end or not @pattern.holds(run.end) }

  var rest = span
  while not rest.is_empty() {
    invariant rest.start >= span.start and rest.end == span.end and span.end <= @ahead.end
    invariant @pattern == old @pattern and @other == old @other
    invariant @bands.is_empty() or are_bands(@bands, @pattern, @other, @ahead.end)
    invariant every n in span.start..rest.start { not (@pattern.holds(n) and @other.holds(n)) }

    @ahead.start = rest.start
    if @patience < 0 and @bands.is_empty() { @bands = bands_of(@pattern, @other, @ahead) }
    if not @bands.is_empty() { rest.start = @skip_in(rest) }

    run = try @pattern.first_run_in(rest)
    member = try @other.first_from(run.start)
    if member < run.end { return Span { start: member, end: run.end } }
    if member >= span.end { return none }

    // Only patterns that aren't constant can miss each other like this.
    rest.start = member
    @patience -= 1
  }

  none
}
