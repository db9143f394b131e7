// Finds where two patterns coincide between two ends, without building their intersection, whose
// period may be far longer than the span.

import ./forecast { Forecast, cost_of_forecast }
import ./pattern { Pattern }
import ./span { Span }

// One search serves all the stretches where its two patterns meet, from low to high, so that many
// ends and exceptions don't each pay for a forecast.
pub type Search {
  pub readonly pattern: read Pattern,
  pub readonly other: read Pattern,
  // The part that may still be asked about.
  ahead: Span,
  // Walking is quickest while the patterns meet often. Once it has wasted as much time as making a
  // forecast would take, it gets one.
  patience: i128,
  forecast: Forecast?,
}
  claim if @forecast is some(forecast) {
    forecast.ahead.end == @ahead.end and forecast.foresees_meetings(@pattern, @other)
  }

pub fn Search.new(pattern: Pattern, other: Pattern, span: Span) -> Search {
  claim result.pattern == pattern and result.other == other

  Search { pattern, other, ahead: span, patience: cost_of_forecast(pattern, other), forecast: none }
}

// The first number in the span that's in both patterns, with the rest of its run in `pattern`, cut
// to fit the span. Each call has to begin at or after the end of what the last one searched.
pub fn Search.first_run_in(edit self, span: Span) -> Span? {
  require span.start >= @ahead.start and span.end <= @ahead.end
  claim @pattern == old @pattern and @other == old @other
  claim every n in span.start..(result?.start else span.end) {
    not (@pattern.holds(n) and @other.holds(n))
  }

  claim if result is some(run) {
    run.start < run.end and run.is_inside(span) and @pattern.fills(run) and @other.holds(run.start)
  }

  claim if result is some(run) { run.end == span.end or not @pattern.holds(run.end) }

  var rest = span
  while not rest.is_empty() {
    invariant rest.start >= span.start and rest.end == span.end and span.end <= @ahead.end
    invariant @pattern == old @pattern and @other == old @other
    invariant if @forecast is some(forecast) {
      forecast.ahead.end == @ahead.end and forecast.foresees_meetings(@pattern, @other)
    }

    invariant every n in span.start..rest.start { not (@pattern.holds(n) and @other.holds(n)) }

    @ahead.start = rest.start
    if @patience < 0 and @forecast is none { @forecast = Forecast.new(@pattern, @other, @ahead) }
    if edit @forecast is some(forecast) { rest.start = forecast.skip_from(rest.start) }

    run = try @pattern.first_run_in(rest)
    member = try @other.first_from(run.start)
    if member < run.end { return Span { start: member, end: run.end } }
    if member >= span.end { return none }

    // Only patterns that aren't constant can miss each other like this.
    rest.start = member
    @patience -= 1
  }

  none
}
