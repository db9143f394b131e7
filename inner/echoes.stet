// Remembers where a pattern is the same as it is some distance further on.
//
// A dense pattern can echo itself for most of its period. Many selections from it ask about the
// same few distances, and this lets them share one walk of its runs.

import ./pattern { Pattern, Period, rank_steps }
import ./span { Span }

// An echo with fewer edges than this is as quick to walk again as to remember.
const fewest_edges_to_keep = 64

pub type Echoes {
  pub readonly pattern: read Pattern,
  // The long echoes that have been found at each distance, in order.
  known: Map<Period, List<Span>>,
}
  claim every distance, spans in @known {
    every span in spans { is_echo(@pattern, span, distance) }
  }

pub spec fn is_echo(pattern: Pattern, span: Span, distance: Int) -> Bool {
  every n in span.start..span.end { pattern.holds(n) == pattern.holds(n + distance) }
}

pub spec fn are_echoes_of(echoes: [Echoes], patterns: [Pattern]) -> Bool {
  echoes.size == patterns.size and every at in 0..echoes.size { echoes[at].pattern == patterns[at] }
}

pub fn Echoes.new(pattern: Pattern) -> Echoes {
  claim result.pattern == pattern

  Echoes { pattern, known: Map() }
}

// An echo that begins at `start`, and lasts until the first difference or for a period at least.
pub fn Echoes.from(edit self, start: i128, distance: Period) -> Span {
  claim @pattern == old @pattern and result.start == start and is_echo(@pattern, result, distance)
  claim if @pattern.holds(start) == @pattern.holds(start + distance) { result.end > start }

  edit spans = @known.get_or_insert(distance, [])
  at = spans.partition_point(span => span.end <= start)
  unknown = Span { start, end: spans.get(at)?.start else start + @pattern.period }
  difference = @pattern.first_difference(@pattern, unknown, distance)
  if difference is none and at < spans.size {
    spans[at].start = min(start, spans[at].start)
    return Span { start, end: spans[at].end }
  }

  echo = Span { start, end: difference else unknown.end }
  if @pattern.edge_count_in(echo) >= fewest_edges_to_keep { spans.insert(at, echo) }
  echo
}

// An echo has as many members as the numbers that it echoes.
pub proof fn echo_keeps_ranks(pattern: Pattern, echo: Span, distance: Int, n: Int) {
  require is_echo(pattern, echo, distance), echo.start <= n <= echo.end
  claim pattern.rank(n + distance) - pattern.rank(echo.start + distance)
    == pattern.rank(n) - pattern.rank(echo.start)
  decreases n - echo.start

  if n > echo.start {
    echo_keeps_ranks(pattern, echo, distance, n - 1)
    rank_steps(pattern, n - 1)
  }
}
