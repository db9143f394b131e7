// How far from 0 a picked or subdivided set may have its ends and exceptions, and the tests of
// whether a set does without any that are further. One that can't is refused as `TooFar`.

part of repeating

// A picked or subdivided set has no end or exception further from 0 than this. Each call can
// multiply a distance by nearly 2^63, so without a bound, a few of them would overflow.
const furthest_end: i128 = 1_000_000_000_000_000_000_000_000_000_000

// Whether the set follows its lowest pattern all the way up to n, whatever cuts it has there.
fn Layout.repeats_before(self, n: i128) -> Bool {
  claim result == @follows_outward(n, false)

  proof follows_throughout(self, 0)
  @agrees_with(@lowest, Span { start: @anchor(), end: n })
}

// Whether it follows its highest pattern from n on.
fn Layout.repeats_from(self, n: i128) -> Bool {
  claim result == @follows_outward(n, true)

  @agrees_with(@index_after(@pieces.size), Span { start: n, end: @pieces.last()?.start else n })
}

fn Layout.agrees_with(self, pattern: Size, span: Span) -> Bool {
  proved require pattern < @patterns.size
  claim result == every n in span.start..span.end { @holds(n) == @patterns[pattern].holds(n) }

  var start = span.start
  while start < span.end {
    invariant start >= span.start
      and every n in span.start..start { @holds(n) == @patterns[pattern].holds(n) }

    started = @pieces_through(start)
    proof follows_throughout(self, started)
    piece = Span { start, end: min(@pieces.get(started)?.start else span.end, span.end) }
    if @index_after(started) != pattern
        and @pattern_after(started).first_difference(@patterns[pattern], piece) is not none {
      return false
    }

    start = piece.end
  }

  true
}
