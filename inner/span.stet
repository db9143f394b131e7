import ./multiples { modulo }

// The integers from start up to end, without end itself. It's empty unless start < end.
//
// These are i128s, since shifting a set can move its ends beyond the range of an Int. It would
// take 2^63 shifts to get near the end of an i128.
pub data Span { start: i128, end: i128 }

pub fn Span.length(self) -> i128 { max(@end - @start, 0) }

pub fn Span.is_empty(self) -> Bool { @end <= @start }

// Whether n is in the span, once that's moved by some multiple of the period.
pub spec fn Span.repeats_at(self, n: Int, period: Int) -> Bool {
  period > 0 and modulo(n - @start, period) < @end - @start
}

pub spec fn Span.is_inside(self, other: Span) -> Bool {
  other.start <= @start and @end <= other.end
}

// The first number from the span's start on that's a whole number of periods from n.
pub spec fn Span.place_of(self, n: Int, period: Int) -> Int { @start + modulo(n - @start, period) }

pub proof fn place_is_congruent(span: Span, n: Int, period: Int) {
  require period > 0
  claim (n - span.place_of(n, period)) % period == 0
}
