// Small patterns for tests. Bit r of a mask says whether the remainder r is a member.

import ./pattern { Pattern }
import ./span { Span }

pub data Sample { period: Int, mask: Int }

pub fn Sample.has(self, n: Int) -> Bool { (@mask >> n.floor_mod(@period)) & 1 == 1 }

pub fn Sample.pattern(self) -> Pattern {
  var spans = List<Span>()
  for n in 0..@period {
    if @has(n) { spans.push(Span { start: n, end: n + 1 }) }
  }

  Pattern.repeating(spans, @period)
}

// Every pattern with a period up to this one.
pub fn all_samples(max_period: Int) -> List<Sample> {
  var samples = List<Sample>()
  for period in 1..=max_period {
    for mask in 0..(1 << period) { samples.push(Sample { period, mask }) }
  }

  samples
}

// Finds the shortest period of something that's known to repeat with this one, by trying each.
pub fn plain_period(known: Int, has: fn(Int) -> Bool) -> Int {
  for period in 1..known {
    if known % period == 0 and known.all_below(n => has(n) == has(n + period)) { return period }
  }

  known
}
