import ./samples { Sample, all_samples, plain_period }

test "a pattern has its members, at its shortest period" {
  for sample in all_samples(12) {
    pattern = sample.pattern()
    expect pattern.period == plain_period(sample.period, n => sample.has(n))
    expect every n in -13..13 { pattern.has(n) == sample.has(n) }
  }
}

test "patterns are == exactly when they have the same members" {
  samples = all_samples(6)
  for a in samples {
    for b in samples {
      expect (a.pattern() == b.pattern()) == every n in 0..30 { a.has(n) == b.has(n) }
    }
  }
}

type Near = Int where -30 <= it <= 30
type ShortLength = Int where -1 <= it <= 8
type ShortPeriod = Int where 1 <= it <= 24

test "spans may lie anywhere, be empty or overlap" (
  parts: List<(Near, ShortLength)>,
  period: ShortPeriod,
) {
  spans = parts.map(((start, length)) => Span { start, end: start + length })
  pattern = Pattern.repeating(spans, period)
  for n in 0..period {
    expect pattern.has(n) == parts.any(((start, length)) => (n - start).floor_mod(period) < length)
  }
}

test "a complement and a shift are stored as if they'd been built directly" {
  for sample in all_samples(7) {
    pattern = sample.pattern()
    expect pattern.complement() == Sample { ..sample, mask: ~sample.mask }.pattern()
    for distance in -8..8 {
      mask = range_mask(sample.period, n => sample.has(n - distance))
      expect pattern.shifted(distance) == Sample { ..sample, mask }.pattern()
    }
  }
}

test "a subdivided pattern is stored as if it had been built directly" {
  for sample in all_samples(7) {
    for factor in 1..=6 {
      period = sample.period * factor
      mask = range_mask(period, n => sample.has(n / factor))
      expected = Sample { period, mask }.pattern()
      expect sample.pattern().subdivided(factor) == expected
      expect sample.pattern().subdivided_period(factor) == expected.period
    }
  }
}

fn range_mask(period: Int, has: fn(Int) -> Bool) -> Int {
  var mask = 0
  for n in 0..period {
    if has(n) { mask |= 1 << n }
  }

  mask
}

test "the longest period doesn't overflow" {
  longest = Int.max_value()
  pattern = Pattern.repeating([Span { start: -2, end: 3 }], longest)
  expect pattern.period == longest
  expect pattern.has(longest) and pattern.has(i128(longest) + 2) and not pattern.has(longest - 3)
  expect pattern.shifted(Int.min_value()) == pattern.shifted(-1)
}

test "counts and first runs agree with a walk" {
  for sample in all_samples(6) {
    pattern = sample.pattern()
    for start in -7..7 {
      var members = List<Int>(), edges = 0
      for end in start..start + 15 {
        span = Span { start, end }
        expect pattern.count(span) == members.size
        expect pattern.first_run_in(span) == first_run_of(members)
        expect pattern.edge_count_in(span) == edges
        if sample.has(end) { members.push(end) }
        if sample.has(end) != sample.has(end + 1) { edges += 1 }
      }
    }
  }
}

fn first_run_of(members: [Int]) -> Span? {
  start = try members.first()
  var end = start
  while members.has(end) { end += 1 }
  Span { start, end }
}

test "a pattern can be rebuilt from its runs" {
  for sample in all_samples(8) {
    pattern = sample.pattern()
    if pattern.period > 1 {
      expect Pattern.repeating(pattern.runs(), pattern.period) == pattern
    }
  }
}

test "the first difference in a span is the one that a walk finds" {
  samples = all_samples(5)
  patterns = samples.map(sample => sample.pattern())
  for i, a in samples {
    for j, b in samples {
      for start in -2..3 {
        for end in [start, start + 1, start + 2, start + 3, start + 5, start + 7, start + 40] {
          expect patterns[i].first_difference(patterns[j], Span { start, end })
            == plain_difference(a, b, start, end)
        }
      }
    }
  }
}

fn plain_difference(a: Sample, b: Sample, start: Int, end: Int) -> i128? {
  for n in start..end {
    if a.has(n) != b.has(n) { return n }
  }

  none
}

// Fibonacci words agree for as long as any two different patterns can.
test "patterns that differ as late as possible are told apart" {
  var shorter: List<Int> = [2], longer: List<Int> = [2, 3]
  for _ in 0..10 {
    (shorter, longer) = (longer, longer + shorter)
    (a, b) = (with_gaps(shorter), with_gaps(longer))
    expect a.first_difference(b, Span { start: 0, end: a.period + b.period }) is not none
  }
}

fn with_gaps(gaps: [Int]) -> Pattern {
  spans =
    List.filled_by(gaps.size, at => Span { start: gaps[..at].sum(), end: gaps[..at].sum() + 1 })
  Pattern.repeating(spans, gaps.sum())
}
