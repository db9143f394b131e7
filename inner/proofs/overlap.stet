// Definitions and lemmas for the proof that two patterns are intersected exactly.

part of overlap

// Whether n is in a repeat of both runs, and the inner one's starts no earlier.
spec fn starts_inside(
  outer: Span,
  inner: Span,
  n: Int,
  outer_period: Int,
  inner_period: Int,
) -> Bool {
  outer.repeats_at(n, outer_period)
    and inner.repeats_at(n, inner_period)
    and modulo(n - outer.start, outer_period) >= modulo(n - inner.start, inner_period)
}

// Where in the outer run the inner one starts, in the repeats that hold n.
spec fn meeting_place(
  outer: Span,
  inner: Span,
  n: Int,
  outer_period: Int,
  inner_period: Int,
) -> Int {
  outer.place_of(n, outer_period) - modulo(n - inner.start, inner_period)
}

spec fn are_twins(a: Int, b: Int, p: Int, q: Int) -> Bool {
  p > 0 and q > 0 and (a - b) % p == 0 and (a - b) % q == 0
}

// Whether the span has a number with the same two remainders as n.
spec fn has_twin(span: Span, n: Int, p: Int, q: Int) -> Bool {
  any twin in span.start..span.end { are_twins(n, twin, p, q) }
}

proof fn repeats_by_divisor(span: Span, n: Int, period: Int, divisor: Int) {
  require divisor > 0, span.repeats_at(n, period), period % divisor == 0
  claim span.repeats_at(n, divisor)

  place_is_congruent(span, n, period)
}

// Moving a run's start and end up to the next samples passes over no sample.
proof fn moving_keeps_samples(samples: Pattern, run: Span, moved: Span, n: Int, period: Int) {
  require period > 0, period % samples.period == 0, samples.holds(n)
  require run.start <= moved.start, every m in run.start..moved.start { not samples.holds(m) }
  require run.end <= moved.end, every m in run.end..moved.end { not samples.holds(m) }
  claim moved.repeats_at(n, period) == run.repeats_at(n, period)

  place = run.place_of(n, period)
  repeats_itself(samples, n, place)
}

proof fn twin_repeats(span: Span, n: Int, moduli: Moduli) {
  require has_twin(span, n, moduli.left, moduli.right)
    or has_twin(span, n, moduli.right, moduli.left)
  claim span.repeats_at(n, moduli.lcm())

  prove every twin in span.start..span.end {
    if are_twins(n, twin, moduli.left, moduli.right)
        or are_twins(n, twin, moduli.right, moduli.left) {
      span.repeats_at(n, moduli.lcm())
    }
  }
}

// A span that's whole periods from a part of a run is all members too.
proof fn copy_is_filled(pattern: Pattern, run: Span, from: Int, span: Span) {
  require pattern.fills(run), run.start <= from, span.end - span.start <= run.end - from
  require (span.start - from) % pattern.period == 0
  claim pattern.fills(span)

  prove every n in span.start..span.end { pattern.holds(n) } by {
    repeats_itself(pattern, n, from + (n - span.start))
  }
}

proof fn place_has_remainder(moduli: Moduli, outer: Span, inner: Span, n: Int) {
  claim modulo(meeting_place(outer, inner, n, moduli.left, moduli.right), moduli.gcd)
    == modulo(inner.start, moduli.gcd)

  place = meeting_place(outer, inner, n, moduli.left, moduli.right)
  place_is_congruent(outer, n, moduli.left)
  agree_by_gcd(moduli, n - modulo(n - inner.start, moduli.right), place, inner.start)
  same_remainder(inner.start, place, moduli.gcd)
}

proof fn overlap_has_twin(moduli: Moduli, outer: Span, inner: Span, n: Int, overlap: Span) {
  require starts_inside(outer, inner, n, moduli.left, moduli.right)
  require (overlap.start - meeting_place(outer, inner, n, moduli.left, moduli.right)) % moduli.left
    == 0
  require (overlap.start - inner.start) % moduli.right == 0
  require overlap.end - overlap.start == min(
    outer.end - meeting_place(outer, inner, n, moduli.left, moduli.right),
    inner.end - inner.start,
  )
  claim has_twin(overlap, n, moduli.left, moduli.right)

  prove are_twins(
    n,
    overlap.start + modulo(n - inner.start, moduli.right),
    moduli.left,
    moduli.right,
  )
}
