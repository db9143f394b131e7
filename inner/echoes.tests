import random

test "an echo ends at the first difference, whatever was asked before" (seed: u64) {
  var rng = random.new(seed)
  period = 2 * (100 + rng.below(400))
  teeth = List.filled_by(period / 2, at => Span { start: 2 * at, end: 2 * at + 1 })
  extras = List.filled_by(1 + rng.below(4), _ => {
    start = rng.below(period)
    Span { start, end: start + 2 }
  })

  pattern = Pattern.repeating(teeth + extras, period)
  var echoes = Echoes.new(pattern)
  for _ in 0..40 {
    (start, distance) = (rng.below(2 * period), 1 + rng.below(4))
    var end = start
    while pattern.has(end) == pattern.has(end + distance) { end += 1 }
    expect echoes.from(start, distance) == Span { start, end }
  }
}
