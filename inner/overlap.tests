import random
import ./samples { Sample, all_samples, plain_period }

fn expect_exact(a: Sample, b: Sample) {
  common = a.period * b.period
  overlap = Overlap.of(a.pattern(), b.pattern())
  expect overlap.is_empty() == not common.any_below(n => a.has(n) and b.has(n))
  expect overlap.period() == plain_period(common, n => a.has(n) and b.has(n))

  both = overlap.pattern()
  expect both.period == overlap.period()
  expect every n in 0..common { both.has(n) == (a.has(n) and b.has(n)) }
}

test "every pair of small patterns is intersected exactly" {
  samples = all_samples(6)
  for a in samples {
    for b in samples { expect_exact(a, b) }
  }
}

test "so are longer patterns whose periods share a factor" (seed: u64) {
  var rng = random.new(seed)
  for _ in 0..20 {
    factor = 2 + rng.below(7)
    expect_exact(structured_sample(edit rng, factor), structured_sample(edit rng, factor))
  }
}

// Each remainder by the factor gets a period of its own, so that intersections often have a shorter
// period than the patterns do.
fn structured_sample(edit rng: random.Rng, factor: Int) -> Sample {
  cycles = 1 + rng.below(6)
  var mask = 0
  for remainder in 0..factor {
    period = cycles.gcd(1 + rng.below(6))
    bits = rng.below(1 << period)
    for cycle in 0..cycles {
      mask |= ((bits >> (cycle % period)) & 1) << (cycle * factor + remainder)
    }
  }

  Sample { period: factor * cycles, mask }
}

fn one_in(period: Period, member: Int) -> Pattern {
  Pattern.repeating([Span { start: member, end: member + 1 }], period)
}

test "long periods aren't walked" {
  evens = one_in(2, 0)
  huge = 1_000_000_000_000_000_000
  expect Overlap.of(evens, one_in(huge, 1).complement()).pattern() == evens
  expect Overlap.of(evens, one_in(huge, 0).complement()).period() == huge
  expect Overlap.of(one_in(huge, 0), one_in(huge + 1, 5)).period() == i128(huge) * (huge + 1)
  expect Overlap.of(one_in(1_000_000_007, 3), one_in(998_244_353, 3)).pattern()
    == one_in(1_000_000_007 * 998_244_353, 3)
}
