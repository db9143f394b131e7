// Draws numbers of any size, and formulas for sets that are far too large to walk.

import random
import ./formulas { Formula }

// A number of any magnitude up to 2^bits.
pub fn magnitude(edit rng: random.Rng, bits: Int) -> Int { 1 + rng.below(1 << rng.below(bits + 1)) }

pub fn large_number(edit rng: random.Rng) -> Int {
  match rng.below(8) {
    0 => Int.min_value() + rng.below(3)
    1 => Int.max_value() - rng.below(3)
    2 | 3 | 4 => magnitude(edit rng, 62)
    else => -magnitude(edit rng, 62)
  }
}

// The periods are mostly multiples of `factor`, or close to one, so that they share a large factor
// or drift slowly past each other.
fn large_leaf(edit rng: random.Rng, factor: Int) -> Formula {
  period = match rng.below(4) {
    0 => magnitude(edit rng, 62)
    1 => factor + rng.below(3)
    else => factor * (1 + rng.below(6))
  }

  start = large_number(edit rng)
  step = if rng.below(2) == 0 { period } else { -period }
  match rng.below(5) {
    0 => :progression(start, step, none)
    1 => :progression(start, step, large_number(edit rng))
    2 => :cycle(start, rng.below(period), period)
    3 => :intersection(
      :cycle(start, rng.below(period), period),
      :progression(start, 1, large_number(edit rng)),
    )
    else => :listed([start, large_number(edit rng)])
  }
}

pub fn large_formula(edit rng: random.Rng, factor: Int) -> Formula {
  leaf = large_leaf(edit rng, factor)
  match rng.below(5) {
    0 => :complement(leaf)
    1 => :shifted(leaf, large_number(edit rng))
    2 => :excluding(leaf, [large_number(edit rng)])
    else => leaf
  }
}
