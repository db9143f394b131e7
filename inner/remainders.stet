// Arithmetic on remainders.

import ./pattern { Period }

// The least common multiple, which may not fit in an Int.
pub fn lcm(a: Period, b: Period) -> i128 { i128(a / a.gcd(b)) * b }

// Two moduli, which may share factors, prepared for the Chinese remainder theorem.
pub type Moduli {
  left: Period,
  right: Period,
  pub readonly gcd: Period,
  // Adding this multiple of left to a number adds gcd to its remainder by right.
  multiplier: Int,
}

// This is the extended Euclidean algorithm.
pub fn Moduli.new(left: Period, right: Period) -> Moduli {
  var larger: Int = left, smaller: Int = right
  var multiplier: i128 = 1, next_multiplier: i128 = 0
  while smaller > 0 {
    quotient = larger / smaller
    (larger, smaller) = (smaller, larger % smaller)
    (multiplier, next_multiplier) = (next_multiplier, multiplier - next_multiplier * quotient)
  }

  Moduli { left, right, gcd: larger, multiplier: Int(multiplier) }
}

// A number that's congruent to a by the left modulus and to b by the right one, if there is one.
pub fn Moduli.solve(self, a: i128, b: i128) -> i128? {
  if (b - a) % @gcd != 0 { return none }

  cycles = @right / @gcd
  steps = (((b - a) / @gcd).floor_mod(cycles) * @multiplier).floor_mod(cycles)
  a + steps * @left
}
