// Arithmetic on remainders.

import ./pattern { Period }

// The least common multiple, which may not fit in an Int.
pub fn lcm(a: Period, b: Period) -> i128 { i128(a / a.gcd(b)) * b }

// Two moduli, which may share factors, prepared for the Chinese remainder theorem.
pub type Moduli {
  left: Period,
  right: Period,
  pub readonly gcd: Period,
  // Adding this multiple of left to a number adds gcd to its remainder by right.
  multiplier: Int,
}

// This is the extended Euclidean algorithm.
pub fn Moduli.new(left: Period, right: Period) -> Moduli {
  var larger: Int = left, smaller: Int = right
  var multiplier: i128 = 1, next_multiplier: i128 = 0
  while smaller > 0 {
    quotient = larger / smaller
    (larger, smaller) = (smaller, larger % smaller)
    (multiplier, next_multiplier) = (next_multiplier, multiplier - next_multiplier * quotient)
  }

  Moduli { left, right, gcd: larger, multiplier: Int(multiplier) }
}

// A number that's congruent to a by the left modulus and to b by the right one, if there is one.
pub fn Moduli.solve(self, a: i128, b: i128) -> i128? {
  if (b - a) % @gcd != 0 { return none }

  cycles = @right / @gcd
  steps = (((b - a) / @gcd).floor_mod(cycles) * @multiplier).floor_mod(cycles)
  a + steps * @left
}

// The least k >= 0 such that start + k * step has a remainder below `width`, if there is one.
pub fn steps_to_land(start: i128, step: Period, modulus: Period, width: Int) -> Int? {
  require width >= 1

  remainder = Int(start.floor_mod(modulus))
  if remainder < width { return 0 }

  low = modulus - remainder
  first_multiple_in(step % modulus, modulus, low, low + (width - 1))
}

// The least k such that k * step % modulus is in low..=high. Like Euclid's algorithm, it swaps the
// step and the modulus each time, so it takes a logarithmic number of calls.
fn first_multiple_in(step: Int, modulus: Int, low: Int, high: Int) -> Int? {
  require 0 <= step < modulus and 0 < low <= high < modulus
  decreases step

  if step == 0 { return none }
  if low.ceil_div(step) <= high / step { return low.ceil_div(step) }

  // The first lap steps over the range. Find the first lap that doesn't.
  laps = try first_multiple_in(modulus % step, step, step - high % step, step - low % step)
  Int((i128(laps) * modulus + high) / step)
}

// How many different remainders by the right modulus a number reaches, as left is added to it.
pub fn Moduli.orbit_size(self) -> Int { @right / @gcd }

// Which orbit n is in, and its place there. Adding the left modulus moves it on by one place, and
// adding the right one doesn't move it.
pub fn Moduli.place_in_orbit(self, n: i128) -> (Int, Int) {
  place = (n.floor_div(@gcd).floor_mod(@orbit_size()) * @multiplier).floor_mod(@orbit_size())
  (Int(n.floor_mod(@gcd)), Int(place))
}
