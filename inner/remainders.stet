// Arithmetic on remainders.

import ./multiples { combination_is_multiple, multiple_of_multiple, product_is_multiple }
import ./pattern { Period }

// The least common multiple, which may not fit in an Int.
pub fn lcm(a: Period, b: Period) -> i128 {
  claim result >= max(a, b)

  Moduli.new(a, b).lcm()
}

// Two moduli, which may share factors, prepared for the Chinese remainder theorem.
pub type Moduli {
  pub readonly left: Period,
  pub readonly right: Period,
  pub readonly gcd: Period,
  // Adding this multiple of left to a number adds gcd to its remainder by right.
  multiplier: Int,
}
  claim @left % @gcd == 0 and @right % @gcd == 0
  claim (@multiplier * @left - @gcd) % @right == 0

pub fn Moduli.new(left: Period, right: Period) -> Moduli {
  claim result.left == left and result.right == right

  (gcd, x, y) = extended_gcd(left, right)
  proof product_is_multiple(-y, right)
  Moduli { left, right, gcd, multiplier: Int(x) }
}

// Euclid's algorithm, which also says how to make the gcd from multiples of the two numbers.
fn extended_gcd(a: Period, b: Int) -> (Period, i128, i128) {
  require b >= 0
  claim a % result.0 == 0 and b % result.0 == 0
  claim result.0 == result.1 * a + result.2 * b
  decreases b

  if b == 0 { return (a, 1, 0) }

  // allow(deep-input): Euclid's algorithm takes at most 92 calls on Ints.
  (gcd, x, y) = extended_gcd(b, a % b)
  proof combination_is_multiple(a / b, b, 1, a % b, gcd)
  (gcd, y, x - y * (a / b))
}

pub fn Moduli.lcm(self) -> i128 {
  claim result == @right / @gcd * @left and result >= max(@left, @right)
  claim result % @left == 0 and result % @right == 0

  proof lcm_is_common(self)
  i128(@orbit_size()) * @left
}

proof fn lcm_is_common(moduli: Moduli) {
  claim moduli.right / moduli.gcd >= 1 and moduli.left / moduli.gcd >= 1
  claim moduli.right / moduli.gcd * moduli.left == moduli.left / moduli.gcd * moduli.right
  claim moduli.right / moduli.gcd * moduli.left % moduli.left == 0
  claim moduli.right / moduli.gcd * moduli.left % moduli.right == 0

  (left, right, gcd) = (moduli.left, moduli.right, moduli.gcd)
  prove left == left / gcd * gcd and right == right / gcd * gcd
  product_is_multiple(right / gcd, left)
  product_is_multiple(left / gcd, right)
}

// The common multiples of the moduli are the multiples of their lcm.
pub proof fn multiple_of_both(moduli: Moduli, n: Int) {
  claim (n % moduli.left == 0 and n % moduli.right == 0) == (n % moduli.lcm() == 0)

  (left, right, gcd, x) = (moduli.left, moduli.right, moduli.gcd, moduli.multiplier)
  lcm_is_common(moduli)
  size = right / gcd
  if n % left == 0 and n % right == 0 {
    y = (x * left - gcd) / right
    prove x * left - gcd == y * right and right == size * gcd
    prove n == n / left * left and n == n / right * right
    prove n * gcd == x * left * (n / right * right) - y * right * (n / left * left)
    prove n * gcd == (x * (n / right) - y * (n / left)) * (size * left) * gcd
    prove n == (x * (n / right) - y * (n / left)) * (size * left)
    product_is_multiple(x * (n / right) - y * (n / left), size * left)
  } else if n % (size * left) == 0 {
    multiple_of_multiple(n, size * left, left)
    multiple_of_multiple(n, size * left, right)
  }
}

// A number that's congruent to a by the left modulus and to b by the right one, if there is one.
pub fn Moduli.solve(self, a: i128, b: i128) -> i128? {
  claim if result is some(n) { (n - a) % @left == 0 and (n - b) % @right == 0 }
  claim if result is none {
    every n: i128 { (n - a) % @left != 0 or (n - b) % @right != 0 }
  }

  if (b - a) % @gcd != 0 {
    prove every n: i128 { (n - a) % @left != 0 or (n - b) % @right != 0 } by {
      agree_by_gcd(self, n, a, b)
    }

    return none
  }

  gaps = (b - a) / @gcd
  size = @orbit_size()
  reduced = gaps.floor_mod(size)
  steps = (reduced * @multiplier).floor_mod(size)
  proof product_is_multiple(steps, @left)
  proof steps_close_gaps(self, gaps, reduced, steps)
  a + steps * @left
}

pub proof fn agree_by_gcd(moduli: Moduli, n: Int, a: Int, b: Int) {
  claim if (n - a) % moduli.left == 0 and (n - b) % moduli.right == 0 { (b - a) % moduli.gcd == 0 }

  if (n - a) % moduli.left == 0 and (n - b) % moduli.right == 0 {
    multiple_of_multiple(n - a, moduli.left, moduli.gcd)
    multiple_of_multiple(n - b, moduli.right, moduli.gcd)
    combination_is_multiple(1, n - a, -1, n - b, moduli.gcd)
  }
}

proof fn steps_close_gaps(moduli: Moduli, gaps: Int, reduced: Int, steps: Int) {
  require moduli.right / moduli.gcd > 0
  require reduced == gaps.floor_mod(moduli.right / moduli.gcd)
  require steps == (reduced * moduli.multiplier).floor_mod(moduli.right / moduli.gcd)
  claim (steps * moduli.left - gaps * moduli.gcd) % moduli.right == 0

  (left, right, gcd, multiplier) = (moduli.left, moduli.right, moduli.gcd, moduli.multiplier)
  size = right / gcd
  i = gaps.floor_div(size)
  j = (reduced * multiplier).floor_div(size)
  prove right == size * gcd and left == left / gcd * gcd
  prove gaps == i * size + reduced and steps == reduced * multiplier - j * size
  prove size * left == left / gcd * right
  prove steps * left - gaps * gcd
    == reduced * (multiplier * left - gcd) + (-j * (left / gcd) - i) * right
  combination_is_multiple(reduced, multiplier * left - gcd, -j * (left / gcd) - i, right, right)
}

// The least k >= 0 such that start + k * step has a remainder below `width`, if there is one.
pub fn steps_to_land(start: i128, step: Period, modulus: Period, width: Int) -> Int? {
  require width >= 1

  remainder = Int(start.floor_mod(modulus))
  if remainder < width { return 0 }

  low = modulus - remainder
  first_multiple_in(step % modulus, modulus, low, low + (width - 1))
}

// The least k such that k * step % modulus is in low..=high. Like Euclid's algorithm, it swaps the
// step and the modulus each time, so it takes a logarithmic number of calls.
fn first_multiple_in(step: Int, modulus: Int, low: Int, high: Int) -> Int? {
  require 0 <= step < modulus and 0 < low <= high < modulus
  decreases step

  if step == 0 { return none }
  if low.ceil_div(step) <= high / step { return low.ceil_div(step) }

  // The first lap steps over the range. Find the first lap that doesn't.
  // allow(deep-input): Euclid's algorithm takes at most 92 calls on Ints.
  laps = try first_multiple_in(modulus % step, step, step - high % step, step - low % step)
  Int((i128(laps) * modulus + high) / step)
}

// How many different remainders by the right modulus a number reaches, as left is added to it.
pub fn Moduli.orbit_size(self) -> Int { @right / @gcd }

// Which orbit n is in, and its place there. Adding the left modulus moves it on by one place, and
// adding the right one doesn't move it.
pub fn Moduli.place_in_orbit(self, n: i128) -> (Int, Int) {
  place = (n.floor_div(@gcd).floor_mod(@orbit_size()) * @multiplier).floor_mod(@orbit_size())
  (Int(n.floor_mod(@gcd)), Int(place))
}
