// Arithmetic on remainders.

part proofs/remainders

import ./multiples {
  Integer, modulo, multiple_of_multiple, product_is_multiple, quotient, remainder_is,
}
import ./pattern { Period }
import ./span { Span }

// The least common multiple, which may not fit in an Int.
pub fn lcm(a: Period, b: Period) -> i128 {
  claim result >= max(a, b)
  claim every n: Integer {
    (n.value % result == 0) == (n.value % a == 0 and n.value % b == 0)
  }

  moduli = Moduli.new(a, b)
  prove every n: Integer {
    (n.value % moduli.lcm() == 0) == (n.value % a == 0 and n.value % b == 0)
  } by {
    multiple_of_both(moduli, n.value)
  }

  moduli.lcm()
}

// Two moduli, which may share factors, prepared for the Chinese remainder theorem.
pub type Moduli {
  pub readonly left: Period,
  pub readonly right: Period,
  pub readonly gcd: Period,
  // Adding this multiple of left to a number adds gcd to its remainder by right.
  multiplier: Int,
}
  claim @left % @gcd == 0 and @right % @gcd == 0
  claim (@multiplier * @left - @gcd) % @right == 0

pub fn Moduli.new(left: Period, right: Period) -> Moduli {
  claim result.left == left and result.right == right

  (gcd, x, y) = extended_gcd(left, right)
  proof product_is_multiple(-y, right)
  Moduli { left, right, gcd, multiplier: Int(x) }
}

// Euclid's algorithm, which also says how to make the gcd from multiples of the two numbers.
fn extended_gcd(a: Period, b: Int) -> (Period, i128, i128) {
  require b >= 0
  claim a % result.0 == 0 and b % result.0 == 0
  claim result.0 == result.1 * a + result.2 * b
  decreases b

  if b == 0 { return (a, 1, 0) }

  // allow(deep-input): Euclid's algorithm takes at most 92 calls on Ints.
  (gcd, x, y) = extended_gcd(b, a % b)
  (gcd, y, x - y * (a / b))
}

pub fn Moduli.lcm(self) -> i128 {
  claim result == @right / @gcd * @left and result >= max(@left, @right)
  claim result % @left == 0 and result % @right == 0

  i128(@orbit_size()) * @left
}

// A number that's congruent to a by the left modulus and to b by the right one, if there is one.
pub fn Moduli.solve(self, a: i128, b: i128) -> i128? {
  claim if result is some(n) { (n - a) % @left == 0 and (n - b) % @right == 0 }
  claim if result is none {
    every n: Integer { (n.value - a) % @left != 0 or (n.value - b) % @right != 0 }
  }

  if (b - a) % @gcd != 0 { return none }

  // Reducing the gap first keeps the product within an i128.
  size = @orbit_size()
  gap = ((b - a) / @gcd).floor_mod(size)
  steps = (gap * @multiplier).floor_mod(size)
  a + steps * @left
}

// The least k >= 0 such that start + k * step has a remainder below `width`, if there is one.
pub fn steps_to_land(start: i128, step: Period, modulus: Period, width: Int) -> Int? {
  require width >= 1
  claim if result is some(steps) { steps >= 0 }
  claim every k: Integer {
    if k.value >= 0 and modulo(start + k.value * step, modulus) < width {
      result is some(steps) and steps <= k.value
    }
  }

  remainder = Int(start.floor_mod(modulus))
  if remainder < width { return 0 }

  low = modulus - remainder
  prove every k: Integer {
    if k.value >= 0 and modulo(start + k.value * step, modulus) < width {
      is_multiple_in(k, step % modulus, modulus, low, low + (width - 1))
    }
  } by {
    landing_is_multiple_in(start, k, step, modulus, width)
  }

  first_multiple_in(step % modulus, modulus, low, low + (width - 1))
}

// The least k such that k * step % modulus is in low..=high. Like Euclid's algorithm, it swaps the
// step and the modulus each time, so it takes a logarithmic number of calls.
fn first_multiple_in(step: Int, modulus: Int, low: Int, high: Int) -> Int? {
  require 0 <= step < modulus and 0 < low <= high < modulus
  claim if result is some(least) { least >= 0 }
  claim every k: Integer {
    if is_multiple_in(k, step, modulus, low, high) { result is some(least) and least <= k.value }
  }

  decreases step

  if step == 0 { return none }
  if low.ceil_div(step) <= high / step { return low.ceil_div(step) }

  // The first lap steps over the range. Find the first lap that doesn't.
  prove every k: Integer {
    if is_multiple_in(k, step, modulus, low, high) {
      is_multiple_in(
        laps_of(k, step, modulus),
        modulus % step,
        step,
        step - high % step,
        step - low % step,
      )
    }
  } by {
    laps_are_multiple_in(k, step, modulus, low, high)
  }

  // allow(deep-input): Euclid's algorithm takes at most 92 calls on Ints.
  laps = try first_multiple_in(modulus % step, step, step - high % step, step - low % step)
  Int((i128(laps) * modulus + high) / step)
}

// How many different remainders by the right modulus a number reaches, as left is added to it.
pub fn Moduli.orbit_size(self) -> Int { @right / @gcd }

// Which orbit n is in, and its place there. Adding the left modulus moves it on by one place, and
// adding the right one doesn't move it.
pub fn Moduli.place_in_orbit(self, n: i128) -> (Int, Int) {
  claim result.0 == modulo(n, @gcd) and result.1 == @place_of(n)

  size = @orbit_size()
  reduced = n.floor_div(@gcd).floor_mod(size)
  place = (reduced * @multiplier).floor_mod(size)
  (Int(n.floor_mod(@gcd)), Int(place))
}

// Each number in the span that has one of the sorted remainders, with that remainder's index.
pub fn places_in(span: Span, remainders: [Int], divisor: Period) -> List<(i128, Size)> {
  proved require are_sorted_remainders(remainders, divisor)
  claim every found in result {
    span.start <= found.0 < span.end and found.1 < remainders.size
  }

  claim every place in span.start..span.end {
    every at in 0..remainders.size {
      if modulo(place, divisor) == remainders[at] { is_listed(result, place, at) }
    }
  }

  var places = List<(i128, Size)>()
  var base = span.start.floor_div(divisor) * divisor
  var next = remainders.partition_point(remainder => base + remainder < span.start)
  loop {
    invariant base % divisor == 0 and 0 <= next <= remainders.size and base + divisor > span.start
    invariant every at in next..remainders.size { base + remainders[at] >= span.start }

    invariant every place in span.start..span.end {
      every at in 0..remainders.size {
        if modulo(place, divisor) == remainders[at]
            and (place < base or (place < base + divisor and at < next)) {
          is_listed(places, place, at)
        }
      }
    }

    if next == remainders.size {
      (base, next) = (base + divisor, 0)
    } else if base + remainders[next] < span.end {
      places.push((base + remainders[next], next))
      next += 1
    } else {
      return places
    }
  }
}
