// Definitions and lemmas for the proofs about remainders.

part of remainders

pub spec fn are_sorted_remainders(remainders: [Int], divisor: Int) -> Bool {
  remainders.size > 0
    and (every remainder in remainders { 0 <= remainder < divisor })
    and every j in 0..remainders.size {
      every i in 0..j { remainders[i] <= remainders[j] }
    }
}

pub spec fn is_listed(places: [(i128, Size)], place: Int, at: Int) -> Bool {
  any found in places { found.0 == place and found.1 == at }
}

proof fn lcm_is_common(moduli: Moduli) {
  claim moduli.right / moduli.gcd >= 1 and moduli.left / moduli.gcd >= 1
  claim moduli.right / moduli.gcd * moduli.left == moduli.left / moduli.gcd * moduli.right
  claim moduli.right / moduli.gcd * moduli.left % moduli.left == 0
  claim moduli.right / moduli.gcd * moduli.left % moduli.right == 0
}

// The multiples of the two moduli that add up to their gcd.
pub spec fn Moduli.left_factor(self) -> Int { @multiplier }

pub spec fn Moduli.right_factor(self) -> Int {
  claim @left_factor() * @left + result * @right == @gcd

  -((@multiplier * @left - @gcd) / @right)
}

// The common multiples of the moduli are the multiples of their lcm.
pub proof fn multiple_of_both(moduli: Moduli, n: Int) {
  claim (n % moduli.left == 0 and n % moduli.right == 0) == (n % moduli.lcm() == 0)

  (left, right, gcd, x) = (moduli.left, moduli.right, moduli.gcd, moduli.multiplier)
  lcm_is_common(moduli)
  size = right / gcd
  if n % left == 0 and n % right == 0 {
    y = (x * left - gcd) / right
    prove x * left - gcd == y * right and right == size * gcd
    prove n == n / left * left and n == n / right * right
    prove n * gcd == x * left * (n / right * right) - y * right * (n / left * left)
    prove n * gcd == (x * (n / right) - y * (n / left)) * (size * left) * gcd
    prove n == (x * (n / right) - y * (n / left)) * (size * left)
    product_is_multiple(x * (n / right) - y * (n / left), size * left)
  } else if n % (size * left) == 0 {
    multiple_of_multiple(n, size * left, left)
    multiple_of_multiple(n, size * left, right)
  }
}

pub proof fn agree_by_gcd(moduli: Moduli, n: Int, a: Int, b: Int) {
  claim if (n - a) % moduli.left == 0 and (n - b) % moduli.right == 0 { (b - a) % moduli.gcd == 0 }
}

spec fn is_multiple_in(k: Integer, step: Int, modulus: Int, low: Int, high: Int) -> Bool {
  k.value >= 0 and low <= modulo(k.value * step, modulus) <= high
}

spec fn laps_of(k: Integer, step: Int, modulus: Int) -> Integer {
  Integer { value: quotient(k.value * step, modulus) }
}

proof fn landing_is_multiple_in(start: Int, k: Integer, step: Int, modulus: Int, width: Int) {
  require step > 0,
    modulus > 0,
    k.value >= 0,
    modulo(start + k.value * step, modulus) < width,
    modulo(start, modulus) >= width
  claim is_multiple_in(
    k,
    step % modulus,
    modulus,
    modulus - modulo(start, modulus),
    modulus - modulo(start, modulus) + (width - 1),
  )

  moved = modulo(start + k.value * step, modulus) + modulus - modulo(start, modulus)
  laps = quotient(start + k.value * step, modulus)
    - quotient(start, modulus)
    - 1
    - k.value * (step / modulus)
  remainder_is(k.value * (step % modulus), modulus, laps, moved)
}

// If no multiple of the step is in the range, the laps that land in it solve a smaller problem.
proof fn laps_are_multiple_in(k: Integer, step: Int, modulus: Int, low: Int, high: Int) {
  require 0 < step < modulus, 0 < low <= high, low.ceil_div(step) > high / step
  require is_multiple_in(k, step, modulus, low, high)
  claim is_multiple_in(
    laps_of(k, step, modulus),
    modulus % step,
    step,
    step - high % step,
    step - low % step,
  )

  laps = quotient(k.value * step, modulus)
  landing = modulo(k.value * step, modulus)
  whole = high / step
  remainder_is(
    laps * (modulus % step),
    step,
    k.value - laps * (modulus / step) - whole - 1,
    step - (landing - whole * step),
  )
}

pub spec fn Moduli.place_of(self, n: Int) -> Int {
  modulo(quotient(n, @gcd) * @multiplier, @right / @gcd)
}

// Adding the left modulus moves a number one place round its orbit, and the right one doesn't.
pub proof fn moves_round_orbit(moduli: Moduli, from: Int, steps: Int, to: Int) {
  require (from + steps * moduli.left - to) % moduli.right == 0
  claim modulo(to, moduli.gcd) == modulo(from, moduli.gcd)
  claim moduli.place_of(to) == modulo(moduli.place_of(from) + steps, moduli.right / moduli.gcd)

  (left, right, gcd, x) = (moduli.left, moduli.right, moduli.gcd, moduli.multiplier)
  (part, size) = (left / gcd, right / gcd)
  (back, y) = ((from + steps * left - to) / right, (x * left - gcd) / right)
  remainder_is(to, gcd, quotient(from, gcd) + steps * part - back * size, modulo(from, gcd))
  laps = quotient(quotient(from, gcd) * x, size)
    + steps * y
    - back * x
    + quotient(moduli.place_of(from) + steps, size)
  remainder_is(quotient(to, gcd) * x, size, laps, modulo(moduli.place_of(from) + steps, size))
}
