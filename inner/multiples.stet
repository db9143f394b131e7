// Facts about multiples, for the proofs.

// A number with no limit on its size, for claims about every integer.
pub spec data Integer { value: Int }

pub proof fn product_is_multiple(factor: Int, divisor: Int) {
  require divisor > 0
  claim (factor * divisor) % divisor == 0
}

pub proof fn multiple_of_multiple(n: Int, middle: Int, divisor: Int) {
  require divisor > 0, middle > 0, n % middle == 0, middle % divisor == 0
  claim n % divisor == 0
}

pub proof fn remainder_is(n: Int, divisor: Int, laps: Int, remainder: Int) {
  require 0 <= remainder < divisor, n == laps * divisor + remainder
  claim n.floor_mod(divisor) == remainder and n.floor_div(divisor) == laps
}

// The remainder of a number that's within one divisor of 0.
pub spec fn wrapped(n: Int, divisor: Int) -> Int {
  if n < 0 { n + divisor } else { n }
}

pub proof fn remainder_of_difference(a: Int, b: Int, divisor: Int) {
  require divisor > 0
  claim (a - b).floor_mod(divisor) == wrapped(a.floor_mod(divisor) - b.floor_mod(divisor), divisor)
}

// The remainder of a number of any size, which is never negative.
pub spec fn modulo(n: Int, divisor: Int) -> Int {
  if divisor > 0 { n.floor_mod(divisor) } else { 0 }
}

pub proof fn same_remainder(a: Int, b: Int, divisor: Int) {
  require divisor > 0
  claim ((a - b) % divisor == 0) == (modulo(a, divisor) == modulo(b, divisor))

  remainder_of_difference(a, b, divisor)
}

pub spec fn quotient(n: Int, divisor: Int) -> Int {
  claim if divisor > 0 { n == result * divisor + modulo(n, divisor) }

  if divisor > 0 { n.floor_div(divisor) } else { 0 }
}

// A number is before a block exactly when its own block is.
pub proof fn block_is_before(n: Int, factor: Int, block: Int) {
  require factor > 0
  claim (n < block * factor) == (quotient(n, factor) < block)
}
