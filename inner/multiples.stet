// Facts about multiples, for the proofs.

pub proof fn product_is_multiple(factor: Int, divisor: Int) {
  require divisor > 0
  claim (factor * divisor) % divisor == 0
}

pub proof fn combination_is_multiple(x: Int, a: Int, y: Int, b: Int, divisor: Int) {
  require divisor > 0, a % divisor == 0, b % divisor == 0
  claim (x * a + y * b) % divisor == 0

  prove a == a / divisor * divisor and b == b / divisor * divisor
  prove x * a + y * b == (x * (a / divisor) + y * (b / divisor)) * divisor

  product_is_multiple(x * (a / divisor) + y * (b / divisor), divisor)
}

pub proof fn multiple_of_multiple(n: Int, middle: Int, divisor: Int) {
  require divisor > 0, middle > 0, n % middle == 0, middle % divisor == 0
  claim n % divisor == 0

  prove n == n / middle * middle

  combination_is_multiple(n / middle, middle, 0, 0, divisor)
}
