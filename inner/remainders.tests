test "two remainders are solved exactly when a search finds a solution" {
  for left in 1..=12 {
    for right in 1..=12 {
      moduli = Moduli.new(left, right)
      for a in -3..left {
        for b in -3..right {
          can_be_solved =
            (left * right).any_below(n => (n - a) % left == 0 and (n - b) % right == 0)
          solution = moduli.solve(a, b)
          expect (solution is not none) == can_be_solved
          if solution is some(n) { expect (n - a) % left == 0 and (n - b) % right == 0 }
        }
      }
    }
  }
}

test "moduli of any size are solved" (left: Period, right: Period, n: Int) {
  solution = Moduli.new(left, right).solve(n % left, n % right) else panic("n is a solution")
  expect (solution - n) % lcm(left, right) == 0
}

test "the steps to land are those that a walk takes" {
  for modulus in 1..=21 {
    for step in 1..=22 {
      for width in 1..=3 {
        for start in -1..modulus {
          var walked: Int? = none
          for k in reverse 0..modulus {
            if (start + k * step).floor_mod(modulus) < width { walked = k }
          }

          expect steps_to_land(start, step, modulus, width) == walked
        }
      }
    }
  }
}

test "a known landing is found, at any size" (step: Period, modulus: Period, known: Size) {
  start = -(i128(known) * step)
  expect steps_to_land(start, step, modulus, 1) == known % (modulus / modulus.gcd(step))
}
