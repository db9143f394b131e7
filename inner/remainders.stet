// Arithmetic on remainders.

import ./pattern { Period }

// The least common multiple, which may not fit in an Int.
pub fn lcm(a: Period, b: Period) -> i128 { i128(a / a.gcd(b)) * b }
