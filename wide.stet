// Multiplies numbers whose product is too large for an i128, so that fractions can be compared
// without rounding.

import u128 { mul_wide }

pub type Factor = i128 where it >= 0

// Returns the product's four 64-bit digits, the highest first. So two products compare as tuples.
pub fn product(a: Factor, b: Factor) -> (u64, u64, u64, u64) {
  claim (result.0 << 192) + (result.1 << 128) + (result.2 << 64) + result.3 == a * b

  (x, y) = (u128.wrap(a), u128.wrap(b))
  lowest = mul_wide(x.low, y.low)
  if x.high == 0 and y.high == 0 { return (0, 0, lowest.high, lowest.low) }

  // This is long multiplication. Each column's sum includes the carry from the one before.
  left = mul_wide(x.high, y.low)
  right = mul_wide(x.low, y.high)
  highest = mul_wide(x.high, y.high)
  second = u128.wrap(i128(lowest.high) + left.low + right.low)
  third = u128.wrap(i128(highest.low) + left.high + right.high + second.high)
  fourth = u128.wrap(i128(highest.high) + third.high)
  (fourth.low, third.low, second.low, lowest.low)
}
