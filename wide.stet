// Multiplies numbers whose product is too large for an i128, so that fractions can be compared
// without rounding.

const digit_bits = 63
const digit_base: i128 = 1 << digit_bits

pub type Numerator = i128 where it >= 0
pub type Denominator = i128 where 0 <= it < 1 << 126

// Returns the product as `(high, low)`, which stands for high * 2^126 + low. Two such pairs compare
// as their products do.
pub fn product(a: Numerator, b: Denominator) -> (i128, i128) {
  claim result.0 * (1 << 126) + result.1 == a * b and 0 <= result.1 < 1 << 126

  if a < digit_base and b < digit_base { return (0, a * b) }

  // This is long multiplication with two digits. They have 63 bits, since an i128 is signed.
  (a_high, a_low) = (a >> digit_bits, a % digit_base)
  (b_high, b_low) = (b >> digit_bits, b % digit_base)

  bottom = a_low * b_low
  first_middle = a_high * b_low + (bottom >> digit_bits)
  second_middle = a_low * b_high + first_middle % digit_base
  high = a_high * b_high + (first_middle >> digit_bits) + (second_middle >> digit_bits)
  (high, (second_middle % digit_base) * digit_base + bottom % digit_base)
}
