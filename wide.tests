import big { Integer }

fn is_exact(a: Numerator, b: Denominator) -> Bool {
  (high, low) = product(a, b)
  whole = Integer.from_i128(high).shl(126).add(Integer.from_i128(low))
  0 <= low < 1 << 126 and whole == Integer.from_i128(a).mul(Integer.from_i128(b))
}

test "a product is the one that big integers give" (a: Numerator, b: Denominator) {
  expect is_exact(a, b)
}

test "carries cross every digit" {
  a: Numerator = each(0, 1, digit_base - 1, digit_base, 2 * digit_base - 1, i128.max_value())
  b: Denominator = each(0, 1, digit_base - 1, digit_base, digit_base * digit_base - 1)
  expect is_exact(a, b)
}
