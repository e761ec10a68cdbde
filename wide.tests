import big { Integer, Nat }

fn is_exact(a: Factor, b: Factor) -> Bool {
  (fourth, third, second, lowest) = product(a, b)
  whole = Nat.from_limbs([lowest, second, third, fourth]).to_integer()
  whole == Integer.from_i128(a).mul(Integer.from_i128(b))
}

test "a product is the one that big integers give" (a: Factor, b: Factor) { expect is_exact(a, b) }

const edges: List<Factor> = [
  0,
  1,
  (1 << 63) - 1,
  1 << 63,
  (1 << 64) - 1,
  1 << 64,
  (1 << 126) - 1,
  i128.max_value(),
]

test "carries cross every digit" { expect is_exact(each(edges), each(edges)) }
