// Facts about the strength of a claim, most of which come from treating it as a fraction.

part of apportion

// The two parts of the fraction for the claim of weight w, holding n units.
spec fn numerator_of(method: Method, w: Int, n: Int) -> Int {
  match method {
    :dhondt | :sainte_lague | :adams => w
    :huntington_hill => w * w
    :dean => w * (2 * n + 1)
  }
}

spec fn denominator_of(method: Method, w: Int, n: Int) -> Int {
  if w == 0 { return 1 }
  match method {
    :dhondt => n + 1
    :sainte_lague => 2 * n + 1
    :huntington_hill | :dean => n * (n + 1)
    :adams => n
  }
}

// Whether a / b > c / d. Of two infinite fractions, the one with the larger numerator is larger.
spec fn exceeds(a: Int, b: Int, c: Int, d: Int) -> Bool {
  if b == 0 and d == 0 { a > c } else { a * d > c * b }
}

proof fn fractions_compare_strengths(method: Method, w: Int, n: Int, v: Int, m: Int) {
  require w >= 0, n >= 0, v >= 0, m >= 0
  claim is_stronger(method, w, n, v, m) == exceeds(
    numerator_of(method, w, n),
    denominator_of(method, w, n),
    numerator_of(method, v, m),
    denominator_of(method, v, m),
  )
}

spec fn is_fraction(a: Int, b: Int) -> Bool { a >= 0 and b >= 0 and a + b > 0 }

// If one claim is stronger than another, a third is weaker than the one or stronger than the other.
proof fn strengths_are_ordered(method: Method, w: Int, n: Int, v: Int, m: Int, u: Int, k: Int) {
  require w >= 0, n >= 0, v >= 0, m >= 0, u >= 0, k >= 0, is_stronger(method, w, n, u, k)
  claim is_stronger(method, w, n, v, m) or is_stronger(method, v, m, u, k)

  fractions_compare_strengths(method, w, n, v, m)
  fractions_compare_strengths(method, v, m, u, k)
  fractions_compare_strengths(method, w, n, u, k)
}

proof fn holding_more_weakens(method: Method, w: Int, n: Int, m: Int) {
  require w >= 0, 0 <= n <= m
  claim not is_stronger(method, w, m, w, n)
}

// Every divisor is between n and n + 1, so this holds if w / (n + 1) > v / m.
proof fn clear_lead_is_stronger(method: Method, w: Int, n: Int, v: Int, m: Int) {
  require w >= 0, n >= 0, v >= 0, m >= 0, w * m > v * (n + 1)
  claim is_stronger(method, w, n, v, m)
}

proof fn squares_keep_order(a: Int, b: Int, c: Int, x: Int, y: Int, z: Int) {
  require a >= 0, b >= 0, c >= 0, x >= 0, y >= 0, z >= 0
  claim (a * b * c > x * y * z)
    == (square(a) * square(b) * square(c) > square(x) * square(y) * square(z))

  square_keeps_order(a * b * c, x * y * z)
}

proof fn square_keeps_order(x: Int, y: Int) {
  require x >= 0, y >= 0
  claim (x > y) == (square(x) > square(y))
}

// A claim that beats or ties with another still does if its weight rises from w to `heavier`.
proof fn more_weight_strengthens(method: Method, w: Int, heavier: Int, n: Int, v: Int, m: Int) {
  require 0 <= w <= heavier, n >= 0, v >= 0, m >= 0
  claim if is_stronger(method, w, n, v, m) { is_stronger(method, heavier, n, v, m) }
  claim if is_stronger(method, v, m, heavier, n) { is_stronger(method, v, m, w, n) }
}

// If n and m are exactly proportional shares, the claim to the one's last unit is stronger than any
// claim to go past the other.
proof fn proportional_lead_is_stronger(
  method: Method,
  total: Int,
  whole: Int,
  w: Int,
  n: Int,
  v: Int,
  m: Int,
) {
  require w >= 0, n > 0, v >= 0, m >= 0, whole > 0, n * whole == total * w, m * whole == total * v
  claim is_stronger(method, w, n - 1, v, m)

  prove w > 0 and w * m == v * n
}
