// Facts about the strength of a claim, most of which come from treating it as a fraction.

part of apportion

spec fn top(method: Method, w: Int, n: Int) -> Int {
  match method {
    :dhondt | :sainte_lague | :adams => w
    :huntington_hill => w * w
    :dean => w * (2 * n + 1)
  }
}

spec fn bottom(method: Method, w: Int, n: Int) -> Int {
  if w == 0 { return 1 }
  match method {
    :dhondt => n + 1
    :sainte_lague => 2 * n + 1
    :huntington_hill | :dean => n * (n + 1)
    :adams => n
  }
}

// Whether a / b > c / d. Of two infinite fractions, the one with the larger top is larger.
spec fn exceeds(a: Int, b: Int, c: Int, d: Int) -> Bool {
  if b == 0 and d == 0 { a > c } else { a * d > c * b }
}

proof fn fractions_compare_strengths(method: Method, w: Int, n: Int, v: Int, m: Int) {
  require w >= 0, n >= 0, v >= 0, m >= 0
  claim is_stronger(method, w, n, v, m) == exceeds(
    top(method, w, n),
    bottom(method, w, n),
    top(method, v, m),
    bottom(method, v, m),
  ) by {
    cases method
  }
}

spec fn is_fraction(a: Int, b: Int) -> Bool { a >= 0 and b >= 0 and a + b > 0 }

proof fn fractions_are_ordered(a: Int, b: Int, c: Int, d: Int, e: Int, f: Int) {
  require is_fraction(a, b), is_fraction(c, d), is_fraction(e, f), exceeds(a, b, e, f)
  claim exceeds(a, b, c, d) or exceeds(c, d, e, f)

  scaling_keeps_order(a * d, c * b, f)
  scaling_keeps_order(c * f, e * d, b)
  scaling_keeps_order(a * f, e * b, d)
}

proof fn strength_is_a_fraction(method: Method, w: Int, n: Int) {
  require w >= 0, n >= 0
  claim is_fraction(top(method, w, n), bottom(method, w, n))
}

proof fn strength_is_one_way(method: Method, w: Int, n: Int, v: Int, m: Int) {
  claim not (is_stronger(method, w, n, v, m) and is_stronger(method, v, m, w, n))
}

// If one claim is stronger than another, a third is weaker than the one or stronger than the other.
proof fn strengths_are_ordered(method: Method, w: Int, n: Int, v: Int, m: Int, u: Int, k: Int) {
  require w >= 0, n >= 0, v >= 0, m >= 0, u >= 0, k >= 0, is_stronger(method, w, n, u, k)
  claim is_stronger(method, w, n, v, m) or is_stronger(method, v, m, u, k)

  strength_is_a_fraction(method, w, n)
  strength_is_a_fraction(method, v, m)
  strength_is_a_fraction(method, u, k)
  fractions_compare_strengths(method, w, n, v, m)
  fractions_compare_strengths(method, v, m, u, k)
  fractions_compare_strengths(method, w, n, u, k)
  fractions_are_ordered(
    top(method, w, n),
    bottom(method, w, n),
    top(method, v, m),
    bottom(method, v, m),
    top(method, u, k),
    bottom(method, u, k),
  )
}

proof fn holding_more_weakens(method: Method, w: Int, n: Int, m: Int) {
  require w >= 0, 0 <= n <= m
  claim not is_stronger(method, w, m, w, n) by { cases method }
}

// Every divisor is between n and n + 1, so this holds if w / (n + 1) > v / m.
proof fn clear_lead_is_stronger(method: Method, w: Int, n: Int, v: Int, m: Int) {
  require w >= 0, n >= 0, v >= 0, m >= 0, w * m > v * (n + 1)
  claim is_stronger(method, w, n, v, m) by { cases method }
}

proof fn heavier_is_stronger(method: Method, w: Int, v: Int, n: Int) {
  require w > v >= 0, n >= 0
  claim is_stronger(method, w, n, v, n) by { cases method }
}
