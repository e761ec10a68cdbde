// Checks the formulas in rules.stet, which are multiplied out by hand as the code's are, against
// the divisors as the README gives them.

part of apportion

// The square of the divisor with n units held, as a numerator and a denominator. Squaring keeps the
// order of the claims, and gets rid of Huntington-Hill's root.
spec fn squared_divisor(method: Method, n: Int) -> (Int, Int) {
  match method {
    :dhondt => (square(n + 1), 1)
    :sainte_lague => (square(2 * n + 1), square(2))
    :huntington_hill => (n * (n + 1), 1)
    :dean => (square(2 * n * (n + 1)), square(2 * n + 1))
    :adams => (square(n), 1)
  }
}

spec fn square(x: Int) -> Int { x * x }

// A claim is as strong as its weight over its divisor. A weight of 0 is the weakest claim. Any
// other with a divisor of 0 is the strongest, and the heavier of two such claims wins.
pub proof fn strength_is_weight_over_divisor(method: Method, w: Int, n: Int, v: Int, m: Int) {
  require w >= 0, n >= 0, v >= 0, m >= 0

  spec (ours, theirs) = (squared_divisor(method, n), squared_divisor(method, m))

  claim is_stronger(method, w, n, v, m)
    == if w == 0 or v == 0 or (ours.0 == 0 and theirs.0 == 0) {
      w > v
    } else {
      square(w) * ours.1 * theirs.0 > square(v) * theirs.1 * ours.0
    }

  match method {
    :dhondt => squares_keep_order(w, 1, m + 1, v, 1, n + 1)
    :sainte_lague => squares_keep_order(w, 2, 2 * m + 1, v, 2, 2 * n + 1)
    :huntington_hill => {}
    :dean => squares_keep_order(w, 2 * n + 1, 2 * m * (m + 1), v, 2 * m + 1, 2 * n * (n + 1))
    :adams => squares_keep_order(w, 1, m, v, 1, n)
  }
}
