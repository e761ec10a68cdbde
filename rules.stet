// Says what the right answer is, as plainly as possible. The claims are written in these terms,
// which are never compiled. Their arithmetic is exact.

part of apportion

// Whether the claim of weight w, holding n units, is stronger than that of weight v, holding m.
// Each line is w / divisor(n) > v / divisor(m), multiplied out.
spec fn is_stronger(method: Method, w: Int, n: Int, v: Int, m: Int) -> Bool {
  opaque

  if w == 0 or v == 0 or (n == 0 and m == 0) { return w > v }
  match method {
    :dhondt => w * (m + 1) > v * (n + 1)
    :sainte_lague => w * (2 * m + 1) > v * (2 * n + 1)
    :huntington_hill => (w * w) * (m * (m + 1)) > (v * v) * (n * (n + 1))
    :dean => (w * (2 * n + 1)) * (m * (m + 1)) > (v * (2 * m + 1)) * (n * (n + 1))
    :adams => w * m > v * n
  }
}
