// A slow model of who gets the next unit, which follows SPEC.md and the textbook divisors. It uses
// big integers, and none of the package's code.

import apportion { Claimant, Method }
import big { Integer }

// The square of the divisor, as a numerator and a denominator.
fn squared_divisor(method: Method, held: Int) -> (Integer, Integer) {
  n = Integer.from_int(held)
  next = n.add_int(1)
  one = Integer.from_int(1)
  match method {
    :dhondt => (next.pow(2), one)
    :sainte_lague => (n.add(next).pow(2), Integer.from_int(4))    // the arithmetic mean
    :huntington_hill => (n.mul(next), one)                        // the geometric mean
    :dean => (n.mul(next).mul_int(2).pow(2), n.add(next).pow(2))  // the harmonic mean
    :adams => (n.pow(2), one)
  }
}

fn is_stronger(method: Method, weight: Int, held: Int, other_weight: Int, other_held: Int) -> Bool {
  (numerator, denominator) = squared_divisor(method, held)
  (other_numerator, other_denominator) = squared_divisor(method, other_held)
  if weight == 0 or other_weight == 0 or (numerator.is_zero() and other_numerator.is_zero()) {
    return weight > other_weight
  }

  ours = Integer.from_int(weight).pow(2).mul(denominator).mul(other_numerator)
  theirs = Integer.from_int(other_weight).pow(2).mul(other_denominator).mul(numerator)
  ours.compare(theirs) > 0
}

// Returns who gets the next unit, or none if everyone is at their maximum.
pub fn next_winner(claimants: [Claimant], method: Method, shares: [Int]) -> Int? {
  var winner: Int? = none
  for at, claimant in claimants {
    if claimant.maximum == shares[at] { continue }
    if winner is some(best)
        and not is_stronger(
          method,
          claimant.weight,
          shares[at],
          claimants[best].weight,
          shares[best],
        ) {
      continue
    }

    winner = at
  }

  winner
}
