// Divides the largest total among many claimants, which would never end without the head start.

import apportion { Claimant, Method }
import random

const claimant_count = 50_000

fn main() {
  var rng = random.new(1), claimants = List<Claimant>()
  for _ in 0..claimant_count {
    weight = rng.below(Int.max_value())
    minimum = rng.below(1 << 42)
    maximum: Int? = if rng.below(2) == 0 { minimum + rng.below(1 << 44) } else { none }
    claimants.push(Claimant { weight, minimum, maximum })
  }

  total = Int.max_value()
  for method in Method.all {
    started = Clock.monotonic()
    shares = apportion.allot(total, claimants, method)
    Console.print("{method}: {Clock.monotonic() - started}")

    if shares.sum() != total { panic("the shares don't add up to the total") }
    for at, claimant in claimants {
      if not (claimant.minimum <= shares[at] <= (claimant.maximum else total)) {
        panic("a share is outside its limits")
      }
    }
  }
}
