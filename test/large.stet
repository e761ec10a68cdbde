// Divides huge totals among many claimants, against a limit on CPU time. The proofs count the
// loops' passes, but not what each one costs.

import apportion { Claimant, Method }
import random
import tasks
import ./support/limit { entry_count, limits }

fn allot_in_time(name: Str, total: Int, claimants: [Claimant], method: Method) -> List<Int> {
  started = Clock.monotonic()
  shares = tasks.isolated(limits: limits, () => apportion.allot(total, claimants, method))
  Console.print("{name}, {method}: {Clock.monotonic() - started}")
  shares
}

fn check_random_claimants() {
  var rng = random.new(1), claimants = List<Claimant>()
  for _ in 0..entry_count {
    weight = rng.below(Int.max_value())
    minimum = rng.below(1 << 42)
    maximum: Int? = if rng.below(2) == 0 { minimum + rng.below(1 << 44) } else { none }
    claimants.push(Claimant { weight, minimum, maximum })
  }

  total = Int.max_value()
  for method in Method.all {
    shares = allot_in_time("random", total, claimants, method)
    if shares.sum() != total { panic("the shares don't add up to the total") }
    for at, claimant in claimants {
      if not (claimant.minimum <= shares[at] <= (claimant.maximum else total)) {
        panic("a share is outside its limits")
      }
    }
  }
}

// Every claim ties, and all the quotas rise together, so the head start leaves the most it can.
fn check_equal_claimants() {
  claimants = List.filled(entry_count, Claimant { weight: Int.max_value() })
  share = Int.max_value() / entry_count - 1
  shares = allot_in_time("equal", (share + 1) * entry_count - 1, claimants, :huntington_hill)
  if shares != List.filled(entry_count - 1, share + 1) + [share] {
    panic("the last of equal claimants should be the one who goes short")
  }
}

// The head start gives these nothing, so the whole total is left to hand out.
fn check_weightless_claimants() {
  maximum = 1 << 43
  claimants = List.filled(entry_count, Claimant { weight: 0, maximum })
  shares = allot_in_time("weightless", maximum * (entry_count - 1) + 5, claimants, :dhondt)
  if shares != List.filled(entry_count - 1, maximum) + [5] {
    panic("weightless claimants should be filled in list order")
  }
}

fn main() {
  check_random_claimants()
  check_equal_claimants()
  check_weightless_claimants()
}
