// Divides the largest total among many entries, half of them under a threshold, against a limit on
// CPU time. Adding up the weights again for each entry would be far over the limit.

import apportion { Claimant, Threshold }
import tasks
import /tests/entries { pool }
import ./support/limit { entry_count, limits }

const total = Int.max_value()

// Just the weights that are at least the mean reach this.
const threshold = Threshold { numerator: 1, denominator: entry_count }

// The weights fall by 1 from the largest Int, so the first half are above their mean.
fn claimant(at: Int) -> Claimant { Claimant { weight: Int.max_value() - at } }

fn check_shares(shares: [Int]) {
  if shares.size != entry_count or shares.sum() != total {
    panic("the shares don't add up to the total")
  }

  for at, share in shares {
    if (share > 0) != (at < entry_count / 2) { panic("just the first half should win units") }
  }
}

fn check_claimants() {
  claimants = List.filled_by(entry_count, claimant)
  check_shares(tasks.isolated(limits: limits, () => {
    apportion.allot_with_threshold(total, claimants, :huntington_hill, threshold)
  }))
}

fn check_pools() {
  entries = List.filled_by(entry_count, at => pool([:claimant(claimant(at))]))
  shares = tasks.isolated(limits: limits, () => {
    apportion.allot_nested_with_threshold(total, entries, :huntington_hill, threshold)
  })

  check_shares(shares.map(share => share.members[0].units))
}

fn main() {
  check_claimants()
  check_pools()
}
