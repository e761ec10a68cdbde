// Divides the largest total among many entries, half of them under a threshold, against a limit on
// CPU time. Adding up the weights again for each entry would be far over the limit.

import apportion { Claimant, Entry, Group, Threshold }
import tasks

const claimant_count = 200_000
const total = Int.max_value()

// This is over ten times what a call takes unoptimized, which leaves room for a slow machine.
const limits = tasks.Limits { cpu: :total(30s) }

// Just the weights that are at least the mean reach this.
const threshold = Threshold { numerator: 1, denominator: claimant_count }

// The weights fall by 1 from the largest Int, so the first half are above their mean.
fn claimant(at: Int) -> Claimant { Claimant { weight: Int.max_value() - at } }

fn check_shares(shares: [Int]) {
  if shares.size != claimant_count or shares.sum() != total {
    panic("the shares don't add up to the total")
  }

  for at, share in shares {
    if (share > 0) != (at < claimant_count / 2) { panic("just the first half should win units") }
  }
}

fn check_claimants() {
  claimants = List.filled_by(claimant_count, claimant)
  check_shares(tasks.isolated(limits: limits, () => {
    apportion.allot_with_threshold(total, claimants, :huntington_hill, threshold)
  }))
}

fn check_pools() {
  entries = List.filled_by(claimant_count, at => {
    Entry.group(Group { weight: :pooled, members: [:claimant(claimant(at))] })
  })

  shares = tasks.isolated(limits: limits, () => {
    apportion.allot_nested_with_threshold(total, entries, :huntington_hill, threshold)
  })

  check_shares(shares.map(share => share.members[0].units))
}

fn main() {
  check_claimants()
  check_pools()
}
