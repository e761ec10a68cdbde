// Shows that the work doesn't grow with the total.

part of apportion

// At most two units a claimant are left, or else only claimants with no weight have room.
spec fn leaves_little(shares: [Int], total: Int, claimants: [Claimant]) -> Bool {
  total - shares.sum() <= 2 * claimants.size or are_weighted_full(shares, claimants)
}

spec fn are_weighted_full(shares: [Int], claimants: [Claimant]) -> Bool {
  shares.size == claimants.size and every at in 0..claimants.size {
    claimants[at].weight == 0 or shares[at] == claimants[at].limit()
  }
}

proof fn next_rate_adds_little(claimants: [Claimant], rate: Int) {
  require rate >= 0, every claimant in claimants { 0 <= claimant.weight <= Int.max_value() }
  claim exact_quotas(claimants, rate + 1).sum()
    <= exact_quotas(claimants, rate).sum() + claimants.size

  prove every claimant in claimants {
    exact_quota(claimant, rate + 1) <= exact_quota(claimant, rate) + 1
  }
}

proof fn highest_rate_fills(claimants: [Claimant]) {
  require are_well_formed(claimants),
    every claimant in claimants { claimant.limit() <= Int.max_value() }
  claim are_weighted_full(exact_quotas(claimants, (1 << 126) - 1), claimants)
}
