// Shows that the work doesn't grow with the total.

part of apportion

// At most two units a claimant are left, or else only claimants with no weight have room.
spec fn leaves_little(shares: [Int], total: Int, claimants: [Claimant]) -> Bool {
  total - shares.sum() <= 2 * claimants.size or are_weighted_full(shares, claimants)
}

spec fn are_weighted_full(shares: [Int], claimants: [Claimant]) -> Bool {
  shares.size == claimants.size and every at in 0..claimants.size {
    claimants[at].weight == 0 or shares[at] == claimants[at].ceiling()
  }
}

proof fn next_rate_adds_little(claimants: [Claimant], rate: Int) {
  require rate >= 0, every claimant in claimants { 0 <= claimant.weight <= Int.max_value() }
  claim exact_quotas(claimants, rate + 1).sum()
    <= exact_quotas(claimants, rate).sum() + claimants.size

  // A weight is below 2^63, so one step of the rate adds at most a unit to each quota.
  prove every claimant in claimants {
    exact_quota(claimant, rate + 1) <= exact_quota(claimant, rate) + 1
  }
}

proof fn highest_rate_fills(claimants: [Claimant]) {
  require are_well_formed(claimants),
    every claimant in claimants { claimant.ceiling() <= Int.max_value() }
  claim are_weighted_full(exact_quotas(claimants, (1 << 126) - 1), claimants)
}

// Each round gives out a unit. Once only the weightless have room, it fills one of them or is the
// last.
spec fn can_finish_in(rounds: Int, shares: [Int], total: Int, claimants: [Claimant]) -> Bool {
  opaque

  total - shares.sum() <= rounds
    or (are_weighted_full(shares, claimants) and count_with_room(shares, claimants) <= rounds)
}

spec fn count_with_room(shares: [Int], claimants: [Claimant]) -> Int {
  require shares.size == claimants.size

  range_list(0, claimants.size).sum(at => if shares[at] < claimants[at].ceiling() { 1 } else { 0 })
}

proof fn little_needs_few_rounds(shares: [Int], total: Int, claimants: [Claimant]) {
  require leaves_little(shares, total, claimants)
  claim can_finish_in(2 * claimants.size, shares, total, claimants)
}

proof fn round_makes_progress(
  rounds: Int,
  shares: [Int],
  total: Int,
  claimants: [Claimant],
  i: Int,
  units: Int,
) {
  require can_finish_in(rounds, shares, total, claimants), shares.sum() < total
  require shares.size == claimants.size, 0 <= i < claimants.size, shares[i] < claimants[i].ceiling()

  spec room = claimants[i].ceiling() - shares[i]

  require units == if claimants[i].weight == 0 { min(total - shares.sum(), room) } else { 1 }

  claim rounds >= 1
    and can_finish_in(rounds - 1, shares.with_item_at(i, shares[i] + units), total, claimants)
}
