// What must never happen to a claimant or a caller, stated without any method's arithmetic.

part of apportion

// Raising the total never shrinks anyone's share.
pub proof fn no_share_shrinks(total: Int, larger: Int, claimants: [Claimant], method: Method) {
  require total <= larger
  claim if allot(total, claimants, method) returns shares {
    if allot(larger, claimants, method) returns later {
      every at in 0..claimants.size { shares[at] <= later[at] }
    }
  }

  one_at_a_time_only_adds(total, larger, claimants, method)
}

// Nobody gets less than a lighter claimant, or than an equal one who is listed later, unless the
// one is at their maximum or the other at their minimum.
pub proof fn nobody_is_overtaken(
  total: Int,
  claimants: [Claimant],
  method: Method,
  i: Size,
  j: Size,
) {
  require i < claimants.size, j < claimants.size

  spec (w, v) = (claimants[i].weight, claimants[j].weight)

  require w > v or (w == v and i < j)

  claim if allot(total, claimants, method) returns shares {
    shares[i] >= shares[j] or claimants[i].maximum == shares[i] or shares[j] == claimants[j].minimum
  }

  if not can_be_met(total, claimants) { return }
  one_at_a_time_is_fair(total, claimants, method)
  answer = one_at_a_time(total, claimants, method)
  if answer[i] >= answer[j] { return }
  precedence_widens(claimants, method, i, answer[i], j, answer[i], answer[i], answer[j] - 1)
}

// A weight of 0 gets nothing past its minimum while anyone with weight could take more.
pub proof fn weightless_come_last(
  total: Int,
  claimants: [Claimant],
  method: Method,
  i: Size,
  j: Size,
) {
  require i < claimants.size, j < claimants.size, claimants[i].weight == 0, claimants[j].weight > 0
  claim if allot(total, claimants, method) returns shares {
    shares[i] == claimants[i].minimum or claimants[j].maximum == shares[j]
  }

  if can_be_met(total, claimants) { one_at_a_time_is_fair(total, claimants, method) }
}

// If any shares at all would meet a request that has no negative numbers, it isn't refused.
pub proof fn no_needless_refusal(total: Int, claimants: [Claimant], method: Method, shares: [Int]) {
  require every claimant in claimants { claimant.weight >= 0 and claimant.minimum >= 0 }
  require shares.sum() == total, are_within_limits(claimants, shares)
  claim allot(total, claimants, method) succeeds
}
