// What must never happen to a claimant or a caller, stated without any method's arithmetic.

part of apportion

// Raising the total never shrinks anyone's share.
pub proof fn no_share_shrinks(total: Int, larger: Int, claimants: [Claimant], method: Method) {
  require fits_in_code(total, claimants), fits_in_code(larger, claimants)
  require total <= larger
  claim if allot(total, claimants, method) returns shares {
    if allot(larger, claimants, method) returns later {
      every at in 0..claimants.size { shares[at] <= later[at] }
    }
  }

  one_at_a_time_only_adds(total, larger, claimants, method)
}

// Nobody gets less than a lighter claimant, or than an equal one who is listed later, unless the
// one is at their maximum or the other at their minimum.
pub proof fn nobody_is_overtaken(
  total: Int,
  claimants: [Claimant],
  method: Method,
  i: Size,
  j: Size,
) {
  require fits_in_code(total, claimants)
  require i < claimants.size, j < claimants.size

  spec (w, v) = (claimants[i].weight, claimants[j].weight)

  require w > v or (w == v and i < j)

  claim if allot(total, claimants, method) returns shares {
    shares[i] >= shares[j] or claimants[i].maximum == shares[i] or shares[j] == claimants[j].minimum
  }

  if can_be_met(total, claimants) { one_at_a_time_keeps_order(total, claimants, method, i, j) }
}

// A weight of 0 gets nothing past its minimum while anyone with weight could take more.
pub proof fn weightless_come_last(
  total: Int,
  claimants: [Claimant],
  method: Method,
  i: Size,
  j: Size,
) {
  require fits_in_code(total, claimants)
  require i < claimants.size, j < claimants.size, claimants[i].weight == 0, claimants[j].weight > 0
  claim if allot(total, claimants, method) returns shares {
    shares[i] == claimants[i].minimum or claimants[j].maximum == shares[j]
  }

  if can_be_met(total, claimants) { one_at_a_time_is_fair(total, claimants, method) }
}

// Under the methods whose first divisor is 0, nobody wins a second unit while a claimant with
// weight and room has none.
pub proof fn first_units_come_first(
  total: Int,
  claimants: [Claimant],
  method: Method,
  i: Size,
  j: Size,
) {
  require fits_in_code(total, claimants)
  require method is :huntington_hill | :dean | :adams
  require i < claimants.size, j < claimants.size, claimants[i].weight > 0, claimants[i].maximum != 0
  claim if allot(total, claimants, method) returns shares {
    shares[i] >= 1 or shares[j] <= max(claimants[j].minimum, 1)
  }

  if can_be_met(total, claimants) { one_at_a_time_is_fair(total, claimants, method) }
}

// If exactly proportional shares are whole numbers and within the limits, they're the ones given.
pub proof fn exact_proportions_are_kept(
  total: Int,
  claimants: [Claimant],
  method: Method,
  exact: [Int],
) {
  spec whole = sum_of_weights(claimants)

  require fits_in_code(total, claimants)
  require whole > 0, exact.sum() == total, are_within_limits(claimants, exact)
  require every at in 0..claimants.size { exact[at] * whole == total * claimants[at].weight }

  claim if allot(total, claimants, method) returns shares { shares == exact }

  if can_be_met(total, claimants) {
    one_at_a_time_keeps_proportions(total, claimants, method, exact, total, whole)
  }
}

// Gaining weight never shrinks a claimant's own share, if nothing else changes.
pub proof fn gaining_weight_never_hurts(
  total: Int,
  before: [Claimant],
  after: [Claimant],
  method: Method,
  i: Size,
) {
  require fits_in_code(total, before)
  require i < before.size, after.size == before.size, after[i].weight >= before[i].weight
  require after[i].minimum == before[i].minimum, after[i].maximum == before[i].maximum
  require every at in 0..before.size { at == i or after[at] == before[at] }
  claim if allot(total, before, method) returns shares {
    if allot(total, after, method) returns later { shares[i] <= later[i] }
  }

  if can_be_met(total, before) and can_be_met(total, after) {
    tighter_rivals_never_hurt(total, before, after, method, i)
  }
}

// If any shares at all would meet a request that has no negative numbers, it isn't refused.
pub proof fn no_needless_refusal(total: Int, claimants: [Claimant], method: Method, shares: [Int]) {
  require fits_in_code(total, claimants)
  require every claimant in claimants { claimant.weight >= 0 and claimant.minimum >= 0 }
  require shares.sum() == total, are_within_limits(claimants, shares)
  claim allot(total, claimants, method) succeeds
}
