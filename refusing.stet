// Decides whether a request can be met.

part of apportion

fn check_request(total: Int, claimants: [Claimant]) fails Refusal {
  claim succeeds == can_be_met(total, claimants)
  claim if fails reason { reason.is_true_of(total, claimants) }
  claim if fails reason { reason.comes_first(total, claimants) }

  if total < 0 { fail :negative_total }

  var needed: i128 = 0, room: i128 = 0
  for at, claimant in claimants {
    spec seen = claimants[..at]

    invariant if are_all_capped(seen) {
      room == sum_of_maximums(seen)
    } else {
      room >= Int.max_value()
    }

    if claimant.weight < 0 { fail :negative_weight(at) }
    if claimant.minimum < 0 { fail :negative_minimum(at) }
    if claimant.limit() < claimant.minimum { fail :maximum_below_minimum(at) }
    needed += claimant.minimum
    room += claimant.limit()
  }

  if total < needed { fail :total_below_minimums(needed) }
  if total > 0 and claimants.is_empty() { fail :no_claimants }
  if total > room { fail :total_above_maximums(Int(room)) }
}
