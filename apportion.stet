// Divides a whole number of units among weighted claimants by a divisor method.

pub module

part handing_out, head_start, laws, priority, refusing, rules
part nested
part nested/dividing
part nested/figures
part nested/laws
part nested/layout
part nested/refusing
part nested/rules
part threshold
part threshold/laws
part threshold/rules
part proofs/bids, proofs/divisors, proofs/fairness, proofs/quotas, proofs/speed, proofs/strength
part proofs/lists, proofs/rows, proofs/sizes, proofs/thresholds

import ./wide

// A claim to one more unit is as strong as the claimant's weight, divided by a divisor that grows
// with the n units that they already hold.
// - dhondt (Jefferson) divides by n + 1, which favors the heavy.
// - sainte_lague (Webster) divides by n + 1/2, which favors neither heavy nor light.
// - huntington_hill divides by the square root of n(n + 1).
// - dean divides by n(n + 1) / (n + 1/2).
// - adams divides by n, which favors the light.
//
// A first unit's divisor is 0 in the last three. That claim beats any with a larger divisor, and
// the heavier of two such claims wins. A weight of 0 has the weakest claim of all, in every method.
pub type Method = dhondt | sainte_lague | huntington_hill | dean | adams

// A maximum of none is no limit.
pub data Claimant { weight: Int, minimum: Int = 0, maximum: Int? = none }

// Why a request can't be met. If several reasons apply, a negative total comes first, then the
// fault of the first claimant who has one, and then the rest. Of one claimant's faults, the one
// that's listed first here is given.
pub type Refusal =
  | negative_total
  // These three hold the claimant's index in the list.
  | negative_weight(Size)
  | negative_minimum(Size)
  | maximum_below_minimum(Size)
  // Holds the sum of the minimums, which may be too large for an Int.
  | total_below_minimums(i128)
  // Holds the sum of the maximums.
  | total_above_maximums(Int)
  | no_claimants

Refusal is Shown {
  fn text(self) -> Text {
    match self {
      :negative_total => "the total is negative"
      :negative_weight(at) => "the claimant at index {at} has a negative weight"
      :negative_minimum(at) => "the claimant at index {at} has a negative minimum"
      :maximum_below_minimum(at) => "the claimant at index {at} has a maximum below its minimum"
      :total_below_minimums(needed) =>
        "the minimums add up to {needed}, which is more than the total"
      :total_above_maximums(room) => "the maximums add up to {room}, which is less than the total"
      :no_claimants => "there are units to hand out, but no claimants"
    }
  }
}

// Returns each claimant's share of the total, in the order that they're listed.
//
// The shares are those you'd get by starting everyone at their minimum, and giving each further
// unit to the strongest claim that's below its maximum. A tie goes to whoever is listed first.
// For n claimants it takes time in proportion to n log n, however large the total is.
pub fn allot(total: Int, claimants: [Claimant], method: Method) -> List<Int> fails Refusal {
  // A request is refused just when it's malformed or its limits rule out the total, and the reason
  // that's given is true.
  claim succeeds == can_be_met(total, claimants)
  claim if fails reason { reason.is_true_of(total, claimants) }

  // If several reasons are true, the one that's given is the first in a fixed order.
  claim if fails reason { reason.comes_first(total, claimants) }

  // The shares add up to the total, keep to their limits, and are the one-at-a-time answer.
  claim if succeeds {
    result.sum() == total and are_within_limits(claimants, result)
  }

  claim if succeeds { result == one_at_a_time(total, claimants, method) }

  // No request makes it overflow, crash or run forever.
  claim never panics
  claim terminates

  check_request(total, claimants)
  proof one_at_a_time_is_fair(total, claimants, method)
  var shares = head_start(total, claimants)
  hand_out_rest(edit shares, total, claimants, method)
  shares
}

// The most that this claimant could ever get. No total is larger than the largest Int.
fn Claimant.limit(self) -> Int {
  claim result == @ceiling()

  @maximum else Int.max_value()
}
