// Leaves out the entries whose weight is under a threshold.

part of apportion

// A fraction of the sum of the weights, from 0 to 1. So 5% is 5 / 100, and 3.25% is 325 / 10,000.
pub data Threshold { numerator: Int, denominator: Int }

// Why a threshold rules a request out. A request that has one can also be refused for any reason
// that it could be without.
pub type ThresholdRefusal =
  // This comes after a negative total, and before any other reason.
  | malformed_threshold
  // This comes last. It holds the largest total that could be met, which is the sum of the maximums
  // of those who reach the threshold and the minimums of those who don't.
  | threshold_leaves_too_little_room(Int)

ThresholdRefusal is Shown {
  fn text(self) -> Text {
    match self {
      :malformed_threshold =>
        "the threshold isn't a fraction from 0 to 1 with a positive denominator"
      :threshold_leaves_too_little_room(room) =>
        "the threshold leaves room for only {room}, which is less than the total"
    }
  }
}

// Returns the shares as `allot` does, except that a claimant whose weight is less than the
// threshold's fraction of all the weights wins no units. It gets just its minimum, which is 0
// unless you set one.
pub fn allot_with_threshold(
  total: Int,
  claimants: [Claimant],
  method: Method,
  threshold: Threshold,
) -> List<Int> fails Refusal | ThresholdRefusal {
  // A request is refused just when it would be without the threshold, or the threshold is malformed
  // or leaves too little room.
  claim succeeds
    == (threshold.is_well_formed()
      and can_be_met(total, claimants)
      and leaves_room_for(total, claimants, threshold))

  // The reason that's given is true, and is the first in a fixed order.
  claim if fails Refusal(reason) {
    reason.is_true_of(total, claimants)
      and reason.comes_first(total, claimants)
      and (reason == :negative_total or threshold.is_well_formed())
  }

  claim if fails ThresholdRefusal(reason) {
    reason.is_true_of(total, claimants, threshold)
      and total >= 0
      and (reason == :malformed_threshold
        or (threshold.is_well_formed() and can_be_met(total, claimants)))
  }

  // The shares add up to the total and keep to their limits, and nobody under the threshold wins a
  // unit.
  claim if succeeds {
    result.sum() == total and are_within_limits(claimants, result)
  }

  claim if succeeds {
    every at in 0..claimants.size {
      if is_under(claimants, at, threshold) { result[at] == claimants[at].minimum }
    }
  }

  // The others get the one-at-a-time answer.
  claim if succeeds {
    result == one_at_a_time(total, held_back(claimants, threshold), method)
  }

  // No request makes it overflow, crash or run forever.
  claim never panics
  claim terminates

  if total < 0 { fail Refusal.negative_total }
  check_threshold(threshold)
  check_request(total, claimants)
  divide_with_threshold(total, copy claimants, method, threshold)
}

// Returns the shares as `allot_nested` does, except that a top entry whose weight is less than the
// threshold's fraction of all the top weights wins no units. It gets just its working minimum. A
// group is judged as one entry, and its members aren't judged.
pub fn allot_nested_with_threshold(
  total: Int,
  entries: [Entry],
  method: Method,
  threshold: Threshold,
) -> List<Share> fails NestedRefusal | ThresholdRefusal {
  // A request is refused just when it would be without the threshold, or the threshold is malformed
  // or leaves too little room.
  claim succeeds
    == (threshold.is_well_formed()
      and can_be_met_nested(total, entries)
      and leaves_room_for(total, as_claimants(entries), threshold))

  // The reason that's given is true, and is the first in a fixed order.
  claim if fails NestedRefusal(reason) {
    reason.is_true_of(total, entries)
      and reason.comes_first(total, entries)
      and (reason == :negative_total or threshold.is_well_formed())
  }

  claim if fails ThresholdRefusal(reason) {
    reason.is_true_of(total, as_claimants(entries), threshold)
      and total >= 0
      and (reason == :malformed_threshold
        or (threshold.is_well_formed() and can_be_met_nested(total, entries)))
  }

  // The shares add up at every level and keep to their limits, and no top entry under the threshold
  // wins a unit.
  claim if succeeds { are_met_by(total, entries, result) }
  claim if succeeds {
    every at in 0..entries.size {
      if entry_is_under(entries, at, threshold) { result[at].units == working_minimum(entries[at]) }
    }
  }

  // The other top entries get the one-at-a-time answer, and so does every list below the top.
  claim if succeeds { are_divided_with(threshold, total, entries, result, method) }

  // No request makes it overflow, crash, run out of stack or run forever.
  claim never panics
  claim terminates

  if total < 0 { fail NestedRefusal.negative_total }
  check_threshold(threshold)
  request = check_nested_request(total, entries)
  top = divide_with_threshold(total, request.top_claimants(), method, threshold)
  proof held_shares_can_be_taken(total, entries, threshold, top)
  request.divide_below(top, method)
}

fn check_threshold(threshold: Threshold) fails ThresholdRefusal {
  claim succeeds == threshold.is_well_formed()
  claim if fails reason { reason == :malformed_threshold }

  if threshold.denominator < 1 or not (0 <= threshold.numerator <= threshold.denominator) {
    fail :malformed_threshold
  }
}

// Divides a total that could be met if there were no threshold.
fn divide_with_threshold(
  total: Int,
  take claimants: List<Claimant>,
  method: Method,
  threshold: Threshold,
) -> List<Int> fails ThresholdRefusal {
  proved require can_be_met(total, claimants) and threshold.is_well_formed()
  claim succeeds == leaves_room_for(total, claimants, threshold)
  claim if fails reason {
    reason != :malformed_threshold and reason.is_true_of(total, claimants, threshold)
  }

  claim if succeeds {
    result == one_at_a_time(total, held_back(claimants, threshold), method)
  }

  claim if succeeds {
    result.sum() == total and are_within_limits(held_back(claimants, threshold), result)
  }

  allot(total, hold_back(claimants, threshold), method) catch refusal {
    :total_above_maximums(room) = refusal else panic("a threshold only lowers maximums")
    fail :threshold_leaves_too_little_room(room)
  }
}

// Lowers the maximum of each claimant who is under the threshold to their minimum. A weight of 0
// wouldn't do, since it still takes the units that nobody else has room for.
fn hold_back(take claimants: List<Claimant>, threshold: Threshold) -> List<Claimant> {
  proved require are_well_formed(claimants) and threshold.is_well_formed()
  claim result == held_back(claimants, threshold)

  whole = claimants.sum(claimant => i128(claimant.weight))
  for edit claimant in claimants {
    if threshold.leaves_out(claimant.weight, whole) { claimant.maximum = claimant.minimum }
  }

  claimants
}

// Whether weight / whole is less than the threshold. The products may not fit in an i128.
fn Threshold.leaves_out(self, weight: Count, whole: wide.Factor) -> Bool {
  proved require @is_well_formed()
  claim result == @is_missed_by(weight, whole)

  wide.product(weight, @denominator) < wide.product(@numerator, whole)
}
