// Leaves out the entries whose weight is under a threshold.

part of apportion

// A fraction of the sum of the weights, from 0 to 1. So 5% is 5 / 100, and 3.25% is 325 / 10,000.
pub data Threshold { numerator: Int, denominator: Int }

// Why a threshold rules a request out. A request that has one can also be refused for any reason
// that it could be without.
pub type ThresholdRefusal =
  // This comes after a negative total, and before any other reason.
  | malformed_threshold
  // This comes last. It holds the largest total that could be met, which is the sum of the maximums
  // of those who reach the threshold and the minimums of those who don't.
  | threshold_leaves_too_little_room(Int)

ThresholdRefusal is Shown {
  fn text(self) -> Text {
    match self {
      :malformed_threshold =>
        "the threshold isn't a fraction from 0 to 1 with a positive denominator"
      :threshold_leaves_too_little_room(room) =>
        "the threshold leaves room for only {room}, which is less than the total"
    }
  }
}

// Returns the shares as `allot` does, except that a claimant whose weight is less than the
// threshold's fraction of all the weights wins no units. It gets just its minimum, which is 0
// unless you set one.
pub fn allot_with_threshold(
  total: Int,
  claimants: [Claimant],
  method: Method,
  threshold: Threshold,
) -> List<Int> fails Refusal | ThresholdRefusal {
  if total < 0 { fail Refusal.negative_total }
  check_threshold(threshold)
  check_request(total, claimants)
  divide_with_threshold(total, copy claimants, method, threshold)
}

// Returns the shares as `allot_nested` does, except that a top entry whose weight is less than the
// threshold's fraction of all the top weights wins no units. It gets just its working minimum. A
// group is judged as one entry, and its members aren't judged.
pub fn allot_nested_with_threshold(
  total: Int,
  entries: [Entry],
  method: Method,
  threshold: Threshold,
) -> List<Share> fails NestedRefusal | ThresholdRefusal {
  if total < 0 { fail NestedRefusal.negative_total }
  check_threshold(threshold)
  layout = lay_out(entries)
  figures = measure(layout)
  check_nested_request(total, layout, figures)
  claimants = list_claimants(proof_only(total), figures[..entries.size], proof_only(entries))
  top = divide_with_threshold(total, claimants, method, threshold)
  nest(divide_rows(top, layout, figures, method), layout)
}

fn check_threshold(threshold: Threshold) fails ThresholdRefusal {
  if threshold.denominator < 1 or not (0 <= threshold.numerator <= threshold.denominator) {
    fail :malformed_threshold
  }
}

// Divides a total that could be met if there were no threshold.
fn divide_with_threshold(
  total: Int,
  take claimants: List<Claimant>,
  method: Method,
  threshold: Threshold,
) -> List<Int> fails ThresholdRefusal {
  allot(total, hold_back(claimants, threshold), method) catch refusal {
    :total_above_maximums(room) = refusal else panic("a threshold only lowers maximums")
    fail :threshold_leaves_too_little_room(room)
  }
}

// Lowers the maximum of each claimant who is under the threshold to their minimum. A weight of 0
// wouldn't do, since it still takes the units that nobody else has room for.
fn hold_back(take claimants: List<Claimant>, threshold: Threshold) -> List<Claimant> {
  whole = claimants.sum(claimant => i128(claimant.weight))
  for edit claimant in claimants {
    if threshold.leaves_out(claimant.weight, whole) { claimant.maximum = claimant.minimum }
  }

  claimants
}

// Whether weight / whole is less than the threshold. The products may not fit in an i128.
fn Threshold.leaves_out(self, weight: Count, whole: wide.Factor) -> Bool {
  wide.product(weight, @denominator) < wide.product(@numerator, whole)
}
