// Says what the right answer to a request with a threshold is, in the way that rules.stet does for
// one without. The arithmetic is exact.

part of apportion

pub spec fn Threshold.is_well_formed(self) -> Bool {
  1 <= @denominator and 0 <= @numerator <= @denominator
}

// Whether `weight` is less than this fraction of `whole`, multiplied out.
pub spec fn Threshold.is_missed_by(self, weight: Int, whole: Int) -> Bool {
  weight * @denominator < @numerator * whole
}

// Whether the claimant at this index is under the threshold.
pub spec fn is_under(claimants: [Claimant], at: Int, threshold: Threshold) -> Bool {
  0 <= at < claimants.size
    and threshold.is_missed_by(claimants[at].weight, sum_of_weights(claimants))
}

// The same claimants, except that those under the threshold have no room past their minimum.
spec fn held_back(claimants: [Claimant], threshold: Threshold) -> [Claimant] {
  whole = sum_of_weights(claimants)
  claimants.map(claimant => {
    if threshold.is_missed_by(claimant.weight, whole) {
      Claimant { ..claimant, maximum: claimant.minimum }
    } else {
      claimant
    }
  })
}

spec fn leaves_room_for(total: Int, claimants: [Claimant], threshold: Threshold) -> Bool {
  held = held_back(claimants, threshold)
  not are_all_capped(held) or total <= sum_of_maximums(held)
}

spec fn ThresholdRefusal.is_true_of(
  self,
  total: Int,
  claimants: [Claimant],
  threshold: Threshold,
) -> Bool {
  held = held_back(claimants, threshold)
  match self {
    :malformed_threshold => not threshold.is_well_formed()
    :threshold_leaves_too_little_room(room) =>
      are_all_capped(held) and room == sum_of_maximums(held) and total > room
  }
}

// Whether the top entry at this index is under the threshold.
pub spec fn entry_is_under(entries: [Entry], at: Int, threshold: Threshold) -> Bool {
  0 <= at < entries.size and threshold.is_missed_by(weight_of(entries[at]), weight_in(entries))
}

// As `are_divided`, with those under the threshold held back in the top list, and only there.
spec fn are_divided_with(
  threshold: Threshold,
  total: Int,
  entries: [Entry],
  shares: [Share],
  method: Method,
) -> Bool {
  units_of(shares) == one_at_a_time(total, held_back(as_claimants(entries), threshold), method)
    and are_divided_below(entries, shares, method)
}
