// Names each way that a request can end, so that a test can say which ones its requests never had.

import apportion { NestedRefusal, ThresholdRefusal }

pub type Outcome =
  | met
  | negative_total
  | negative_weight
  | negative_minimum
  | maximum_below_minimum
  | pooled_weight_too_large
  | members_need_more
  | members_take_less
  | total_below_minimums
  | no_claimants
  | total_above_maximums
  // It was met, and the threshold changed the shares.
  | met_differently
  | malformed_threshold
  | threshold_leaves_too_little_room

pub const only_with_a_threshold: List<Outcome> = [
  :met_differently,
  :malformed_threshold,
  :threshold_leaves_too_little_room,
]

pub fn missing_from(seen: Set<Outcome>) -> List<Outcome> {
  Outcome.all.filter(outcome => not seen.has(outcome))
}

pub table of_refusal(refusal: NestedRefusal) -> Outcome {
  :negative_total                            => :negative_total
  :faulty_entry(_, :negative_weight)         => :negative_weight
  :faulty_entry(_, :negative_minimum)        => :negative_minimum
  :faulty_entry(_, :maximum_below_minimum)   => :maximum_below_minimum
  :faulty_entry(_, :pooled_weight_too_large) => :pooled_weight_too_large
  :faulty_entry(_, :members_need_more(_))    => :members_need_more
  :faulty_entry(_, :members_take_less(_))    => :members_take_less
  :total_below_minimums(_)                   => :total_below_minimums
  :no_claimants                              => :no_claimants
  :total_above_maximums(_)                   => :total_above_maximums
}

pub table of_threshold_refusal(refusal: ThresholdRefusal) -> Outcome {
  :malformed_threshold                 => :malformed_threshold
  :threshold_leaves_too_little_room(_) => :threshold_leaves_too_little_room
}
