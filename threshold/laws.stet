// What a threshold must never do to a claimant or a caller, stated without any method's arithmetic.
// Where a law has a plain counterpart, both rest on one lemma, which is used here on the claimants
// as `held_back` gives them.

part of apportion

// With a threshold of 0, a request is met just when it would be with none, and gets the same
// shares.
pub proof fn zero_threshold_changes_nothing(
  total: Int,
  claimants: [Claimant],
  method: Method,
  threshold: Threshold,
) {
  require fits_in_code(total, claimants)
  require threshold.numerator == 0, threshold.denominator >= 1
  claim (allot_with_threshold(total, claimants, method, threshold) succeeds)
    == (allot(total, claimants, method) succeeds)
  claim if allot_with_threshold(total, claimants, method, threshold) returns shares {
    if allot(total, claimants, method) returns plain { shares == plain }
  }

  if can_be_met(total, claimants) { zero_holds_nobody_back(claimants, threshold) }
}

// The same goes for a request with groups, at every level.
pub proof fn zero_nested_threshold_changes_nothing(
  total: Int,
  entries: [Entry],
  method: Method,
  threshold: Threshold,
) {
  require entries_fit_in_code(total, entries)
  require threshold.numerator == 0, threshold.denominator >= 1
  claim (allot_nested_with_threshold(total, entries, method, threshold) succeeds)
    == (allot_nested(total, entries, method) succeeds)
  claim if allot_nested_with_threshold(total, entries, method, threshold) returns shares {
    if allot_nested(total, entries, method) returns plain { shares == plain }
  }

  if not can_be_met_nested(total, entries) { return }
  claimants_can_be_met(total, entries)
  zero_holds_nobody_back(as_claimants(entries), threshold)
  if allot_nested_with_threshold(total, entries, method, threshold) returns shares {
    if allot_nested(total, entries, method) returns plain {
      // The top shares are the same, and each one decides all the shares below it.
      prove every at in 0..entries.size { shares[at] == plain[at] } by {
        // The lemma spares an importer's search the induction over the groups.
        divided_share_is_unique(entries[at], shares[at], plain[at], method)
      }
    }
  }
}

// Raising the total never shrinks anyone's share.
pub proof fn no_share_shrinks_with_threshold(
  total: Int,
  larger: Int,
  claimants: [Claimant],
  method: Method,
  threshold: Threshold,
) {
  require fits_in_code(total, claimants), fits_in_code(larger, claimants)
  require total <= larger
  claim if allot_with_threshold(total, claimants, method, threshold) returns shares {
    if allot_with_threshold(larger, claimants, method, threshold) returns later {
      every at in 0..claimants.size { shares[at] <= later[at] }
    }
  }

  one_at_a_time_only_adds(total, larger, held_back(claimants, threshold), method)
}

// Nor does it shrink the share of any claimant or group, in a request with groups.
pub proof fn no_nested_share_shrinks_with_threshold(
  total: Int,
  larger: Int,
  entries: [Entry],
  method: Method,
  threshold: Threshold,
) {
  require entries_fit_in_code(total, entries), entries_fit_in_code(larger, entries)
  require total <= larger
  claim if allot_nested_with_threshold(total, entries, method, threshold) returns shares {
    if allot_nested_with_threshold(larger, entries, method, threshold) returns later {
      every at in 0..entries.size { shares[at].is_at_most(later[at]) }
    }
  }

  if allot_nested_with_threshold(total, entries, method, threshold) returns shares {
    if allot_nested_with_threshold(larger, entries, method, threshold) returns later {
      held = held_back(as_claimants(entries), threshold)
      divided_shares_only_grow(total, larger, held, entries, shares, later, method)
    }
  }
}

// A threshold never costs a unit to anyone who reaches it.
pub proof fn threshold_only_hurts_those_under(
  total: Int,
  claimants: [Claimant],
  method: Method,
  threshold: Threshold,
  i: Size,
) {
  require fits_in_code(total, claimants)
  require i < claimants.size, not is_under(claimants, i, threshold)
  claim if allot_with_threshold(total, claimants, method, threshold) returns shares {
    if allot(total, claimants, method) returns plain { shares[i] >= plain[i] }
  }

  held = held_back(claimants, threshold)
  if can_be_met(total, claimants) and can_be_met(total, held) {
    tighter_rivals_never_hurt(total, claimants, held, method, i)
  }
}

// Gaining weight never shrinks a claimant's own share, though it may push others under the
// threshold.
pub proof fn gaining_weight_never_hurts_with_threshold(
  total: Int,
  before: [Claimant],
  after: [Claimant],
  method: Method,
  threshold: Threshold,
  i: Size,
) {
  require fits_in_code(total, before)
  require i < before.size, after.size == before.size, after[i].weight >= before[i].weight
  require after[i].minimum == before[i].minimum, after[i].maximum == before[i].maximum
  require every at in 0..before.size { at == i or after[at] == before[at] }
  claim if allot_with_threshold(total, before, method, threshold) returns shares {
    if allot_with_threshold(total, after, method, threshold) returns later { shares[i] <= later[i] }
  }

  (first, second) = (held_back(before, threshold), held_back(after, threshold))
  if not (threshold.is_well_formed()
      and can_be_met(total, before)
      and can_be_met(total, first)
      and can_be_met(total, second)) {
    return
  }

  if is_under(before, i, threshold) { return }
  gain = after[i].weight - before[i].weight

  // Only claimant i has changed, so the sum rises by its gain. That keeps it in, and lets nobody
  // else in.
  prove after == before.with_item_at(i, after[i])
  prove sum_of_weights(after) == sum_of_weights(before) + gain
  prove not is_under(after, i, threshold)
  prove every at in 0..before.size {
    if is_under(before, at, threshold) { is_under(after, at, threshold) }
  }

  tighter_rivals_never_hurt(total, first, second, method, i)
}

// Nobody gets less than a lighter claimant, or than an equal one who is listed later, unless the
// one is at their maximum or the other at their minimum.
pub proof fn nobody_is_overtaken_with_threshold(
  total: Int,
  claimants: [Claimant],
  method: Method,
  threshold: Threshold,
  i: Size,
  j: Size,
) {
  require fits_in_code(total, claimants)
  require i < claimants.size, j < claimants.size

  spec (w, v) = (claimants[i].weight, claimants[j].weight)

  require w > v or (w == v and i < j)

  claim if allot_with_threshold(total, claimants, method, threshold) returns shares {
    shares[i] >= shares[j] or claimants[i].maximum == shares[i] or shares[j] == claimants[j].minimum
  }

  if not threshold.is_well_formed() or is_under(claimants, j, threshold) { return }

  // Whoever is as heavy as one who reaches the threshold reaches it too.
  prove not is_under(claimants, i, threshold)
  held = held_back(claimants, threshold)
  if can_be_met(total, held) { one_at_a_time_keeps_order(total, held, method, i, j) }
}

// If those who reach the threshold can have whole shares within their limits, at exactly `units`
// for every `weight`, and the others' minimums make up the total, those are the shares given.
pub proof fn exact_proportions_are_kept_with_threshold(
  total: Int,
  claimants: [Claimant],
  method: Method,
  threshold: Threshold,
  exact: [Int],
  units: Int,
  weight: Int,
) {
  require fits_in_code(total, claimants)
  require weight > 0, exact.sum() == total, are_within_limits(claimants, exact)
  require every at in 0..claimants.size {
    if is_under(claimants, at, threshold) {
      exact[at] == claimants[at].minimum
    } else {
      exact[at] * weight == units * claimants[at].weight
    }
  }

  claim if allot_with_threshold(total, claimants, method, threshold) returns shares {
    shares == exact
  }

  held = held_back(claimants, threshold)
  if can_be_met(total, held) {
    one_at_a_time_keeps_proportions(total, held, method, exact, units, weight)
  }
}

// If any shares at all would meet a well-formed request, and give those under the threshold just
// their minimums, it isn't refused.
pub proof fn no_needless_refusal_with_threshold(
  total: Int,
  claimants: [Claimant],
  method: Method,
  threshold: Threshold,
  shares: [Int],
) {
  require fits_in_code(total, claimants), threshold.is_well_formed()
  require every claimant in claimants { claimant.weight >= 0 and claimant.minimum >= 0 }
  require shares.sum() == total, are_within_limits(claimants, shares)
  require every at in 0..claimants.size {
    if is_under(claimants, at, threshold) { shares[at] == claimants[at].minimum }
  }

  claim allot_with_threshold(total, claimants, method, threshold) succeeds

  held_shares_show_room(total, claimants, threshold, shares)
}

// The same goes for a request with groups.
pub proof fn no_needless_nested_refusal_with_threshold(
  total: Int,
  entries: [Entry],
  method: Method,
  threshold: Threshold,
  shares: [Share],
) {
  require entries_fit_in_code(total, entries), threshold.is_well_formed()
  require every entry in entries { entry.is_well_formed() }
  require are_met_by(total, entries, shares)
  require every at in 0..entries.size {
    if entry_is_under(entries, at, threshold) { shares[at].units == working_minimum(entries[at]) }
  }

  claim allot_nested_with_threshold(total, entries, method, threshold) succeeds

  // The request could be met with no threshold, and the same shares show that it leaves room.
  met_shares_are_allowed(total, entries, shares)
  taken_shares_show_room(total, entries, threshold, units_of(shares))
}
