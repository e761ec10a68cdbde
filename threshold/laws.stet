// What a threshold must never do to a claimant or a caller, stated without any method's arithmetic.

part of apportion

// With a threshold of 0, a request is met just when it would be with none, and gets the same
// shares.
pub proof fn zero_threshold_changes_nothing(
  total: Int,
  claimants: [Claimant],
  method: Method,
  threshold: Threshold,
) {
  require fits_in_code(total, claimants)
  require threshold.numerator == 0, threshold.denominator >= 1
  claim (allot_with_threshold(total, claimants, method, threshold) succeeds)
    == (allot(total, claimants, method) succeeds)
  claim if allot_with_threshold(total, claimants, method, threshold) returns shares {
    if allot(total, claimants, method) returns plain { shares == plain }
  }

  if can_be_met(total, claimants) { zero_holds_nobody_back(claimants, threshold) }
}

// The same goes for a request with groups, at every level.
pub proof fn zero_nested_threshold_changes_nothing(
  total: Int,
  entries: [Entry],
  method: Method,
  threshold: Threshold,
) {
  require entries_fit_in_code(total, entries)
  require threshold.numerator == 0, threshold.denominator >= 1
  claim (allot_nested_with_threshold(total, entries, method, threshold) succeeds)
    == (allot_nested(total, entries, method) succeeds)
  claim if allot_nested_with_threshold(total, entries, method, threshold) returns shares {
    if allot_nested(total, entries, method) returns plain { shares == plain }
  }

  if not can_all_be_met(total, entries) { return }
  claimants_can_be_met(total, entries)
  zero_holds_nobody_back(as_claimants(entries), threshold)
  if allot_nested_with_threshold(total, entries, method, threshold) returns shares {
    if allot_nested(total, entries, method) returns plain {
      prove every at in 0..entries.size { shares[at] == plain[at] } by {
        divided_share_is_unique(entries[at], shares[at], plain[at], method)
      }
    }
  }
}

// Raising the total never shrinks anyone's share.
pub proof fn no_share_shrinks_with_threshold(
  total: Int,
  larger: Int,
  claimants: [Claimant],
  method: Method,
  threshold: Threshold,
) {
  require fits_in_code(total, claimants), fits_in_code(larger, claimants)
  require total <= larger
  claim if allot_with_threshold(total, claimants, method, threshold) returns shares {
    if allot_with_threshold(larger, claimants, method, threshold) returns later {
      every at in 0..claimants.size { shares[at] <= later[at] }
    }
  }

  one_at_a_time_only_adds(total, larger, held_back(claimants, threshold), method)
}

// Nor does it shrink the share of any claimant or group, in a request with groups.
pub proof fn no_nested_share_shrinks_with_threshold(
  total: Int,
  larger: Int,
  entries: [Entry],
  method: Method,
  threshold: Threshold,
) {
  require entries_fit_in_code(total, entries), entries_fit_in_code(larger, entries)
  require total <= larger
  claim if allot_nested_with_threshold(total, entries, method, threshold) returns shares {
    if allot_nested_with_threshold(larger, entries, method, threshold) returns later {
      every at in 0..entries.size { shares[at].is_at_most(later[at]) }
    }
  }

  if allot_nested_with_threshold(total, entries, method, threshold) returns shares {
    if allot_nested_with_threshold(larger, entries, method, threshold) returns later {
      one_at_a_time_only_adds(total, larger, held_back(as_claimants(entries), threshold), method)
      prove every at in 0..entries.size { shares[at].is_at_most(later[at]) } by {
        divided_share_only_grows(entries[at], shares[at], later[at], method)
      }
    }
  }
}
