// What must never happen to a group, its members or a caller, stated without working limits.

part of apportion

// Raising the total never shrinks the share of any claimant or group.
pub proof fn no_nested_share_shrinks(total: Int, larger: Int, entries: [Entry], method: Method) {
  require entries_fit_in_code(total, entries), entries_fit_in_code(larger, entries)
  require total <= larger
  claim if allot_nested(total, entries, method) returns shares {
    if allot_nested(larger, entries, method) returns later {
      every at in 0..entries.size { shares[at].is_at_most(later[at]) }
    }
  }

  if allot_nested(total, entries, method) returns shares {
    if allot_nested(larger, entries, method) returns later {
      divided_shares_only_grow(total, larger, as_claimants(entries), entries, shares, later, method)
    }
  }
}

// If any shares at all would meet a well-formed request, it isn't refused.
pub proof fn no_needless_nested_refusal(
  total: Int,
  entries: [Entry],
  method: Method,
  shares: [Share],
) {
  require entries_fit_in_code(total, entries)
  require every entry in entries { entry.is_well_formed() }
  require are_met_by(total, entries, shares)
  claim allot_nested(total, entries, method) succeeds

  met_shares_are_allowed(total, entries, shares)
}

// A request with no groups is met just when `allot` would meet it, and gets the same shares.
pub proof fn no_groups_change_nothing(
  total: Int,
  claimants: [Claimant],
  entries: [Entry],
  method: Method,
) {
  require fits_in_code(total, claimants), entries.size == claimants.size
  require every at in 0..entries.size { entries[at] == :claimant(claimants[at]) }
  claim (allot_nested(total, entries, method) succeeds)
    == (allot(total, claimants, method) succeeds)
  claim if allot_nested(total, entries, method) returns shares {
    if allot(total, claimants, method) returns units {
      every at in 0..entries.size { shares[at].units == units[at] }
    }
  }

  prove as_claimants(entries) == claimants
  prove can_be_met_nested(total, entries) == can_be_met(total, claimants)
}
