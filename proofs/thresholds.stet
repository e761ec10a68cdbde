// Shows what follows from holding back those who are under a threshold.

part of apportion

proof fn held_shares_can_be_taken(
  total: Int,
  entries: [Entry],
  threshold: Threshold,
  units: [Int],
) {
  require can_be_met_nested(total, entries), total < 1 << 63
  require units.sum() == total,
    are_within_limits(held_back(as_claimants(entries), threshold), units)
  claim every at in 0..entries.size { can_take(entries[at], units[at]) }
  claim every at in 0..entries.size {
    if entry_is_under(entries, at, threshold) { units[at] == working_minimum(entries[at]) }
  }

  figures_fit_claimants(total, entries)
  prove sum_of_weights(as_claimants(entries)) == weight_in(entries)
  no_share_exceeds_the_sum(as_claimants(entries), units)
}

proof fn zero_holds_nobody_back(claimants: [Claimant], threshold: Threshold) {
  require are_well_formed(claimants), threshold.numerator == 0, threshold.denominator >= 1
  claim held_back(claimants, threshold) == claimants
}

proof fn divided_share_is_unique(entry: Entry, share: Share, other: Share, method: Method) {
  require is_divided(entry, share, method),
    is_divided(entry, other, method),
    share.units == other.units
  claim share == other

  :group(group) = entry else return
  prove every at in 0..group.members.size { share.members[at] == other.members[at] } by {
    divided_share_is_unique(group.members[at], share.members[at], other.members[at], method)
  }
}

proof fn held_shares_show_room(
  total: Int,
  claimants: [Claimant],
  threshold: Threshold,
  units: [Int],
) {
  require units.sum() == total, are_within_limits(held_back(claimants, threshold), units)
  claim leaves_room_for(total, claimants, threshold)
}

proof fn taken_shares_show_room(total: Int, entries: [Entry], threshold: Threshold, units: [Int]) {
  require can_be_met_nested(total, entries), total < 1 << 63
  require units.size == entries.size, units.sum() == total
  require every at in 0..entries.size { can_take(entries[at], units[at]) }
  require every at in 0..entries.size {
    if entry_is_under(entries, at, threshold) { units[at] == working_minimum(entries[at]) }
  }

  claim leaves_room_for(total, as_claimants(entries), threshold)

  figures_fit_claimants(total, entries)
  prove sum_of_weights(as_claimants(entries)) == weight_in(entries)
  held_shares_show_room(total, as_claimants(entries), threshold, units)
}
