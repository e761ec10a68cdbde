// Shows what follows from holding back those who are under a threshold.

part of apportion

proof fn held_shares_can_be_taken(
  total: Int,
  entries: [Entry],
  threshold: Threshold,
  units: [Int],
) {
  require can_all_be_met(total, entries), total < 1 << 63
  require units.sum() == total,
    are_within_limits(held_back(as_claimants(entries), threshold), units)
  claim every at in 0..entries.size { can_take(entries[at], units[at]) }
  claim every at in 0..entries.size {
    if entry_is_under(entries, at, threshold) { units[at] == working_minimum(entries[at]) }
  }

  figures_fit_claimants(total, entries)
  prove sum_of_weights(as_claimants(entries)) == entries.sum(entry => weight_of(entry))
  no_share_exceeds_the_sum(as_claimants(entries), units)
}
