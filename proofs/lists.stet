// Shows that a share within a group's working limits can always be divided among its members.

part of apportion

spec fn is_sound(entry: Entry) -> Bool {
  not holds_fault(entry, :own_numbers) and not holds_fault(entry, :members_sums)
}

spec fn can_take(entry: Entry, units: Int) -> Bool {
  is_sound(entry)
    and 0 <= units < 1 << 63
    and working_minimum(entry) <= units <= (working_maximum(entry) else units)
}

proof fn sound_figures_are_well_formed(entry: Entry) {
  require is_sound(entry)
  claim 0 <= weight_of(entry) < 1 << 63 and 0 <= working_minimum(entry)
  claim if working_maximum(entry) is some(room) { working_minimum(entry) <= room }

  :group(group) = entry else return
  prove every member in group.members {
    0 <= weight_of(member)
      and 0 <= working_minimum(member) <= (working_maximum(member) else working_minimum(member))
  } by {
    sound_figures_are_well_formed(member)
  }
}

// The figures of a list that can meet a total lose nothing by being put in Claimants.
proof fn figures_fit_claimants(total: Int, entries: [Entry]) {
  require can_be_met_nested(total, entries), total < 1 << 63
  claim every entry in entries {
    0 <= weight_of(entry) < 1 << 63
      and 0 <= working_minimum(entry) <= total
      and working_minimum(entry) <= (working_maximum(entry) else total)
  }

  prove every entry in entries {
    0 <= weight_of(entry) < 1 << 63
      and 0 <= working_minimum(entry) <= (working_maximum(entry) else working_minimum(entry))
  } by {
    sound_figures_are_well_formed(entry)
  }
}

proof fn claimants_can_be_met(total: Int, entries: [Entry]) {
  require can_be_met_nested(total, entries), total < 1 << 63
  claim can_be_met(total, as_claimants(entries))

  figures_fit_claimants(total, entries)
}

proof fn list_is_met(total: Int, entries: [Entry], method: Method) {
  require can_be_met_nested(total, entries), total < 1 << 63

  spec units = list_shares(total, entries, method)
  claim units.sum() == total and every at in 0..entries.size { can_take(entries[at], units[at]) }

  figures_fit_claimants(total, entries)
  one_at_a_time_is_fair(total, as_claimants(entries), method)
  no_share_exceeds_the_sum(as_claimants(entries), units)
}

proof fn members_can_be_met(entry: Entry, units: Int) {
  require can_take(entry, units), entry is :group(_)
  claim can_be_met_nested(units, members_of(entry))
}

// Shares that follow the rule in each list add up, and keep to every entry's own limits.
proof fn divided_share_is_met(entry: Entry, share: Share, method: Method) {
  require can_take(entry, share.units), is_divided(entry, share, method)
  claim entry.is_met_by(share)

  :group(group) = entry else return

  // This is what working limits are for: the next division can't be refused.
  members_can_be_met(entry, share.units)
  list_is_met(share.units, group.members, method)
  prove every at in 0..group.members.size { group.members[at].is_met_by(share.members[at]) } by {
    divided_share_is_met(group.members[at], share.members[at], method)
  }
}

proof fn divided_shares_are_met(total: Int, entries: [Entry], shares: [Share], method: Method) {
  require are_divided_below(entries, shares, method), units_of(shares).sum() == total
  require every at in 0..entries.size { can_take(entries[at], shares[at].units) }
  claim are_met_by(total, entries, shares)

  prove every at in 0..entries.size { entries[at].is_met_by(shares[at]) } by {
    divided_share_is_met(entries[at], shares[at], method)
  }
}

proof fn divided_share_only_grows(entry: Entry, share: Share, later: Share, method: Method) {
  require is_divided(entry, share, method),
    is_divided(entry, later, method),
    share.units <= later.units
  claim share.is_at_most(later)

  :group(group) = entry else return
  one_at_a_time_only_adds(share.units, later.units, as_claimants(group.members), method)
  prove every at in 0..group.members.size { share.members[at].is_at_most(later.members[at]) } by {
    divided_share_only_grows(group.members[at], share.members[at], later.members[at], method)
  }
}

// The top list is divided as the claimants in `top`, whose limits may be tighter than the entries'.
proof fn divided_shares_only_grow(
  total: Int,
  larger: Int,
  top: [Claimant],
  entries: [Entry],
  shares: [Share],
  later: [Share],
  method: Method,
) {
  require total <= larger
  require units_of(shares) == one_at_a_time(total, top, method)
  require units_of(later) == one_at_a_time(larger, top, method)
  require are_divided_below(entries, shares, method), are_divided_below(entries, later, method)
  claim every at in 0..entries.size { shares[at].is_at_most(later[at]) }

  one_at_a_time_only_adds(total, larger, top, method)
  prove every at in 0..entries.size { shares[at].is_at_most(later[at]) } by {
    divided_share_only_grows(entries[at], shares[at], later[at], method)
  }
}

// Working limits rule out no share that keeps to every entry's own limits.
proof fn met_share_is_allowed(entry: Entry, share: Share) {
  require entry.is_well_formed(), entry.is_met_by(share)
  claim can_take(entry, share.units)

  :group(group) = entry else return
  prove every at in 0..group.members.size {
    can_take(group.members[at], share.members[at].units)
  } by {
    met_share_is_allowed(group.members[at], share.members[at])
  }
}

proof fn met_shares_are_allowed(total: Int, entries: [Entry], shares: [Share]) {
  require every entry in entries { entry.is_well_formed() }
  require are_met_by(total, entries, shares), total < 1 << 63
  claim every at in 0..entries.size { can_take(entries[at], shares[at].units) }
  claim can_be_met_nested(total, entries)

  prove every at in 0..entries.size { can_take(entries[at], shares[at].units) } by {
    met_share_is_allowed(entries[at], shares[at])
  }
}
