// Says what the right answer to a request with groups is, in the way that rules.stet does for one
// list.

part of apportion

spec fn members_of(entry: Entry) -> [Entry] {
  if entry is :group(group) { group.members } else { [] }
}

spec fn weight_of(entry: Entry) -> Int {
  match entry {
    :claimant(claimant) => claimant.weight
    :group(group) => match group.weight {
      :own(weight) => weight
      :pooled => group.members.sum(member => weight_of(member))
    }
  }
}

pub spec fn working_minimum(entry: Entry) -> Int {
  match entry {
    :claimant(claimant) => claimant.minimum
    :group(group) => max(group.minimum, group.members.sum(member => working_minimum(member)))
  }
}

spec fn working_maximum(entry: Entry) -> Int? {
  match entry {
    :claimant(claimant) => claimant.maximum
    :group(group) => {
      if any member in group.members { working_maximum(member) is none } { return group.maximum }
      room = group.members.sum(member => working_maximum(member) else 0)
      min(group.maximum else room, room)
    }
  }
}

// A list's weight, working minimum and working maximum are the sums of its entries'.
spec fn weight_in(entries: [Entry]) -> Int { entries.sum(entry => weight_of(entry)) }

spec fn needed_by(entries: [Entry]) -> Int { entries.sum(entry => working_minimum(entry)) }

spec fn room_in(entries: [Entry]) -> Int? {
  if any entry in entries { working_maximum(entry) is none } { return none }
  entries.sum(entry => working_maximum(entry) else 0)
}

// Each entry as one claimant. A maximum that no total can reach is no limit. No other figure is
// outside an Int in a request that can be met, as `figures_fit_claimants` shows.
spec fn as_claimants(entries: [Entry]) -> [Claimant] {
  entries.map(entry => Claimant {
    weight: nearest_int(weight_of(entry)),
    minimum: nearest_int(working_minimum(entry)),
    maximum: if working_maximum(entry) is some(room) and room < 1 << 63 {
      nearest_int(room)
    } else {
      none
    },
  })
}

spec fn nearest_int(n: Int) -> Int { max(-(1 << 63), min(n, (1 << 63) - 1)) }

spec fn list_shares(total: Int, entries: [Entry], method: Method) -> [Int] {
  one_at_a_time(total, as_claimants(entries), method)
}

spec fn units_of(shares: [Share]) -> [Int] { shares.map(share => share.units) }

// Whether the top list, and every list below it, has the one-at-a-time answer.
spec fn are_divided(total: Int, entries: [Entry], shares: [Share], method: Method) -> Bool {
  units_of(shares) == list_shares(total, entries, method)
    and are_divided_below(entries, shares, method)
}

// Whether every list below the top has the one-at-a-time answer, whatever the top entries got.
spec fn are_divided_below(entries: [Entry], shares: [Share], method: Method) -> Bool {
  shares.size == entries.size
    and every at in 0..entries.size { is_divided(entries[at], shares[at], method) }
}

spec fn is_divided(entry: Entry, share: Share, method: Method) -> Bool {
  :group(group) = entry else return share.members.size == 0
  units_of(share.members) == list_shares(share.units, group.members, method)
    and every at in 0..group.members.size {
      is_divided(group.members[at], share.members[at], method)
    }
}

// Whether the shares have the request's shape, add up at every level, and keep to each entry's own
// limits. This makes no use of weights or working limits.
pub spec fn are_met_by(total: Int, entries: [Entry], shares: [Share]) -> Bool {
  shares.size == entries.size
    and shares.sum(share => share.units) == total
    and every at in 0..entries.size { entries[at].is_met_by(shares[at]) }
}

pub spec fn Entry.is_met_by(self, share: Share) -> Bool {
  match self {
    :claimant(claimant) => claimant.allows(share.units) and share.members.size == 0
    :group(group) => group.minimum <= share.units <= (group.maximum else share.units)
      and share.members.size == group.members.size
      and share.members.sum(member => member.units) == share.units
      and every at in 0..group.members.size { group.members[at].is_met_by(share.members[at]) }
  }
}

// Whether this share, and every one inside it, is at most its counterpart in `other`.
pub spec fn Share.is_at_most(self, other: Share) -> Bool {
  @units <= other.units
    and @members.size == other.members.size
    and every at in 0..@members.size { @members[at].is_at_most(other.members[at]) }
}

spec fn own_minimum(entry: Entry) -> Int {
  match entry {
    :claimant(claimant) => claimant.minimum
    :group(group) => group.minimum
  }
}

spec fn own_maximum(entry: Entry) -> Int? {
  match entry {
    :claimant(claimant) => claimant.maximum
    :group(group) => group.maximum
  }
}

// Whether neither this entry nor any inside it has a negative number, or weighs more than an Int.
pub spec fn Entry.is_well_formed(self) -> Bool {
  0 <= weight_of(self) < 1 << 63
    and own_minimum(self) >= 0
    and if self is :group(group) {
      every member in group.members { member.is_well_formed() }
    } else {
      true
    }
}

spec fn is_pool(entry: Entry) -> Bool { entry is :group(group) and group.weight == :pooled }

spec fn Fault.is_true_of(self, entry: Entry) -> Bool {
  members = members_of(entry)
  match self {
    :negative_weight => not is_pool(entry) and weight_of(entry) < 0
    :negative_minimum => own_minimum(entry) < 0
    :maximum_below_minimum => own_maximum(entry) is some(most) and most < own_minimum(entry)
    :pooled_weight_too_large => is_pool(entry) and weight_of(entry) >= 1 << 63
    :members_need_more(needed) => entry is :group(group)
      and needed == needed_by(members)
      and group.maximum is some(most)
      and needed > most
    :members_take_less(room) =>
      entry is :group(group) and room == room_in(members) and room < group.minimum
  }
}

// Where a fault stands among those of one entry.
spec fn Fault.rank(self) -> Int {
  match self {
    :negative_weight => 0
    :negative_minimum => 1
    :maximum_below_minimum => 2
    :pooled_weight_too_large => 3
    :members_need_more(_) => 4
    :members_take_less(_) => 5
  }
}

spec fn Fault.stage(self) -> Stage {
  if @rank() <= 2 { :own_numbers } else { :members_sums }
}

spec fn is_faulty(entry: Entry, stage: Stage) -> Bool {
  match stage {
    :own_numbers => Fault.negative_weight.is_true_of(entry)
      or Fault.negative_minimum.is_true_of(entry)
      or Fault.maximum_below_minimum.is_true_of(entry)
    :members_sums => {
      :group(group) = entry else return false
      Fault.pooled_weight_too_large.is_true_of(entry)
        or (group.maximum is some(most) and needed_by(group.members) > most)
        or (room_in(group.members) is some(room) and room < group.minimum)
    }
  }
}

// Whether this entry, or any inside it, has a fault of this stage.
spec fn holds_fault(entry: Entry, stage: Stage) -> Bool {
  is_faulty(entry, stage)
    or (entry is :group(group) and any member in group.members { holds_fault(member, stage) })
}

spec fn are_clear(entries: [Entry], stage: Stage) -> Bool {
  every entry in entries { not holds_fault(entry, stage) }
}

spec fn can_be_met_nested(total: Int, entries: [Entry]) -> Bool {
  0 <= total
    and are_clear(entries, :own_numbers)
    and are_clear(entries, :members_sums)
    and needed_by(entries) <= total <= (room_in(entries) else total)
}

pub spec fn entry_at(entries: [Entry], place: [Size]) -> Entry? {
  decreases place.size

  index = place.last() else return none
  if place.size == 1 { return entries.get(index) }
  above = entry_at(entries, place[..place.size - 1]) else return none
  members_of(above).get(index)
}

spec fn NestedRefusal.is_true_of(self, total: Int, entries: [Entry]) -> Bool {
  match self {
    :negative_total => total < 0
    :faulty_entry(place, fault) =>
      entry_at(entries, place) is some(entry) and fault.is_true_of(entry)
    :total_below_minimums(needed) => needed == needed_by(entries) and total < needed
    :no_claimants => entries.size == 0 and total > 0
    :total_above_maximums(room) => room == room_in(entries) and total > room
  }
}

// The place of the first entry with a fault of this stage, or [] if there's none. A group comes
// before its members for its own numbers, and after them for their sums.
spec fn first_faulty(entries: [Entry], stage: Stage) -> [Int] {
  at = entries.find_where(entry => holds_fault(entry, stage)) else return []
  if stage == :own_numbers and is_faulty(entries[at], stage) { return [at] }
  :group(group) = entries[at] else return [at]
  [at] + first_faulty(group.members, stage)
}

// Whether the entry has no other fault of the same stage that ranks before this one.
spec fn Fault.comes_first(self, entry: Entry) -> Bool {
  every other: Fault {
    if other.is_true_of(entry) and other.stage() == @stage() { @rank() <= other.rank() }
  }
}

// Whether no reason that's reported before this one is true of the request.
spec fn NestedRefusal.comes_first(self, total: Int, entries: [Entry]) -> Bool {
  no_entry_is_faulty = are_clear(entries, :own_numbers) and are_clear(entries, :members_sums)
  match self {
    :negative_total => true
    :faulty_entry(place, fault) => total >= 0
      and (fault.stage() == :own_numbers or are_clear(entries, :own_numbers))
      and place == first_faulty(entries, fault.stage())
      and entry_at(entries, place) is some(entry)
      and fault.comes_first(entry)
    :total_below_minimums(_) => total >= 0 and no_entry_is_faulty
    :no_claimants => no_entry_is_faulty
    :total_above_maximums(_) =>
      no_entry_is_faulty and total >= needed_by(entries) and entries.size > 0
  }
}

// As `fits_in_code` is for one list. Every request that a program can make fits.
spec fn entries_fit_in_code(total: Int, entries: [Entry]) -> Bool {
  Int.min_value() <= total <= Int.max_value() and entries.size <= max_list_size
}
