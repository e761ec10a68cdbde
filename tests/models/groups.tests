// A slow, recursive model of allot_nested, which follows the section "Groups" in README.md. Of the
// package's code it uses only allot, which is checked against a model of its own.

import apportion { Claimant, Entry, Method, NestedRefusal, Share }

const most = Int.max_value()

fn members_of(entry: Entry) -> [Entry] {
  if entry is :group(group) { group.members } else { [] }
}

// A pool has no weight of its own, so none that could be negative.
fn own_numbers(entry: Entry) -> Claimant {
  match entry {
    :claimant(claimant) => claimant
    :group(group) => Claimant {
      weight: if group.weight is :own(weight) { weight } else { 0 },
      minimum: group.minimum,
      maximum: group.maximum,
    }
  }
}

pub fn weight_of(entry: Entry) -> i128 {
  if entry is :group(group) and group.weight == :pooled { return group.members.sum(weight_of) }
  own_numbers(entry).weight
}

pub fn working_minimum(entry: Entry) -> i128 {
  max(own_numbers(entry).minimum, members_of(entry).sum(working_minimum))
}

fn working_maximum(entry: Entry) -> i128? {
  own: i128? = own_numbers(entry).maximum
  if entry is :claimant(_) { return own }
  [own, room_in(members_of(entry))].filter_map(limit => limit).min()
}

pub fn room_in(entries: [Entry]) -> i128? {
  var room: i128 = 0
  for entry in entries { room += try working_maximum(entry) }
  room
}

fn check_own_numbers(entries: [Entry], above: [Size]) fails NestedRefusal {
  for index, entry in entries {
    place = above + [index]
    own = own_numbers(entry)
    if own.weight < 0 { fail :faulty_entry(place, :negative_weight) }
    if own.minimum < 0 { fail :faulty_entry(place, :negative_minimum) }
    if (own.maximum else most) < own.minimum { fail :faulty_entry(place, :maximum_below_minimum) }
    check_own_numbers(members_of(entry), place)
  }
}

fn check_groups(entries: [Entry], above: [Size]) fails NestedRefusal {
  for index, entry in entries {
    :group(group) = entry else continue
    place = above + [index]
    check_groups(group.members, place)
    if weight_of(entry) > most { fail :faulty_entry(place, :pooled_weight_too_large) }

    needed = group.members.sum(working_minimum)
    if group.maximum is some(limit) and needed > limit {
      fail :faulty_entry(place, :members_need_more(needed))
    }

    if room_in(group.members) is some(room) and room < group.minimum {
      fail :faulty_entry(place, :members_take_less(room))
    }
  }
}

pub fn divided(total: Int, entries: [Entry], method: Method) -> List<Share> {
  claimants = entries.map(entry => Claimant {
    weight: Int(weight_of(entry)),
    minimum: Int(working_minimum(entry)),
    maximum: Int(min(working_maximum(entry) else most, most)),
  })

  units = apportion.allot(total, claimants, method) catch refusal { panic("refused: {refusal}") }
  List.filled_by(entries.size, at => Share {
    units: units[at],
    members: if entries[at] is :group(group) {
      divided(units[at], group.members, method)
    } else {
      []
    },
  })
}

pub fn answer(total: Int, entries: [Entry], method: Method) -> List<Share> fails NestedRefusal {
  if total < 0 { fail :negative_total }
  check_own_numbers(entries, [])
  check_groups(entries, [])

  needed = entries.sum(working_minimum)
  if total < needed { fail :total_below_minimums(needed) }
  if total > 0 and entries.is_empty() { fail :no_claimants }
  if room_in(entries) is some(room) and total > room { fail :total_above_maximums(Int(room)) }
  divided(total, entries, method)
}
