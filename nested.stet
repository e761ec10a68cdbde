// Divides a total among groups, and then within them.

part of apportion

pub type Entry = claimant(Claimant) | group(Group)

// A maximum of none is no limit.
pub data Group { weight: GroupWeight, members: List<Entry>, minimum: Int = 0, maximum: Int? = none }

// A group that pools weighs the sum of its members' weights.
pub type GroupWeight = own(Int) | pooled

// What one entry gets. A group's has a share for each of its members, in order, and a claimant's
// has none.
pub data Share { units: Int, members: List<Share> = [] }

// Why a request with groups can't be met. If several reasons apply, the one that's listed first
// here is given.
pub type NestedRefusal =
  | negative_total
  // Holds the entry's place, which is its index in each list from the top down.
  | faulty_entry(List<Size>, Fault)
  // These three are as in Refusal, for the top entries' working limits.
  | total_below_minimums(i128)
  | no_claimants
  | total_above_maximums(Int)

// What's wrong with one entry. Of one entry's faults, the one that's listed first here is given.
pub type Fault =
  // Faults in an entry's own numbers are looked for first, in a group before its members.
  | negative_weight
  | negative_minimum
  | maximum_below_minimum
  // Faults in what a group's members add up to are looked for next, in members before their group.
  | pooled_weight_too_large
  // Holds the sum of the members' working minimums, which is above the group's own maximum.
  | members_need_more(i128)
  // Holds the sum of the members' working maximums, which is below the group's own minimum.
  | members_take_less(i128)

NestedRefusal is Shown {
  fn text(self) -> Text {
    match self {
      :negative_total => Refusal.negative_total.text()
      :faulty_entry(place, fault) => fault.text_at(place.map(index => "{index}").join(", "))
      :total_below_minimums(needed) => Refusal.total_below_minimums(needed).text()
      :no_claimants => Refusal.no_claimants.text()
      :total_above_maximums(room) => Refusal.total_above_maximums(room).text()
    }
  }
}

fn Fault.text_at(self, place: Str) -> Text {
  match self {
    :negative_weight => "the entry at place {place} has a negative weight"
    :negative_minimum => "the entry at place {place} has a negative minimum"
    :maximum_below_minimum => "the entry at place {place} has a maximum below its minimum"
    :pooled_weight_too_large => "the pooled weight of the group at place {place} is too large"
    :members_need_more(needed) =>
      "the members of the group at place {place} need {needed}, which is more than its maximum"
    :members_take_less(room) => "the members of the group at place {place} can take only {room}, which is less than its minimum"
  }
}

// Returns each entry's share of the total, in the order that they're listed. So the entry at place
// 1, 0 gets `shares[1].members[0].units`.
//
// The total is divided among the entries as `allot` would, with each group as one claimant, and
// each group's share is then divided among its members. A group's limits are first tightened to
// what its members need and can take, so what it can't take goes to others.
pub fn allot_nested(total: Int, entries: [Entry], method: Method) -> List<Share>
    fails NestedRefusal {
  // A request is refused just when it's malformed or its limits rule out the total. The reason
  // that's given is true, and is the first in a fixed order.
  claim succeeds == can_be_met_nested(total, entries)
  claim if fails reason { reason.is_true_of(total, entries) }
  claim if fails reason { reason.comes_first(total, entries) }

  // The shares add up at every level, and every claimant and group keeps to its own limits.
  claim if succeeds { are_met_by(total, entries, result) }

  // Each list gets the one-at-a-time answer for its working limits.
  claim if succeeds { are_divided(total, entries, result, method) }

  // No request makes it overflow, crash, run out of stack or run forever.
  claim never panics
  claim terminates

  request = check_nested_request(total, entries)
  top = divide_list(total, request.top_claimants(), method)
  proof list_is_met(total, entries, method)
  request.divide_below(top, method)
}

fn Entry.members(self) -> [Entry] {
  match self {
    :claimant(_) => []
    :group(group) => group.members
  }
}
