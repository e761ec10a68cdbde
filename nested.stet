// Divides a total among groups, and then within them.

part of apportion

pub type Entry = claimant(Claimant) | group(Group)

// A maximum of none is no limit.
pub data Group { weight: GroupWeight, members: List<Entry>, minimum: Int = 0, maximum: Int? = none }

// A group that pools weighs the sum of its members' weights.
pub type GroupWeight = own(Int) | pooled

fn Entry.members(self) -> [Entry] {
  match self {
    :claimant(_) => []
    :group(group) => group.members
  }
}
