// Says what the right answer to a request with groups is, in the way that rules.stet does for one
// list.

part of apportion

spec fn members_of(entry: Entry) -> [Entry] {
  if entry is :group(group) { group.members } else { [] }
}

spec fn weight_of(entry: Entry) -> Int {
  match entry {
    :claimant(claimant) => claimant.weight
    :group(group) => match group.weight {
      :own(weight) => weight
      :pooled => group.members.sum(member => weight_of(member))
    }
  }
}

spec fn working_minimum(entry: Entry) -> Int {
  match entry {
    :claimant(claimant) => claimant.minimum
    :group(group) => max(group.minimum, group.members.sum(member => working_minimum(member)))
  }
}

spec fn working_maximum(entry: Entry) -> Int? {
  match entry {
    :claimant(claimant) => claimant.maximum
    :group(group) => {
      if any member in group.members { working_maximum(member) is none } { return group.maximum }
      room = group.members.sum(member => working_maximum(member) else 0)
      min(group.maximum else room, room)
    }
  }
}

spec fn needed_by(entries: [Entry]) -> Int { entries.sum(entry => working_minimum(entry)) }

spec fn room_in(entries: [Entry]) -> Int? {
  if any entry in entries { working_maximum(entry) is none } { return none }
  entries.sum(entry => working_maximum(entry) else 0)
}
