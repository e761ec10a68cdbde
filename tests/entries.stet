// Short ways to write a request's entries, and its answer, in a test. This isn't a .tests file,
// since the scripts in test/ use it too.

import apportion { Claimant, Entry, Group, Share }

pub fn weighing(weights: [Int]) -> List<Claimant> { weights.map(weight => Claimant { weight }) }

pub fn one(weight: Int, minimum: Int = 0, maximum: Int? = none) -> Entry {
  :claimant(Claimant { weight, minimum, maximum })
}

pub fn group(
  weight: Int,
  take members: List<Entry>,
  minimum: Int = 0,
  maximum: Int? = none,
) -> Entry {
  :group(Group { weight: :own(weight), members, minimum, maximum })
}

pub fn pool(take members: List<Entry>, minimum: Int = 0, maximum: Int? = none) -> Entry {
  :group(Group { weight: :pooled, members, minimum, maximum })
}

// Pools that are each the only member of the one before, with `innermost` in the last.
pub fn chain(depth: Int, take innermost: Entry) -> List<Entry> {
  var entries: List<Entry> = [innermost]
  for _ in 0..depth { entries = [pool(entries)] }
  entries
}

// Writes a group's share and then its members', as in "4 [2, 1, 1]".
pub fn written(shares: [Share]) -> Text {
  parts = shares.map(share => {
    if share.members.is_empty() {
      "{share.units}"
    } else {
      "{share.units} [{written(share.members)}]"
    }
  })

  parts.join(", ")
}

pub fn units_at(shares: [Share], place: [Int]) -> Int {
  share = shares[place[0]]
  if place.size == 1 { share.units } else { units_at(share.members, place[1..]) }
}
