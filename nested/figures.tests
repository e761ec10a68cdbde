import /tests/entries { group, one, pool }

fn figures_of(entry: Entry) -> Figures { measure(lay_out([entry]))[0] }

test "a pool weighs what its members do, and a member's own weight hides what's inside it" {
  expect figures_of(pool([one(1), pool([one(2), one(3)])])).weight == 6
  expect figures_of(pool([one(1), group(10, [one(2), one(3)])])).weight == 11
  expect figures_of(pool([one(1, maximum: 0), group(10, [])])).weight == 11
}

test "a working minimum is the larger of the group's own and its members' sum" {
  members: List<Entry> = [one(1, minimum: 2), pool([one(1, minimum: 3)], minimum: 4)]
  expect figures_of(pool(members, minimum: 5)).minimum == 6
  expect figures_of(pool(members, minimum: 7)).minimum == 7
}

test "a working maximum is the smaller of the group's own and its members' sum" {
  members: List<Entry> = [one(1, maximum: 2), pool([one(1)], maximum: 4)]
  expect figures_of(pool(members)).maximum == 6
  expect figures_of(pool(members, maximum: 7)).maximum == 6
  expect figures_of(pool(members, maximum: 5)).maximum == 5
}

test "one member with no maximum leaves a group just its own" {
  members: List<Entry> = [one(1, maximum: 2), one(1), one(1, maximum: 3)]
  expect figures_of(pool(members)).maximum is none
  expect figures_of(pool(members, maximum: 9)).maximum == 9
}

test "an empty group takes nothing" {
  expect figures_of(group(9, [], maximum: 5)) == Figures { weight: 9, minimum: 0, maximum: 0 }
}

test "figures may add up to more than an Int holds" {
  most = Int.max_value()
  huge = one(most, most, most)
  sum = 3 * i128(most)
  expect figures_of(pool([huge, pool([huge, huge])]))
    == Figures { weight: sum, minimum: sum, maximum: sum }
}
