import /tests/entries { chain, group, one, pool }

const most = Int.max_value()

fn refusal_of(total: Int, entries: [Entry]) -> NestedRefusal? {
  _ = check_nested_request(total, entries) catch refusal { return refusal }
  none
}

// Its members need 2, and it can take only 1.
fn cramped() -> Entry { pool([one(1, minimum: 2)], maximum: 1) }

test "a negative total is reported before any entry's fault" {
  expect refusal_of(-1, [each(one(-1), cramped())]) == :negative_total
}

test "of one entry's own faults, the weight comes first, then the minimum, then the maximum" {
  (faulty, fault) = each(
    (one(-1, -1, -2), Fault.negative_weight),
    (one(1, -1, -2), Fault.negative_minimum),
    (one(1, 2, 1), Fault.maximum_below_minimum),
    (group(-1, [], -1, -2), Fault.negative_weight),
    (group(1, [], -1, -2), Fault.negative_minimum),
    (pool([], 2, 1), Fault.maximum_below_minimum),
  )

  expect refusal_of(5, [one(1), pool([one(1), one(1), faulty])]) == :faulty_entry([1, 2], fault)
}

test "a group's own numbers are looked at before its members', and those before a later entry's" {
  expect refusal_of(5, [pool([one(-1)], minimum: -1)]) == :faulty_entry([0], :negative_minimum)
  expect refusal_of(5, [pool([pool([one(1, -1)]), one(-1)]), one(-1)])
    == :faulty_entry([0, 0, 0], :negative_minimum)
}

test "any entry's own fault comes before an earlier group's sums" {
  expect refusal_of(5, [cramped(), pool([one(-1)])]) == :faulty_entry([1, 0], :negative_weight)
}

test "a group's sums are looked at after its members', and before a later entry's members'" {
  expect refusal_of(5, [pool([one(1), cramped()], maximum: 0)])
    == :faulty_entry([0, 1], :members_need_more(2))
  expect refusal_of(5, [cramped(), pool([cramped()])]) == :faulty_entry([0], :members_need_more(2))
}

test "a pooled weight that's too large comes before the group's limits" {
  members: List<Entry> = [one(most, 2, 2), one(1, 2, 2)]
  expect refusal_of(4, [each(pool(members, maximum: 3), pool(members, minimum: 5))])
    == :faulty_entry([0], :pooled_weight_too_large)
}

test "only a pool's weight can be too large, and it may be the largest Int" {
  expect refusal_of(4, [pool([one(most - 1), one(1)]), group(1, [one(most), one(most)])]) is none
}

test "a group's limits may just meet its members'" {
  members: List<Entry> = [one(1, 1, 3), one(1, 2, 4)]
  expect refusal_of(3, [pool(members, maximum: 3)]) is none
  expect refusal_of(3, [pool(members, maximum: 2)]) == :faulty_entry([0], :members_need_more(3))
  expect refusal_of(7, [pool(members, minimum: 7)]) is none
  expect refusal_of(7, [pool(members, minimum: 8)]) == :faulty_entry([0], :members_take_less(7))
  expect refusal_of(1, [pool([], minimum: 1)]) == :faulty_entry([0], :members_take_less(0))
}

test "the total has to lie between the sums of the top working limits" {
  entries: List<Entry> = [pool([one(1, 2, 4)], minimum: 3), pool([one(1, 1)], maximum: 3)]
  expect refusal_of(3, entries) == :total_below_minimums(4)
  expect refusal_of(each(4..=7), entries) is none
  expect refusal_of(8, entries) == :total_above_maximums(7)
}

test "with no entries, only a total of 0 can be met" {
  expect refusal_of(0, []) is none
  expect refusal_of(1, []) == :no_claimants
}

test "members' limits may add up to more than an Int holds" {
  needy = pool([one(1, most), one(1, most)])
  expect refusal_of(most, [pool([needy, needy], maximum: most)])
    == :faulty_entry([0], :members_need_more(4 * i128(most)))
  expect refusal_of(most, [pool([one(1, 0, most), one(1, 0, most)], minimum: most)]) is none
}

test "a fault can lie deeper than the stack" {
  expect refusal_of(1, chain(200_000, one(-1)))
    == :faulty_entry(List.filled(200_001, Size(0)), :negative_weight)
}

fn message(refusal: NestedRefusal) -> Text { "{refusal}" }

test "a refusal of the total reads as it does without groups" {
  expect message(:negative_total) == "the total is negative"
  expect message(:total_below_minimums(12))
    == "the minimums add up to 12, which is more than the total"
  expect message(:total_above_maximums(7))
    == "the maximums add up to 7, which is less than the total"
  expect message(:no_claimants) == "there are units to hand out, but no claimants"
}

test "a fault's message gives the entry's place" {
  (fault, expected) = each(
    (Fault.negative_weight, "the entry at place 1, 0 has a negative weight"),
    (Fault.negative_minimum, "the entry at place 1, 0 has a negative minimum"),
    (Fault.maximum_below_minimum, "the entry at place 1, 0 has a maximum below its minimum"),
    (Fault.pooled_weight_too_large, "the pooled weight of the group at place 1, 0 is too large"),
    (
      Fault.members_need_more(7),
      "the members of the group at place 1, 0 need 7, which is more than its maximum",
    ),
    (
      Fault.members_take_less(4),
      "the members of the group at place 1, 0 can take only 4, which is less than its minimum",
    ),
  )

  expect message(:faulty_entry([1, 0], fault)) == expected
}
