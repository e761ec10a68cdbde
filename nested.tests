import /tests/entries { chain, group, one, pool, written }

const most = Int.max_value()

fn answer(total: Int, entries: [Entry], method: Method) -> Text {
  written(allot_nested(total, entries, method))
}

test "an alliance wins a seat that its parties wouldn't alone" {
  allies: List<Entry> = [one(2400), one(1500), one(900)]
  expect answer(8, [one(5200), pool(allies)], :dhondt) == "4, 4 [2, 1, 1]"
  expect answer(8, [one(5200)] + allies, :dhondt) == "5, 2, 1, 0"
}

test "what a department's teams can't take goes to another" {
  small = group(3, [one(1, maximum: 10), one(1, maximum: 20)])
  teams: List<Entry> = [one(2), one(1)]
  expect answer(100, [small, group(1, teams)], :sainte_lague) == "30 [10, 20], 70 [47, 23]"
  expect allot_nested(
    100,
    [small, group(1, teams, maximum: 60)],
    :sainte_lague,
  ) fails :total_above_maximums(90)
}

test "a group starts from its own minimum or its members', whichever is larger" {
  entries: List<Entry> = [
    group(1, [one(1, minimum: 4), one(5, minimum: 2)]),
    group(1, [one(3), one(1)], minimum: 4),
    one(8),
  ]

  expect allot_nested(9, entries, :sainte_lague) fails :total_below_minimums(10)
  expect answer(20, entries, :sainte_lague) == "6 [4, 2], 4 [3, 1], 10"
  expect answer(70, entries, :sainte_lague) == "7 [4, 3], 7 [5, 2], 56"
}

test "ties and first units are settled within each list" {
  entries: List<Entry> = [group(1, [one(1), group(1, [one(1), one(1)])]), one(1)]
  expect answer(3, entries, :dhondt) == "2 [1, 1 [1, 0]], 1"
  expect answer(7, entries, :dhondt) == "4 [2, 2 [1, 1]], 3"
  expect answer(1, [one(5), pool([one(2), one(4)])], :huntington_hill) == "0, 1 [0, 1]"
}

test "an empty group takes nothing, and weights of 0 take what their own list has left" {
  entries: List<Entry> = [group(9, []), pool([one(3, maximum: 2), one(0), one(0)]), one(2)]
  expect answer(10, entries, :dhondt) == "0, 6 [2, 4, 0], 4"
  expect allot_nested(1, [group(9, [])], :dhondt) fails :total_above_maximums(0)
  expect allot_nested(0, [], :dhondt) == []
}

fn with_inner_minimum(minimum: Int) -> List<Entry> {
  inner = pool([one(1, maximum: 2), one(1, maximum: 2)], minimum)
  [one(1), pool([one(1, minimum: 3), inner], maximum: 6)]
}

test "a refusal names the entry at fault by its place" {
  expect allot_nested(20, with_inner_minimum(5), :dhondt) fails :faulty_entry(
    [1, 1],
    :members_take_less(4),
  )
  expect allot_nested(20, with_inner_minimum(4), :dhondt) fails :faulty_entry(
    [1],
    :members_need_more(7),
  )
  expect allot_nested(20, with_inner_minimum(each(4, 5)) + [one(-1)], :dhondt) fails :faulty_entry(
    [2],
    :negative_weight,
  )
}

test "sums may be larger than an Int, unless they're a pooled weight" {
  giants: List<Entry> = [one(most, maximum: most), one(most, maximum: most)]
  expect answer(most, [group(1, giants), one(1)], :dhondt)
    == "{1 << 62} [{1 << 61}, {1 << 61}], {(1 << 62) - 1}"
  expect allot_nested(most, [pool(giants), one(1)], :dhondt) fails :faulty_entry(
    [0],
    :pooled_weight_too_large,
  )
  expect allot_nested(
    most,
    [pool([one(1, minimum: most), one(1, minimum: most)])],
    :dhondt,
  ) fails :total_below_minimums(18_446_744_073_709_551_614)
}

test "a huge total is divided among a thousand pools of a hundred" {
  entries = List.filled(1000, pool(List.filled(100, one(1))))
  each_pool = Share {
    units: 1_000_000_000_000_000,
    members: List.filled(100, Share { units: 10_000_000_000_000 }),
  }

  expect allot_nested(1_000_000_000_000_000_000, entries, each(Method.all))
    == List.filled(1000, each_pool)
}

test "the largest total goes down a chain of 10,000 pools" {
  shares = allot_nested(most, chain(10_000, one(1)), each(Method.all))
  var level: [Share] = shares
  for _ in 0..=10_000 {
    expect level.size == 1 and level[0].units == most
    level = level[0].members
  }

  expect level.is_empty()
}

// These are the README's examples of rules that hold only within one list.
test "claimants in different lists aren't compared" {
  // A heavier claimant gets less than a lighter one, though 1 and 9 would be in exact proportion.
  expect answer(10, [group(9, [one(1)]), group(1, [one(9)])], each(Method.all)) == "9 [9], 1 [1]"

  // A weight of 0 gets units while a claimant with weight has room.
  expect answer(4, [group(1, [one(0)]), one(1)], each(Method.all)) == "2 [2], 2"

  // One claimant gets a second unit while another has none.
  expect answer(3, [one(9), pool([one(1), one(1)])], :adams) == "2, 1 [1, 0]"
}
