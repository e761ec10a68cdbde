import /tests/entries { group, one, pool, weighing, written }

const most = Int.max_value()
const five_percent = Threshold { numerator: 5, denominator: 100 }

fn fraction(numerator: Int, denominator: Int) -> Threshold { Threshold { numerator, denominator } }

test "a party that exactly reaches the threshold is in, and one below it is out" {
  field = weighing([4800, 3100, 1200, 500, 400])
  expect allot_with_threshold(30, field, :dhondt, five_percent) == [16, 10, 3, 1, 0]
  expect allot_with_threshold(30, field, :dhondt, fraction(0, 1)) == [15, 10, 3, 1, 1]
}

test "the threshold is judged once, against the whole sum" {
  expect allot_with_threshold(20, weighing([5000, 4031, 499, 470]), :sainte_lague, five_percent)
    == [11, 9, 0, 0]
}

test "a party under the threshold gets no first unit" {
  field = weighing([60, 37, 3, 0])
  expect allot_with_threshold(10, field, :adams, fraction(325, 10_000)) == [6, 4, 0, 0]
  expect allot_with_threshold(10, field, :adams, fraction(3, 100)) == [5, 4, 1, 0]
}

test "those who reach the threshold keep to their limits" {
  field = [
    Claimant { weight: 60, maximum: 8 },
    Claimant { weight: 30 },
    Claimant { weight: 6, minimum: 4 },
    Claimant { weight: 4 },
  ]

  expect allot_with_threshold(20, field, :sainte_lague, five_percent) == [8, 8, 4, 0]
}

test "rounding and overflow don't decide who reaches the threshold" {
  field = weighing([most, most, most - 1])
  expect allot_with_threshold(9, field, :dhondt, fraction(1, 3)) == [5, 4, 0]
  expect allot_with_threshold(9, field, :dhondt, fraction(3_074_457_345_618_258_602, most))
    == [3, 3, 3]
}

test "the threshold's numerator times the sum may be too large for an i128" {
  expect allot_with_threshold(
    1,
    weighing(List.filled(5, most)),
    :dhondt,
    fraction(most, most),
  ) fails :threshold_leaves_too_little_room(0)
}

test "a threshold may be 1, and nobody is under one if every weight is 0" {
  expect allot_with_threshold(5, weighing([0, 7]), :dhondt, fraction(1, 1)) == [0, 5]
  expect allot_with_threshold(5, weighing([0, 0]), :dhondt, five_percent) == [5, 0]
}

test "a malformed threshold comes after a negative total, and before a claimant's fault" {
  field = [Claimant { weight: 100 }, Claimant { weight: 1, minimum: -1 }]
  malformed = each(fraction(-1, 100), fraction(101, 100), fraction(0, 0), fraction(-5, -100))
  expect allot_with_threshold(5, field, :dhondt, malformed) fails :malformed_threshold
  expect allot_with_threshold(5, field, :dhondt, five_percent) fails :negative_minimum(1)
  expect allot_with_threshold(-1, field, :dhondt, malformed) fails :negative_total
  expect allot_with_threshold(-1, field, :dhondt, five_percent) fails :negative_total
}

test "a claimant under the threshold gets its minimum, and no more" {
  method = each(Method.all)
  field = [Claimant { weight: 96 }, Claimant { weight: 4, minimum: 2 }]
  expect allot_with_threshold(1000, field, method, five_percent) == [998, 2]
  expect allot_with_threshold(1, field, method, five_percent) fails :total_below_minimums(2)
}

test "what the others can't take is refused, and doesn't go to those under the threshold" {
  method = each(Method.all)
  field = [Claimant { weight: 96, maximum: 8 }, Claimant { weight: 4, minimum: 1, maximum: 5 }]
  expect allot_with_threshold(9, field, method, five_percent) == [8, 1]
  expect allot_with_threshold(
    each(10, 13),
    field,
    method,
    five_percent,
  ) fails :threshold_leaves_too_little_room(9)

  // This couldn't be met without the threshold either.
  expect allot_with_threshold(14, field, method, five_percent) fails :total_above_maximums(13)
}

test "if nobody reaches the threshold, there's no room for any units" {
  field = weighing([1, 1, 1])
  expect allot_with_threshold(0, field, :dhondt, fraction(1, 2)) == [0, 0, 0]
  expect allot_with_threshold(
    1,
    field,
    :dhondt,
    fraction(1, 2),
  ) fails :threshold_leaves_too_little_room(0)
  expect allot_with_threshold(1, [], :dhondt, fraction(1, 2)) fails :no_claimants
}

fn printed_refusal(total: Int, threshold: Threshold) -> Text {
  _ = allot_with_threshold(total, weighing([1, 1]), :dhondt, threshold) catch refusal {
    return "{refusal}"
  }

  "met"
}

test "one catch can print either kind of refusal" {
  expect printed_refusal(-1, five_percent) == "the total is negative"
  expect printed_refusal(1, fraction(1, 0))
    == "the threshold isn't a fraction from 0 to 1 with a positive denominator"
  expect printed_refusal(1, fraction(1, 1))
    == "the threshold leaves room for only 0, which is less than the total"
}

fn answer(total: Int, entries: [Entry], method: Method) -> Text {
  written(allot_nested_with_threshold(total, entries, method, five_percent))
}

test "small parties can get in by forming an alliance" {
  entries: List<Entry> = [one(56), one(30), one(4), pool([one(3), one(3)]), pool([one(2), one(2)])]
  expect answer(50, entries, :sainte_lague) == "31, 16, 0, 3 [2, 1], 0 [0, 0]"
}

test "a group is judged by its own weight, and its members aren't judged" {
  expect answer(40, [group(1, [one(97), one(3)]), one(1)], :sainte_lague) == "20 [19, 1], 20"
  expect answer(40, [group(1, [one(97), one(3)]), one(20)], :adams) == "0 [0, 0], 40"
}

test "a group under the threshold gets its working minimum, which its members divide" {
  members: List<Entry> = [one(3), one(1, minimum: 1)]
  expect answer(1000, [one(96), pool(members)], :adams) == "999, 1 [0, 1]"
  expect answer(1000, [one(96), pool(members, minimum: 8)], :adams) == "992, 8 [6, 2]"
}

test "what a group's members can't take is refused, and doesn't go to those under the threshold" {
  entries: List<Entry> = [pool([one(90, maximum: 5), one(6, maximum: 3)]), one(4)]
  expect answer(8, entries, :dhondt) == "8 [5, 3], 0"
  expect answer(9, entries, :dhondt) fails :threshold_leaves_too_little_room(8)
}

test "with groups, a malformed threshold also comes between a negative total and any fault" {
  entries: List<Entry> = [one(100), pool([one(1, minimum: -1)])]
  malformed = each(fraction(-1, 100), fraction(101, 100), fraction(0, 0))
  expect allot_nested_with_threshold(-1, entries, :dhondt, malformed) fails :negative_total
  expect allot_nested_with_threshold(5, entries, :dhondt, malformed) fails :malformed_threshold
  expect answer(5, entries, :dhondt) fails :faulty_entry([1, 0], :negative_minimum)
}

test "a group under the threshold is still refused if its members can't meet its limits" {
  cramped = pool([one(1, minimum: 2)], maximum: 1)
  expect answer(5, [one(100), cramped], :dhondt) fails :faulty_entry([1], :members_need_more(2))
}

test "a pool under the threshold is seated by its members' minimums, while a larger party isn't" {
  allies = pool([one(2, minimum: 1), one(2, minimum: 1)])
  expect answer(10, [one(90), one(6), allies], :dhondt) == "8, 0, 2 [1, 1]"
}

test "gaining weight can get a request refused, by pushing out the only rival with room" {
  expect answer(10, [one(95, maximum: 8), one(5)], :dhondt) == "8, 2"
  heavier: List<Entry> = [one(96, maximum: 8), one(5)]
  expect answer(10, heavier, :dhondt) fails :threshold_leaves_too_little_room(8)
}

test "an entry that can take nothing still counts toward the threshold's sum" {
  expect answer(20, [one(90), one(5)], :dhondt) == "19, 1"
  expect answer(20, [one(90), one(5), group(10, [])], :dhondt) == "20, 0, 0"
}

test "a line of others counts as one party, and a maximum of 0 keeps it in the sum with no seats" {
  named: List<Entry> = [one(600), one(292), one(48)]
  expect answer(20, named + [one(60)], :dhondt) == "13, 6, 0, 1"
  expect answer(20, named + [one(60, maximum: 0)], :dhondt) == "14, 6, 0, 0"
  expect answer(20, named, :dhondt) == "13, 6, 1"
}

test "a pool can seat a party with no votes" {
  allies: List<Entry> = [one(50, maximum: 2), one(0)]
  expect answer(10, [one(50), pool(allies)], :dhondt) == "5, 5 [2, 3]"
  expect answer(10, [one(50)] + allies, :dhondt) == "8, 2, 0"
}

test "pooling can cost allies a seat under Sainte-Laguë, with or without a threshold" {
  apart: List<Entry> = [one(88), one(6), one(6)]
  pooled: List<Entry> = [one(88), pool([one(6), one(6)])]
  expect answer(10, apart, :sainte_lague) == "8, 1, 1"
  expect answer(10, pooled, :sainte_lague) == "9, 1 [1, 0]"
  expect written(allot_nested(10, apart, :sainte_lague)) == "8, 1, 1"
  expect written(allot_nested(10, pooled, :sainte_lague)) == "9, 1 [1, 0]"
}

test "the sum of the maximums may still be more than the threshold leaves room for" {
  entries: List<Entry> = [one(96, maximum: 5), one(4, maximum: 3)]
  expect answer(10, entries, :dhondt) fails :total_above_maximums(8)
  expect answer(8, entries, :dhondt) fails :threshold_leaves_too_little_room(5)
  expect answer(5, entries, :dhondt) == "5, 0"
}

test "rounding and overflow don't decide which pools reach the threshold" {
  entries: List<Entry> = [pool([one(most - 1), one(1)]), one(most), pool([one(most - 2), one(1)])]
  expect written(allot_nested_with_threshold(9, entries, :dean, fraction(1, 3)))
    == "5 [4, 1], 4, 0 [0, 0]"
}
