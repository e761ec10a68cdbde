import /tests/entries { weighing }

test "the textbook election of eight seats" {
  parties = weighing([100_000, 80_000, 30_000, 20_000])
  expect allot(8, parties, :dhondt) == [4, 3, 1, 0]
  expect allot(8, parties, :sainte_lague) == [3, 3, 1, 1]
}

// From Balinski and Young's "Fair Representation".
test "six states on which all five methods disagree" {
  states = weighing([27_744, 25_178, 19_951, 14_610, 9_225, 3_292])
  expect allot(36, states, :adams) == [10, 9, 7, 5, 3, 2]
  expect allot(36, states, :dean) == [10, 9, 7, 5, 4, 1]
  expect allot(36, states, :huntington_hill) == [10, 9, 7, 6, 3, 1]
  expect allot(36, states, :sainte_lague) == [10, 9, 8, 5, 3, 1]
  expect allot(36, states, :dhondt) == [11, 9, 7, 5, 3, 1]
}

test "the README's example" {
  teams = [
    Claimant { weight: 5, maximum: 40 },
    Claimant { weight: 1, minimum: 10 },
    Claimant { weight: 3 },
  ]

  expect allot(100, teams, :sainte_lague) == [40, 15, 45]
}

test "a tie goes to whoever is listed first" {
  expect allot(5, weighing([7, 7, 7]), each(Method.all)) == [2, 2, 1]

  // The second unit is a tie between 20 / 2 and 10 / 1.
  expect allot(2, weighing([20, 10]), :dhondt) == [2, 0]
  expect allot(2, weighing([10, 20]), :dhondt) == [1, 1]
}

test "a minimum counts toward a share, and isn't added to it" {
  expect allot(10, [Claimant { weight: 1, minimum: 3 }, Claimant { weight: 1 }], :dhondt) == [5, 5]
  expect allot(10, [Claimant { weight: 1, minimum: 7 }, Claimant { weight: 9 }], :dhondt) == [7, 3]
}

test "what a maximum holds back goes to the others, by weight" {
  teams = [Claimant { weight: 90, maximum: 4 }, Claimant { weight: 2 }, Claimant { weight: 1 }]
  expect allot(10, teams, each(Method.all)) == [4, 4, 2]
}

test "too few units for everyone go to the heaviest" {
  expect allot(2, weighing([1, 900, 800]), each(Method.all)) == [0, 1, 1]
}

test "a weight of 0 gets its minimum, and then only what nobody else can take" {
  method = each(Method.all)
  claimants = [
    Claimant { weight: 0, maximum: 2 },
    Claimant { weight: 0, minimum: 1 },
    Claimant { weight: 1, maximum: 5 },
  ]

  expect allot(6, claimants, method) == [0, 1, 5]
  expect allot(7, claimants, method) == [1, 1, 5]
  expect allot(11, claimants, method) == [2, 4, 5]
}

test "weights that are the same as floats are told apart" {
  most = Int.max_value()
  expect allot(3, weighing([most - 1, most]), each(Method.all)) == [1, 2]
}

test "a request that can't be met gets no shares" {
  expect allot(3, [Claimant { weight: 1, maximum: 2 }], :dhondt) fails :total_above_maximums(2)
  expect allot(0, [], :dhondt) == []
}

test "the largest total is divided at once" {
  method = each(Method.all)
  most = Int.max_value()
  seventh = most / 7  // There's no remainder.
  expect allot(most, weighing([1, 2, 4]), method) == [seventh, 2 * seventh, 4 * seventh]
  expect allot(most, weighing([most, most]), method) == [most / 2 + 1, most / 2]
  expect allot(most, weighing([1]), method) == [most]
  expect allot(most, weighing([0, 0]), method) == [most, 0]

  capped = [Claimant { weight: 0, maximum: 1 << 62 }, Claimant { weight: 5, maximum: 9 }]
  expect allot(most, capped + weighing([0]), method) == [1 << 62, 9, most - (1 << 62) - 9]
}
