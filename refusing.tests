const plain = Claimant { weight: 1 }

test "a malformed request is refused, and the first claimant at fault is named" {
  expect check_request(-1, [plain]) fails :negative_total
  expect check_request(5, [plain, Claimant { weight: -1 }]) fails :negative_weight(1)
  expect check_request(5, [Claimant { weight: 1, maximum: -1 }]) fails :maximum_below_minimum(0)

  below_zero = Claimant { weight: 1, minimum: -1 }
  crossed = Claimant { weight: 1, minimum: 9, maximum: 8 }
  expect check_request(5, [plain, below_zero, crossed]) fails :negative_minimum(1)
  expect check_request(5, [plain, crossed, below_zero]) fails :maximum_below_minimum(1)
}

test "a negative total is reported before any claimant's fault" {
  faulty = each(
    Claimant { weight: -1 },
    Claimant { weight: 1, minimum: -1 },
    Claimant { weight: 1, minimum: 9, maximum: 8 },
  )

  expect allot(-1, [faulty], :dhondt) fails :negative_total
  expect allot(-1, [], :dhondt) fails :negative_total
}

test "of one claimant's faults, the weight comes first, then the minimum, then the maximum" {
  (faulty, reason) = each(
    (Claimant { weight: -1, minimum: -1 }, Refusal.negative_weight(0)),
    (Claimant { weight: -1, minimum: 2, maximum: 1 }, Refusal.negative_weight(0)),
    (Claimant { weight: -1, minimum: -1, maximum: -2 }, Refusal.negative_weight(0)),
    (Claimant { weight: 1, minimum: -1, maximum: -2 }, Refusal.negative_minimum(0)),
  )

  expect allot(5, [faulty], :dhondt) fails given and given == reason
}

test "an earlier claimant's fault comes first, whatever a later one's is" {
  crossed = Claimant { weight: 1, minimum: 9, maximum: 8 }
  below_zero = Claimant { weight: 1, minimum: -1 }
  later = Claimant { weight: -1 }
  expect allot(5, [crossed, later], :dhondt) fails :maximum_below_minimum(0)
  expect allot(5, [below_zero, later], :dhondt) fails :negative_minimum(0)
}

test "a claimant's fault is reported before a total that the limits rule out" {
  claimants = [Claimant { weight: 1, minimum: 4, maximum: 6 }, Claimant { weight: -1, maximum: 1 }]
  expect allot(each(3, 8), claimants, :dhondt) fails :negative_weight(1)
}

test "the total has to lie between the sums of the minimums and the maximums" {
  claimants = [
    Claimant { weight: 1, minimum: 2, maximum: 4 },
    Claimant { weight: 0, minimum: 1, maximum: 3 },
  ]

  expect check_request(2, claimants) fails :total_below_minimums(3)
  expect check_request(each(3..=7), claimants) succeeds
  expect check_request(8, claimants) fails :total_above_maximums(7)
}

test "with no claimants, only a total of 0 can be met" {
  expect check_request(0, []) succeeds
  expect check_request(1, []) fails :no_claimants
}

test "limits may add up to more than an Int holds" {
  most = Int.max_value()
  needy = Claimant { weight: 1, minimum: most }
  roomy = Claimant { weight: 1, maximum: most }
  expect check_request(most, [needy, needy, needy]) fails :total_below_minimums(3 * i128(most))
  expect check_request(most, [roomy, needy, plain]) succeeds
}

fn message(refusal: Refusal) -> Text { "{refusal}" }

test message {
  :negative_total           => "the total is negative"
  :negative_weight(2)       => "the claimant at index 2 has a negative weight"
  :negative_minimum(0)      => "the claimant at index 0 has a negative minimum"
  :maximum_below_minimum(1) => "the claimant at index 1 has a maximum below its minimum"
  :total_below_minimums(12) => "the minimums add up to 12, which is more than the total"
  :total_above_maximums(7)  => "the maximums add up to 7, which is less than the total"
  :no_claimants             => "there are units to hand out, but no claimants"
}
