// Compares allot with its slow model.

import apportion { Claimant, Method, Refusal }
import ./models/one_list { next_winner }
import ./sketches { Count, Few, claimant_of }

// Expects that the maximums rule out the total, and that the refusal says just that.
fn expect_no_room(total: Int, claimants: [Claimant], method: Method) {
  room = claimants.sum(claimant => i128(claimant.maximum else 0))
  expect claimants.all(claimant => claimant.maximum is not none) and room < total

  reason: Refusal = if claimants.is_empty() {
    :no_claimants
  } else {
    :total_above_maximums(Int(room))
  }

  expect apportion.allot(total, claimants, method) fails given and given == reason
}

// Tries each total from the sum of the minimums up, until it's tried `count` or everyone is full.
fn expect_model_shares(claimants: [Claimant], method: Method, count: Int) {
  var shares = claimants.map(claimant => claimant.minimum)
  for _ in 0..count {
    total = shares.sum()
    expect apportion.allot(total, claimants, method) == shares
    winner = next_winner(claimants, method, shares) else {
      expect_no_room(total + 1, claimants, method)
      return
    }

    shares[winner] += 1
  }
}

test "small weights, which often tie, get the model's shares" (
  sketches: List<(Few, Few, Few?)>,
  method: Method,
) {
  claimants = sketches.map(((weight, minimum, room)) => claimant_of(weight, minimum, room))
  expect_model_shares(claimants, method, 60)
}

test "weights of any size get the model's shares" (
  sketches: List<(Count, Few, Few?)>,
  method: Method,
) {
  claimants = sketches.map(((weight, minimum, room)) => claimant_of(weight, minimum, room))
  expect_model_shares(claimants, method, 60)
}

test "every small world of three claimants gets the model's shares" {
  method = each(Method.all)
  var kinds = List<Claimant>()
  for weight in [0, 1, 3] {
    kinds.extend([
      claimant_of(weight, 0, none),
      claimant_of(weight, 2, 0),
      claimant_of(weight, 1, 3),
    ])
  }

  for a in kinds {
    for b in kinds {
      for c in kinds { expect_model_shares([a, b, c], method, 12) }
    }
  }
}

// The model can't count up to a large total. But it can say who gets the unit after one, and that
// no unit was given ahead of a stronger claim, which only one set of shares satisfies.
test "a total of any size gets the model's shares" (
  sketches: List<(Count, Count, Count?)>,
  extra: Count,
  method: Method,
) {
  // The minimums and the extra units each take up to half of an Int.
  claimants = sketches.map(((weight, minimum, room)) => {
    claimant_of(weight, minimum / 2 / sketches.size, room.map(units => units / 2))
  })

  var total = claimants.sum(claimant => claimant.minimum) + extra / 2
  shares = apportion.allot(total, claimants, method) catch _ {
    expect_no_room(total, claimants, method)
    return
  }

  expect shares.sum() == total
  for at, claimant in claimants {
    expect claimant.minimum <= shares[at] <= (claimant.maximum else total)
    if shares[at] == claimant.minimum { continue }

    var with_last_unit_returned = copy shares
    with_last_unit_returned[at] -= 1
    expect next_winner(claimants, method, with_last_unit_returned) == at
  }

  if next_winner(claimants, method, shares) is some(winner) {
    var grown = copy shares
    grown[winner] += 1
    expect apportion.allot(total + 1, claimants, method) == grown
  }
}
