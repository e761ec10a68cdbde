// Compares requests that have a threshold with their slow model.

import apportion { Entry, Method, NestedRefusal, Threshold, ThresholdRefusal }
import random
import ./drawing { add_weight_somewhere, draw_entries, draw_number, draw_threshold }
import ./entries { one, units_at }
import ./models/groups
import ./models/thresholds
import ./outcomes { Outcome }
import ./sketches { Count, claimant_of }

const most = Int.max_value()

// Returns the outcome that both had.
fn expect_model_answer(
  total: Int,
  entries: [Entry],
  method: Method,
  threshold: Threshold,
) -> Outcome {
  expected = thresholds.answer(total, entries, method, threshold) catch refusal {
    match refusal {
      NestedRefusal(reason) => {
        expect apportion.allot_nested_with_threshold(
          total, entries, method, threshold,
        ) fails NestedRefusal(given) and given == reason
        return outcomes.of_refusal(reason)
      }
      ThresholdRefusal(reason) => {
        expect apportion.allot_nested_with_threshold(
          total, entries, method, threshold,
        ) fails ThresholdRefusal(given) and given == reason
        return outcomes.of_threshold_refusal(reason)
      }
    }
  }

  expect apportion.allot_nested_with_threshold(total, entries, method, threshold) == expected
  if expected == groups.answer(total, entries, method) { :met } else { :met_differently }
}

test "drawn requests get the model's answer, and between them have every outcome" {
  method = each(Method.all)
  var rng = random.new(Int(method)), seen = Set<Outcome>()
  for _ in 0..3000 {
    entries = draw_entries(edit rng, 2) + draw_entries(edit rng, 2)
    total = draw_number(edit rng, 40)
    seen.add(expect_model_answer(total, entries, method, draw_threshold(edit rng)))
  }

  expect outcomes.missing_from(seen) == []
}

test "any request gets the model's answer" (
  total: Int,
  entries: List<Entry>,
  method: Method,
  threshold: Threshold,
) {
  _ = expect_model_answer(total, entries, method, threshold)
}

test "huge weights get the model's answer at thresholds just either side of one of them" {
  var rng = random.new(1)
  for _ in 0..500 {
    weights = List.filled_by(2 + rng.below(8), _ => most - rng.below(1 << 62))
    denominator = most - rng.below(1000)
    reached = Int(i128(weights[0]) * denominator / weights.sum(weight => i128(weight)))
    entries = weights.map(weight => one(weight))
    for numerator in [reached, reached + 1] {
      _ = expect_model_answer(100, entries, :adams, Threshold { numerator, denominator })
    }
  }
}

test "a list of claimants gets the model's answer" (
  sketches: List<(Count, u8, u32?)>,
  total: Count,
  method: Method,
  percent: u8,
) {
  threshold = Threshold { numerator: percent, denominator: 100 }
  claimants = sketches.map(((weight, minimum, room)) => claimant_of(weight, minimum, room))
  entries = claimants.map(claimant => Entry.claimant(claimant))
  expected = thresholds.answer(total, entries, method, threshold) catch refusal {
    expect apportion.allot_with_threshold(total, claimants, method, threshold) fails given
      and "{given}" == "{refusal}"
    return
  }

  expect apportion.allot_with_threshold(total, claimants, method, threshold)
    == expected.map(share => share.units)
}

test "with a threshold, gaining weight never shrinks a claimant's own share, however it's nested" {
  method = each(Method.all)
  var rng = random.new(Int(method)), gains = 0
  for _ in 0..3000 {
    (total, threshold) = (rng.below(40), draw_threshold(edit rng))
    var entries = draw_entries(edit rng, 2) + draw_entries(edit rng, 2)
    before = apportion.allot_nested_with_threshold(total, entries, method, threshold) catch _ {
      continue
    }

    place = add_weight_somewhere(edit rng, edit entries) else continue

    // The gain may overflow a pool, or push out the only entry that had room.
    after = apportion.allot_nested_with_threshold(total, entries, method, threshold) catch refusal {
      expect refusal is :faulty_entry(_, :pooled_weight_too_large)
        | :threshold_leaves_too_little_room(_)
      continue
    }

    expect units_at(after, place) >= units_at(before, place)
    if units_at(after, place) > units_at(before, place) { gains += 1 }
  }

  expect gains >= 100
}
