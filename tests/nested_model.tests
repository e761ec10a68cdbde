// Compares allot_nested with its slow model, and with allot.

import apportion { Entry, Method, Share }
import random
import ./drawing { add_weight_somewhere, draw_entries, draw_number }
import ./entries { units_at }
import ./models/groups
import ./outcomes { Outcome }
import ./sketches { Count, claimant_of }

// Returns the outcome that both had.
fn expect_model_answer(total: Int, entries: [Entry], method: Method) -> Outcome {
  expected = groups.answer(total, entries, method) catch refusal {
    expect apportion.allot_nested(total, entries, method) fails given and given == refusal
    return outcomes.of_refusal(refusal)
  }

  expect apportion.allot_nested(total, entries, method) == expected
  :met
}

test "drawn requests get the model's answer, and between them have every outcome" {
  method = each(Method.all)
  var rng = random.new(Int(method)), seen = Set<Outcome>()
  for _ in 0..3000 {
    entries = draw_entries(edit rng, 4)
    seen.add(expect_model_answer(draw_number(edit rng, 40), entries, method))
  }

  expect outcomes.missing_from(seen) == outcomes.only_with_a_threshold
}

test "any request gets the model's answer" (total: Int, entries: List<Entry>, method: Method) {
  _ = expect_model_answer(total, entries, method)
}

test "a request with no groups gets allot's shares" (
  sketches: List<(Count, u8, u32?)>,
  total: Count,
  method: Method,
) {
  claimants = sketches.map(((weight, minimum, room)) => claimant_of(weight, minimum, room))
  entries = claimants.map(claimant => Entry.claimant(claimant))
  shares = apportion.allot(total, claimants, method) catch refusal {
    expect apportion.allot_nested(total, entries, method) fails given and "{given}" == "{refusal}"
    return
  }

  expect apportion.allot_nested(total, entries, method) == shares.map(units => Share { units })
}

test "gaining weight never shrinks a claimant's own share, however it's nested" {
  method = each(Method.all)
  var rng = random.new(Int(method)), gains = 0
  for _ in 0..3000 {
    total = rng.below(40)
    var entries = draw_entries(edit rng, 4)
    before = apportion.allot_nested(total, entries, method) catch _ { continue }
    place = add_weight_somewhere(edit rng, edit entries) else continue
    after = apportion.allot_nested(total, entries, method) catch :faulty_entry(
      _, :pooled_weight_too_large,
    ) {
      continue
    }

    expect units_at(after, place) >= units_at(before, place)
    if units_at(after, place) > units_at(before, place) { gains += 1 }
  }

  expect gains >= 100
}
