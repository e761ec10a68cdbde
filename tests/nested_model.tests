// Compares allot_nested with its slow model, and with allot.

import apportion { Entry, Method, NestedRefusal, Share }
import random
import ./drawing { add_weight_somewhere, draw_entries, draw_number }
import ./entries { units_at }
import ./models/groups
import ./sketches { Count, claimant_of }

// Returns the refusal that both gave, if they gave one.
fn expect_model_answer(total: Int, entries: [Entry], method: Method) -> NestedRefusal? {
  expected = groups.answer(total, entries, method) catch refusal {
    expect apportion.allot_nested(total, entries, method) fails given and given == refusal
    return refusal
  }

  expect apportion.allot_nested(total, entries, method) == expected
  none
}

pub fn outcome_name(refusal: NestedRefusal?) -> Text {
  reason = refusal else return "met"
  match reason {
    :negative_total => "negative total"
    :faulty_entry(_, :members_need_more(_)) => "members need more"
    :faulty_entry(_, :members_take_less(_)) => "members take less"
    :faulty_entry(_, fault) => "{fault}"
    :total_below_minimums(_) => "below minimums"
    :no_claimants => "no claimants"
    :total_above_maximums(_) => "above maximums"
  }
}

test "drawn requests get the model's answer, and between them have every outcome" {
  method = each(Method.all)
  var rng = random.new(Int(method)), outcomes = Set<Text>()
  for _ in 0..3000 {
    entries = draw_entries(edit rng, 4)
    outcomes.add(outcome_name(expect_model_answer(draw_number(edit rng, 40), entries, method)))
  }

  expect outcomes.size == 11
}

test "any request gets the model's answer" (total: Int, entries: List<Entry>, method: Method) {
  _ = expect_model_answer(total, entries, method)
}

test "a request with no groups gets allot's shares" (
  sketches: List<(Count, u8, u32?)>,
  total: Count,
  method: Method,
) {
  claimants = sketches.map(((weight, minimum, room)) => claimant_of(weight, minimum, room))
  entries = claimants.map(claimant => Entry.claimant(claimant))
  shares = apportion.allot(total, claimants, method) catch refusal {
    expect apportion.allot_nested(total, entries, method) fails given and "{given}" == "{refusal}"
    return
  }

  expect apportion.allot_nested(total, entries, method) == shares.map(units => Share { units })
}

test "gaining weight never shrinks a claimant's own share, however it's nested" {
  method = each(Method.all)
  var rng = random.new(Int(method)), gains = 0
  for _ in 0..3000 {
    total = rng.below(40)
    var entries = draw_entries(edit rng, 4)
    before = apportion.allot_nested(total, entries, method) catch _ { continue }
    place = add_weight_somewhere(edit rng, edit entries) else continue
    after = apportion.allot_nested(total, entries, method) catch :faulty_entry(
      _, :pooled_weight_too_large,
    ) {
      continue
    }

    expect units_at(after, place) >= units_at(before, place)
    if units_at(after, place) > units_at(before, place) { gains += 1 }
  }

  expect gains >= 100
}
