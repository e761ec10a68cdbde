// Compares requests that have a threshold with a slow model, which is written from the ticket's
// words. It judges by big integers, and takes those under the threshold out of the list.

import apportion { Claimant, Entry, Method, NestedRefusal, Share, Threshold, ThresholdRefusal }
import big { Integer }
import random
import ./entries { one }
import ./nested_model as plain
import ./sketches { Count, claimant_of }

const most = Int.max_value()

fn is_under(entry: Entry, entries: [Entry], threshold: Threshold) -> Bool {
  var bar = Integer.from_int(0)
  for other in entries { bar = bar.add(times_weight(threshold.numerator, other)) }
  times_weight(threshold.denominator, entry).compare(bar) < 0
}

fn times_weight(factor: Int, entry: Entry) -> Integer {
  Integer.from_int(factor).mul_int(Int(plain.weight_of(entry)))
}

fn model(total: Int, entries: [Entry], method: Method, threshold: Threshold) -> List<Share> {
  if total < 0 { fail NestedRefusal.negative_total }
  Threshold { numerator, denominator } = threshold
  if denominator < 1 or numerator < 0 or numerator > denominator {
    fail ThresholdRefusal.malformed_threshold
  }

  // Whatever is refused without a threshold is refused with one.
  _ = plain.model(total, entries, method)

  others = entries.filter(entry => not is_under(entry, entries, threshold))
  kept = entries.filter(entry => is_under(entry, entries, threshold)).sum(plain.working_minimum)
  if plain.room_in(others) is some(room) and total > kept + room {
    fail ThresholdRefusal.threshold_leaves_too_little_room(Int(kept + room))
  }

  var shares = plain.divided(total - Int(kept), others, method)
  for at, entry in entries {
    if is_under(entry, entries, threshold) {
      shares.insert(at, plain.divided(Int(plain.working_minimum(entry)), [entry], method)[0])
    }
  }

  shares
}

// Returns the name of the outcome that both had.
fn expect_model_answer(total: Int, entries: [Entry], method: Method, threshold: Threshold) -> Text {
  expected = model(total, entries, method, threshold) catch refusal {
    match refusal {
      NestedRefusal(reason) => {
        expect apportion.allot_nested_with_threshold(
          total, entries, method, threshold,
        ) fails NestedRefusal(given) and given == reason
        return plain.outcome_name(reason)
      }
      ThresholdRefusal(reason) => {
        expect apportion.allot_nested_with_threshold(
          total, entries, method, threshold,
        ) fails ThresholdRefusal(given) and given == reason
        return if reason == :malformed_threshold { "malformed" } else { "too little room" }
      }
    }
  }

  expect apportion.allot_nested_with_threshold(total, entries, method, threshold) == expected
  if expected == plain.model(total, entries, method) { "met" } else { "met differently" }
}

// Mostly a small fraction, so that weights often reach it exactly.
fn draw_threshold(edit rng: random.Rng) -> Threshold {
  Threshold {
    numerator: plain.draw_number(edit rng, 4),
    denominator: plain.draw_number(edit rng, 12),
  }
}

test "drawn requests get the model's answer, and between them have every outcome" {
  method = each(Method.all)
  var rng = random.new(Int(method)), outcomes = Set<Text>()
  for _ in 0..3000 {
    entries = plain.draw_entries(edit rng, 2) + plain.draw_entries(edit rng, 2)
    total = plain.draw_number(edit rng, 40)
    outcomes.add(expect_model_answer(total, entries, method, draw_threshold(edit rng)))
  }

  expect outcomes.size == 14
}

test "any request gets the model's answer" (
  total: Int,
  entries: List<Entry>,
  method: Method,
  threshold: Threshold,
) {
  _ = expect_model_answer(total, entries, method, threshold)
}

test "huge weights get the model's answer at thresholds just either side of one of them" {
  var rng = random.new(1)
  for _ in 0..500 {
    weights = List.filled_by(2 + rng.below(8), _ => most - rng.below(1 << 62))
    denominator = most - rng.below(1000)
    reached = Int(i128(weights[0]) * denominator / weights.sum(weight => i128(weight)))
    entries = weights.map(weight => one(weight))
    for numerator in [reached, reached + 1] {
      _ = expect_model_answer(100, entries, :adams, Threshold { numerator, denominator })
    }
  }
}

test "a list of claimants gets the model's answer" (
  sketches: List<(Count, u8, u32?)>,
  total: Count,
  method: Method,
  percent: u8,
) {
  threshold = Threshold { numerator: percent, denominator: 100 }
  claimants = sketches.map(((weight, minimum, room)) => claimant_of(weight, minimum, room))
  entries = claimants.map(claimant => Entry.claimant(claimant))
  expected = model(total, entries, method, threshold) catch refusal {
    expect apportion.allot_with_threshold(total, claimants, method, threshold) fails given
      and "{given}" == "{refusal}"
    return
  }

  expect apportion.allot_with_threshold(total, claimants, method, threshold)
    == expected.map(share => share.units)
}

test "with a threshold, gaining weight never shrinks a claimant's own share, however it's nested" {
  method = each(Method.all)
  var rng = random.new(Int(method)), gains = 0
  for _ in 0..3000 {
    (total, threshold) = (rng.below(40), draw_threshold(edit rng))
    var entries = plain.draw_entries(edit rng, 2) + plain.draw_entries(edit rng, 2)
    before = apportion.allot_nested_with_threshold(total, entries, method, threshold) catch _ {
      continue
    }

    place = plain.add_weight_somewhere(edit rng, edit entries) else continue

    // The gain may overflow a pool, or push out the only entry that had room.
    after = apportion.allot_nested_with_threshold(total, entries, method, threshold) catch refusal {
      expect refusal is :faulty_entry(_, :pooled_weight_too_large)
        | :threshold_leaves_too_little_room(_)
      continue
    }

    expect plain.units_at(after, place) >= plain.units_at(before, place)
    if plain.units_at(after, place) > plain.units_at(before, place) { gains += 1 }
  }

  expect gains >= 100
}
