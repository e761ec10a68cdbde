// Compares allot_nested with a slow, recursive model, which is written from the ticket's words. Of
// the package's code it uses only allot, which model.tests checks.

import apportion { Claimant, Entry, Fault, Method, NestedRefusal, Share }
import random
import ./entries { group, one, pool }
import ./sketches { Count, claimant_of }

const most = Int.max_value()

fn members_of(entry: Entry) -> [Entry] {
  if entry is :group(group) { group.members } else { [] }
}

// A pool has no weight of its own, so none that could be negative.
fn own_numbers(entry: Entry) -> Claimant {
  match entry {
    :claimant(claimant) => claimant
    :group(group) => Claimant {
      weight: if group.weight is :own(weight) { weight } else { 0 },
      minimum: group.minimum,
      maximum: group.maximum,
    }
  }
}

pub fn weight_of(entry: Entry) -> i128 {
  if entry is :group(group) and group.weight == :pooled { return group.members.sum(weight_of) }
  own_numbers(entry).weight
}

pub fn working_minimum(entry: Entry) -> i128 {
  max(own_numbers(entry).minimum, members_of(entry).sum(working_minimum))
}

fn working_maximum(entry: Entry) -> i128? {
  own: i128? = own_numbers(entry).maximum
  if entry is :claimant(_) { return own }
  [own, room_in(members_of(entry))].filter_map(limit => limit).min()
}

pub fn room_in(entries: [Entry]) -> i128? {
  var room: i128 = 0
  for entry in entries { room += try working_maximum(entry) }
  room
}

fn check_own_numbers(entries: [Entry], above: [Size]) fails NestedRefusal {
  for index, entry in entries {
    place = above + [index]
    own = own_numbers(entry)
    if own.weight < 0 { fail :faulty_entry(place, :negative_weight) }
    if own.minimum < 0 { fail :faulty_entry(place, :negative_minimum) }
    if (own.maximum else most) < own.minimum { fail :faulty_entry(place, :maximum_below_minimum) }
    check_own_numbers(members_of(entry), place)
  }
}

fn check_groups(entries: [Entry], above: [Size]) fails NestedRefusal {
  for index, entry in entries {
    :group(group) = entry else continue
    place = above + [index]
    check_groups(group.members, place)
    if weight_of(entry) > most { fail :faulty_entry(place, :pooled_weight_too_large) }

    needed = group.members.sum(working_minimum)
    if group.maximum is some(limit) and needed > limit {
      fail :faulty_entry(place, :members_need_more(needed))
    }

    if room_in(group.members) is some(room) and room < group.minimum {
      fail :faulty_entry(place, :members_take_less(room))
    }
  }
}

pub fn divided(total: Int, entries: [Entry], method: Method) -> List<Share> {
  claimants = entries.map(entry => Claimant {
    weight: Int(weight_of(entry)),
    minimum: Int(working_minimum(entry)),
    maximum: Int(min(working_maximum(entry) else most, most)),
  })

  units = apportion.allot(total, claimants, method) catch refusal { panic("refused: {refusal}") }
  List.filled_by(entries.size, at => Share {
    units: units[at],
    members: if entries[at] is :group(group) {
      divided(units[at], group.members, method)
    } else {
      []
    },
  })
}

pub fn model(total: Int, entries: [Entry], method: Method) -> List<Share> fails NestedRefusal {
  if total < 0 { fail :negative_total }
  check_own_numbers(entries, [])
  check_groups(entries, [])

  needed = entries.sum(working_minimum)
  if total < needed { fail :total_below_minimums(needed) }
  if total > 0 and entries.is_empty() { fail :no_claimants }
  if room_in(entries) is some(room) and total > room { fail :total_above_maximums(Int(room)) }
  divided(total, entries, method)
}

// Returns the refusal that both gave, if they gave one.
fn expect_model_answer(total: Int, entries: [Entry], method: Method) -> NestedRefusal? {
  expected = model(total, entries, method) catch refusal {
    expect apportion.allot_nested(total, entries, method) fails given and given == refusal
    return refusal
  }

  expect apportion.allot_nested(total, entries, method) == expected
  none
}

// Mostly small, so that claims tie and limits meet, but now and then negative or huge.
pub fn draw_number(edit rng: random.Rng, bound: Int) -> Int {
  match rng.below(100) {
    0 => -1
    1..=3 => most - rng.below(2)
    else => rng.below(bound)
  }
}

pub fn draw_entries(edit rng: random.Rng, depth: Int) -> List<Entry> {
  List.filled_by(rng.below(4), _ => {
    weight = draw_number(edit rng, 5)
    minimum = if rng.below(3) == 0 { draw_number(edit rng, 4) } else { 0 }
    maximum: Int? = if rng.below(3) == 0 { max(minimum, draw_number(edit rng, 12)) } else { none }
    match if depth == 0 { 0 } else { rng.below(3) } {
      0 => one(weight, minimum, if rng.below(100) == 0 { minimum - 1 } else { maximum })
      1 => group(weight, draw_entries(edit rng, depth - 1), minimum, maximum)
      else => pool(draw_entries(edit rng, depth - 1), minimum, maximum)
    }
  })
}

pub fn outcome_name(refusal: NestedRefusal?) -> Text {
  reason = refusal else return "met"
  match reason {
    :negative_total => "negative total"
    :faulty_entry(_, :members_need_more(_)) => "members need more"
    :faulty_entry(_, :members_take_less(_)) => "members take less"
    :faulty_entry(_, fault) => "{fault}"
    :total_below_minimums(_) => "below minimums"
    :no_claimants => "no claimants"
    :total_above_maximums(_) => "above maximums"
  }
}

test "drawn requests get the model's answer, and between them have every outcome" {
  method = each(Method.all)
  var rng = random.new(Int(method)), outcomes = Set<Text>()
  for _ in 0..3000 {
    entries = draw_entries(edit rng, 4)
    outcomes.add(outcome_name(expect_model_answer(draw_number(edit rng, 40), entries, method)))
  }

  expect outcomes.size == 11
}

test "any request gets the model's answer" (total: Int, entries: List<Entry>, method: Method) {
  _ = expect_model_answer(total, entries, method)
}

test "a request with no groups gets allot's shares" (
  sketches: List<(Count, u8, u32?)>,
  total: Count,
  method: Method,
) {
  claimants = sketches.map(((weight, minimum, room)) => claimant_of(weight, minimum, room))
  entries = claimants.map(claimant => Entry.claimant(claimant))
  shares = apportion.allot(total, claimants, method) catch refusal {
    expect apportion.allot_nested(total, entries, method) fails given and "{given}" == "{refusal}"
    return
  }

  expect apportion.allot_nested(total, entries, method) == shares.map(units => Share { units })
}

// Returns the place of some claimant, unless the way down ends in an empty list.
pub fn add_weight_somewhere(edit rng: random.Rng, edit entries: [Entry]) -> List<Int>? {
  if entries.is_empty() { return none }
  at = rng.below(entries.size)
  match edit entries[at] {
    :claimant(claimant) => {
      claimant.weight = try claimant.weight.checked_add(1 + rng.below(5))
      [at]
    }
    :group(group) => [at] + try add_weight_somewhere(edit rng, edit group.members)
  }
}

pub fn units_at(shares: [Share], place: [Int]) -> Int {
  share = shares[place[0]]
  if place.size == 1 { share.units } else { units_at(share.members, place[1..]) }
}

test "gaining weight never shrinks a claimant's own share, however it's nested" {
  method = each(Method.all)
  var rng = random.new(Int(method)), gains = 0
  for _ in 0..3000 {
    total = rng.below(40)
    var entries = draw_entries(edit rng, 4)
    before = apportion.allot_nested(total, entries, method) catch _ { continue }
    place = add_weight_somewhere(edit rng, edit entries) else continue
    after = apportion.allot_nested(total, entries, method) catch :faulty_entry(
      _, :pooled_weight_too_large,
    ) {
      continue
    }

    expect units_at(after, place) >= units_at(before, place)
    if units_at(after, place) > units_at(before, place) { gains += 1 }
  }

  expect gains >= 100
}
