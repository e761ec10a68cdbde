// Draws random requests, and random changes to them, for the model tests.

import apportion { Entry, Threshold }
import random
import ./entries { group, one, pool }

const most = Int.max_value()

// Mostly small, so that claims tie and limits meet, but now and then negative or huge.
pub fn draw_number(edit rng: random.Rng, bound: Int) -> Int {
  match rng.below(100) {
    0 => -1
    1..=3 => most - rng.below(2)
    else => rng.below(bound)
  }
}

pub fn draw_entries(edit rng: random.Rng, depth: Int) -> List<Entry> {
  List.filled_by(rng.below(4), _ => {
    weight = draw_number(edit rng, 5)
    minimum = if rng.below(3) == 0 { draw_number(edit rng, 4) } else { 0 }
    maximum: Int? = if rng.below(3) == 0 { max(minimum, draw_number(edit rng, 12)) } else { none }
    match if depth == 0 { 0 } else { rng.below(3) } {
      0 => one(weight, minimum, if rng.below(100) == 0 { minimum - 1 } else { maximum })
      1 => group(weight, draw_entries(edit rng, depth - 1), minimum, maximum)
      else => pool(draw_entries(edit rng, depth - 1), minimum, maximum)
    }
  })
}

// Mostly a small fraction, so that weights often reach it exactly.
pub fn draw_threshold(edit rng: random.Rng) -> Threshold {
  Threshold { numerator: draw_number(edit rng, 4), denominator: draw_number(edit rng, 12) }
}

// Returns the place of some claimant, unless the way down ends in an empty list.
pub fn add_weight_somewhere(edit rng: random.Rng, edit entries: [Entry]) -> List<Int>? {
  if entries.is_empty() { return none }
  at = rng.below(entries.size)
  match edit entries[at] {
    :claimant(claimant) => {
      claimant.weight = try claimant.weight.checked_add(1 + rng.below(5))
      [at]
    }
    :group(group) => [at] + try add_weight_somewhere(edit rng, edit group.members)
  }
}
