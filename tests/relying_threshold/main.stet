// A program that rests claims of its own on the package's promises about thresholds.
// slow/importer_threshold.sh proves it as a separate project.

import apportion {
  Claimant, Entry, Method, NestedRefusal, Refusal, Share, Threshold, ThresholdRefusal,
}

const five_percent = Threshold { numerator: 5, denominator: 100 }
const zero = Threshold { numerator: 0, denominator: 1 }

fn elect(seats: Int, parties: [Claimant], method: Method) -> List<Int>
    fails Refusal | ThresholdRefusal {
  claim if succeeds { result.size == parties.size and result.sum() == seats }
  claim if succeeds {
    every at in 0..parties.size {
      if 20 * parties[at].weight < parties.sum(party => party.weight) {
        result[at] == parties[at].minimum
      }
    }
  }

  claim never (fails :malformed_threshold)
  claim if seats < 0 { fails :negative_total }
  claim never panics
  claim terminates

  apportion.allot_with_threshold(seats, parties, method, five_percent)
}

fn elect_alliances(seats: Int, entries: [Entry], threshold: Threshold) -> List<Share>
    fails NestedRefusal | ThresholdRefusal {
  claim if succeeds { apportion.are_met_by(seats, entries, result) }
  claim if succeeds {
    every at in 0..entries.size {
      if apportion.entry_is_under(entries, at, threshold) {
        result[at].units == apportion.working_minimum(entries[at])
      }
    }
  }

  claim if seats >= 0 and threshold.denominator == 0 { fails :malformed_threshold }
  claim never panics
  claim terminates

  apportion.allot_nested_with_threshold(seats, entries, :dhondt, threshold)
}

// The claims above don't need the laws, so these two check that an importer can prove each one.
pub proof fn laws_for_parties_apply(seats: Size, method: Method) {
  spec parties = [Claimant { weight: 97 }, Claimant { weight: 3 }]
  spec grown = [Claimant { weight: 98 }, Claimant { weight: 3 }]

  claim apportion.allot_with_threshold(seats, parties, method, five_percent) returns shares
    and shares == [seats, 0]

  apportion.no_needless_refusal_with_threshold(seats, parties, method, five_percent, [seats, 0])
  apportion.exact_proportions_are_kept_with_threshold(
    seats,
    parties,
    method,
    five_percent,
    [seats, 0],
    seats,
    97,
  )
  apportion.zero_threshold_changes_nothing(seats, parties, method, zero)
  apportion.no_share_shrinks_with_threshold(0, seats, parties, method, five_percent)
  apportion.threshold_only_hurts_those_under(seats, parties, method, five_percent, 0)
  apportion.gaining_weight_never_hurts_with_threshold(
    seats,
    parties,
    grown,
    method,
    five_percent,
    0,
  )
  apportion.nobody_is_overtaken_with_threshold(seats, parties, method, five_percent, 0, 1)
}

pub proof fn laws_for_alliances_apply(seats: Size, entries: [Entry], plan: [Share]) {
  require every entry in entries { entry.is_well_formed() }
  require apportion.are_met_by(seats, entries, plan)
  require every at in 0..entries.size { not apportion.entry_is_under(entries, at, zero) }
  claim apportion.allot_nested_with_threshold(seats, entries, :dhondt, zero) succeeds

  apportion.no_needless_nested_refusal_with_threshold(seats, entries, :dhondt, zero, plan)
  apportion.zero_nested_threshold_changes_nothing(seats, entries, :dhondt, zero)
  apportion.no_nested_share_shrinks_with_threshold(0, seats, entries, :dhondt, zero)
}

fn main() {
  Console.print("{elect(8, [Claimant { weight: 1 }], :dhondt)}")

  // An importer can match the cases of both types of refusal in one place.
  shares = elect_alliances(8, [:claimant(Claimant { weight: 1 })], five_percent) catch refusal {
    Console.print(match refusal {
      ThresholdRefusal.malformed_threshold => "check the threshold"
      ThresholdRefusal.threshold_leaves_too_little_room(_) => "lower the threshold"
      NestedRefusal(_) => "check the entries"
    })

    return
  }

  Console.print("{shares[0].units}")
}
