// A program that rests claims of its own on the package's promises about thresholds.
// slow/importer.sh proves it as a separate project.

import apportion {
  Claimant, Entry, Method, NestedRefusal, Refusal, Share, Threshold, ThresholdRefusal,
}

const five_percent = Threshold { numerator: 5, denominator: 100 }
const zero = Threshold { numerator: 0, denominator: 1 }

fn elect(seats: Int, parties: [Claimant], method: Method) -> List<Int>
    fails Refusal | ThresholdRefusal {
  claim if succeeds { result.size == parties.size and result.sum() == seats }
  claim if succeeds {
    every at in 0..parties.size {
      if 20 * parties[at].weight < parties.sum(party => party.weight) {
        result[at] == parties[at].minimum
      }
    }
  }

  claim never (fails :malformed_threshold)
  claim if seats < 0 { fails :negative_total }
  claim never panics
  claim terminates

  apportion.allot_with_threshold(seats, parties, method, five_percent)
}

fn elect_alliances(seats: Int, entries: [Entry], threshold: Threshold) -> List<Share>
    fails NestedRefusal | ThresholdRefusal {
  claim if succeeds { apportion.are_met_by(seats, entries, result) }
  claim if succeeds {
    every at in 0..entries.size {
      if apportion.entry_is_under(entries, at, threshold) {
        result[at].units == apportion.working_minimum(entries[at])
      }
    }
  }

  claim if seats >= 0 and threshold.denominator == 0 { fails :malformed_threshold }
  claim never panics
  claim terminates

  apportion.allot_nested_with_threshold(seats, entries, :dhondt, threshold)
}

pub proof fn zero_is_no_threshold(seats: Int, parties: [Claimant]) {
  claim if apportion.allot_with_threshold(seats, parties, :dhondt, zero) returns shares {
    if apportion.allot(seats, parties, :dhondt) returns plain { shares == plain }
  }

  // The claim may follow without this law, but the test is that an importer can use it.
  apportion.zero_threshold_changes_nothing(seats, parties, :dhondt, zero)
}

pub proof fn zero_is_no_threshold_for_alliances(seats: Int, entries: [Entry]) {
  claim if apportion.allot_nested_with_threshold(seats, entries, :dhondt, zero) returns shares {
    if apportion.allot_nested(seats, entries, :dhondt) returns plain { shares == plain }
  }

  apportion.zero_nested_threshold_changes_nothing(seats, entries, :dhondt, zero)
}

pub proof fn more_seats_take_none_away(seats: Size, more: Size, parties: [Claimant]) {
  require seats <= more, parties.size > 0
  claim if apportion.allot_with_threshold(seats, parties, :dhondt, five_percent) returns shares {
    if apportion.allot_with_threshold(more, parties, :dhondt, five_percent) returns later {
      shares[0] <= later[0]
    }
  }

  apportion.no_share_shrinks_with_threshold(seats, more, parties, :dhondt, five_percent)
}

pub proof fn more_seats_take_none_from_an_alliance(seats: Size, more: Size, entries: [Entry]) {
  require seats <= more, entries.size > 0
  claim if apportion.allot_nested_with_threshold(
    seats, entries, :dhondt, five_percent,
  ) returns shares {
    if apportion.allot_nested_with_threshold(more, entries, :dhondt, five_percent) returns later {
      shares[0].is_at_most(later[0])
    }
  }

  apportion.no_nested_share_shrinks_with_threshold(seats, more, entries, :dhondt, five_percent)
}

pub proof fn large_party_loses_nothing(seats: Int, parties: [Claimant]) {
  require parties.size > 0, not apportion.is_under(parties, 0, five_percent)
  claim if apportion.allot_with_threshold(seats, parties, :dhondt, five_percent) returns shares {
    if apportion.allot(seats, parties, :dhondt) returns plain { shares[0] >= plain[0] }
  }

  apportion.threshold_only_hurts_those_under(seats, parties, :dhondt, five_percent, 0)
}

pub proof fn more_votes_cost_nothing(seats: Int, a: Claimant, b: Claimant, more: Claimant) {
  require more.weight >= a.weight, more.minimum == a.minimum, more.maximum == a.maximum
  claim if apportion.allot_with_threshold(seats, [a, b], :dhondt, five_percent) returns shares {
    if apportion.allot_with_threshold(seats, [more, b], :dhondt, five_percent) returns later {
      shares[0] <= later[0]
    }
  }

  apportion.gaining_weight_never_hurts_with_threshold(
    seats,
    [a, b],
    [more, b],
    :dhondt,
    five_percent,
    0,
  )
}

pub proof fn larger_party_gets_no_less(seats: Int, parties: [Claimant]) {
  require parties.size >= 2, parties[0].weight > parties[1].weight
  require parties[0].maximum is none, parties[0].minimum == parties[1].minimum
  claim if apportion.allot_with_threshold(seats, parties, :dhondt, five_percent) returns shares {
    shares[0] >= shares[1]
  }

  apportion.nobody_is_overtaken_with_threshold(seats, parties, :dhondt, five_percent, 0, 1)
}

pub proof fn whole_proportions_are_kept(method: Method) {
  spec parties = [Claimant { weight: 25 }, Claimant { weight: 75 }, Claimant { weight: 1 }]

  claim apportion.allot_with_threshold(8, parties, method, five_percent) returns shares
    and shares == [2, 6, 0]

  // That it's met follows without this law, but the test is that an importer can use it.
  apportion.no_needless_refusal_with_threshold(8, parties, method, five_percent, [2, 6, 0])
  apportion.exact_proportions_are_kept_with_threshold(
    8,
    parties,
    method,
    five_percent,
    [2, 6, 0],
    2,
    25,
  )
}

pub proof fn workable_plan_is_never_refused(seats: Size, entries: [Entry], plan: [Share]) {
  require every entry in entries { entry.is_well_formed() }
  require apportion.are_met_by(seats, entries, plan)
  require every at in 0..entries.size { not apportion.entry_is_under(entries, at, five_percent) }
  claim apportion.allot_nested_with_threshold(seats, entries, :dhondt, five_percent) succeeds

  apportion.no_needless_nested_refusal_with_threshold(seats, entries, :dhondt, five_percent, plan)
}

fn main() {
  Console.print("{elect(8, [Claimant { weight: 1 }], :dhondt)}")

  // An importer can match the cases of both types of refusal in one place.
  shares = elect_alliances(8, [:claimant(Claimant { weight: 1 })], five_percent) catch refusal {
    Console.print(match refusal {
      ThresholdRefusal.malformed_threshold => "check the threshold"
      ThresholdRefusal.threshold_leaves_too_little_room(_) => "lower the threshold"
      NestedRefusal(_) => "check the entries"
    })

    return
  }

  Console.print("{shares[0].units}")
}
