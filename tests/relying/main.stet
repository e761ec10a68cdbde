// A program that rests claims of its own on each of the package's promises. test/importer.sh proves
// it as a separate project.

import apportion { Claimant, Method, Refusal }

fn divide(total: Int, teams: [Claimant], method: Method) -> List<Int> fails Refusal {
  claim if succeeds { result.size == teams.size and result.sum() == total }
  claim if succeeds {
    every at in 0..teams.size {
      teams[at].minimum <= result[at] <= (teams[at].maximum else total)
    }
  }

  claim if fails :negative_weight(at) { at < teams.size and teams[at].weight < 0 }
  claim if total < 0 { fails :negative_total }
  claim never panics
  claim terminates

  apportion.allot(total, teams, method)
}

pub proof fn growing_takes_nothing_away(total: Int, more: Int, teams: [Claimant], method: Method) {
  require total <= more
  claim if apportion.allot(total, teams, method) returns shares {
    if apportion.allot(more, teams, method) returns later {
      every at in 0..teams.size { shares[at] <= later[at] }
    }
  }

  apportion.no_share_shrinks(total, more, teams, method)
}

pub proof fn heavier_team_gets_no_less(total: Int, teams: [Claimant], method: Method) {
  require teams.size >= 2, teams[0].weight > teams[1].weight
  require teams[0].maximum is none, teams[0].minimum == teams[1].minimum
  claim if apportion.allot(total, teams, method) returns shares { shares[0] >= shares[1] }

  apportion.nobody_is_overtaken(total, teams, method, 0, 1)
}

pub proof fn idle_team_gets_its_minimum(total: Int, teams: [Claimant], method: Method) {
  require teams.size >= 2, teams[0].weight == 0, teams[1].weight > 0, teams[1].maximum is none
  claim if apportion.allot(total, teams, method) returns shares { shares[0] == teams[0].minimum }

  apportion.weightless_come_last(total, teams, method, 0, 1)
}

pub proof fn no_team_gets_seconds_first(total: Int, teams: [Claimant]) {
  require teams.size >= 2, teams[0].weight > 0, teams[0].maximum is none, teams[1].minimum == 0
  claim if apportion.allot(total, teams, :adams) returns shares { shares[0] >= 1 or shares[1] <= 1 }

  apportion.first_units_come_first(total, teams, :adams, 0, 1)
}

pub proof fn whole_proportions_are_kept(method: Method) {
  spec teams = [Claimant { weight: 1 }, Claimant { weight: 3 }]

  claim if apportion.allot(8, teams, method) returns shares { shares == [2, 6] }

  apportion.exact_proportions_are_kept(8, teams, method, [2, 6])
}

pub proof fn more_weight_costs_nothing(total: Int, method: Method) {
  spec before = [Claimant { weight: 1 }, Claimant { weight: 3 }]
  spec after = [Claimant { weight: 2 }, Claimant { weight: 3 }]

  claim if apportion.allot(total, before, method) returns shares {
    if apportion.allot(total, after, method) returns later { shares[0] <= later[0] }
  }

  apportion.gaining_weight_never_hurts(total, before, after, method, 0)
}

pub proof fn lone_team_is_never_refused(total: Size, method: Method) {
  spec teams = [Claimant { weight: 1 }]

  claim apportion.allot(total, teams, method) succeeds

  // The claim follows without this law, but the test is that an importer can use it.
  apportion.no_needless_refusal(total, teams, method, [total])
}

fn main() {
  Console.print("{divide(8, [Claimant { weight: 1 }], :dhondt)}")
}
