// A program that passes any request to each of the four functions, and mustn't panic or run
// forever. test/importer_all.sh proves it as a separate project.

must not panic
must terminate

import apportion { Claimant, Entry, Method, Share, Threshold }

fn divide(total: Int, teams: [Claimant], method: Method) -> List<Int> {
  claim if succeeds { result.sum() == total }
  claim never panics

  apportion.allot(total, teams, method)
}

fn divide_nested(total: Int, entries: [Entry], method: Method) -> List<Share> {
  claim if succeeds { apportion.are_met_by(total, entries, result) }
  claim never panics

  apportion.allot_nested(total, entries, method)
}

fn elect(seats: Int, parties: [Claimant], method: Method, threshold: Threshold) -> List<Int> {
  claim if succeeds { result.sum() == seats }
  claim never panics

  apportion.allot_with_threshold(seats, parties, method, threshold)
}

fn elect_nested(seats: Int, entries: [Entry], method: Method, threshold: Threshold) -> List<Share> {
  claim if succeeds { apportion.are_met_by(seats, entries, result) }
  claim never panics

  apportion.allot_nested_with_threshold(seats, entries, method, threshold)
}

fn main() {
  party = Claimant { weight: 1 }
  five_percent = Threshold { numerator: 5, denominator: 100 }
  Console.print("{divide(8, [party], :dhondt)}")
  Console.print("{divide_nested(8, [:claimant(party)], :dhondt).size}")
  Console.print("{elect(8, [party], :dhondt, five_percent)}")
  Console.print("{elect_nested(8, [:claimant(party)], :dhondt, five_percent).size}")
}
