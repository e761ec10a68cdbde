// Allots a council's seats under each method, and then divides a cluster among teams.

import apportion { Claimant, Method }

fn print_election() {
  votes = [27_744, 25_178, 19_951, 14_610, 9_225, 3_292]
  parties = votes.map(count => Claimant { weight: count })
  Console.print("36 seats for the votes {votes}")
  for method in Method.all {
    Console.print("  {method.name.pad_end(15)} {apportion.allot(36, parties, method)}")
  }
}

fn print_cluster(machines: Int) {
  teams = [
    ("search", Claimant { weight: 5, maximum: 40 }),
    ("billing", Claimant { weight: 1, minimum: 10, maximum: 30 }),
    ("research", Claimant { weight: 3, maximum: 60 }),
  ]

  shares = apportion.allot(machines, teams.map(team => team.1), :sainte_lague) catch refusal {
    Console.print("{machines} machines: refused, since {refusal}")
    return
  }

  lines = List.filled_by(teams.size, at => "{teams[at].0} {shares[at]}")
  Console.print("{machines} machines: {lines.join(", ")}")
}

fn main() {
  print_election()
  for machines in [8, 50, 100, 200] { print_cluster(machines) }
}
