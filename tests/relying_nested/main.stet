// A program that rests claims of its own on the package's promises about groups.
// slow/importer.sh proves it as a separate project.

import apportion { Claimant, Entry, Method, NestedRefusal, Share }

fn divide(total: Int, entries: [Entry], method: Method) -> List<Share> fails NestedRefusal {
  claim if succeeds {
    result.size == entries.size and result.sum(share => share.units) == total
  }

  claim if succeeds {
    every at in 0..entries.size {
      if entries[at] is :group(department) {
        department.minimum <= result[at].units
          and result[at].members.sum(team => team.units) == result[at].units
      }
    }
  }

  claim if fails :faulty_entry(place, _) { apportion.entry_at(entries, place) is not none }
  claim if total < 0 { fails :negative_total }
  claim never panics
  claim terminates

  apportion.allot_nested(total, entries, method)
}

pub proof fn growing_takes_nothing_away(total: Int, more: Int, entries: [Entry], method: Method) {
  require total <= more, entries.size > 0
  claim if apportion.allot_nested(total, entries, method) returns shares {
    if apportion.allot_nested(more, entries, method) returns later {
      every at in 0..shares[0].members.size {
        shares[0].members[at].units <= later[0].members[at].units
      }
    }
  }

  apportion.no_nested_share_shrinks(total, more, entries, method)
}

pub proof fn workable_plan_is_never_refused(total: Int, entries: [Entry], plan: [Share]) {
  require every entry in entries { entry.is_well_formed() }
  require apportion.are_met_by(total, entries, plan)
  claim apportion.allot_nested(total, entries, :dhondt) succeeds

  apportion.no_needless_nested_refusal(total, entries, :dhondt, plan)
}

pub proof fn two_teams_need_no_department(total: Int, a: Claimant, b: Claimant, method: Method) {
  claim if apportion.allot_nested(total, [:claimant(a), :claimant(b)], method) returns shares {
    if apportion.allot(total, [a, b], method) returns units { shares[1].units == units[1] }
  }

  apportion.no_groups_change_nothing(total, [a, b], [:claimant(a), :claimant(b)], method)
}

fn main() {
  shares = divide(8, [:claimant(Claimant { weight: 1 })], :dhondt)
  Console.print("{shares[0].units}")
}
