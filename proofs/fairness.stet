// Shows that handing out units one at a time meets the total, keeps to the limits, and never gives
// a unit ahead of a better claim.

part of apportion

// Whether claimant i's claim, holding n units, is met before claimant j's, holding m.
spec fn precedes(claimants: [Claimant], method: Method, i: Int, n: Int, j: Int, m: Int) -> Bool {
  require 0 <= i < claimants.size, 0 <= j < claimants.size

  (w, v) = (claimants[i].weight, claimants[j].weight)
  if i <= j { not is_stronger(method, v, m, w, n) } else { is_stronger(method, w, n, v, m) }
}

// Each claimant's last unit above their minimum precedes every claim that's still open.
spec fn is_fair(claimants: [Claimant], method: Method, shares: [Int]) -> Bool {
  shares.size == claimants.size and every i in 0..claimants.size {
    every j in 0..claimants.size {
      if shares[i] > claimants[i].minimum and claimants[j].allows(shares[j] + 1) {
        precedes(claimants, method, i, shares[i] - 1, j, shares[j])
      }
    }
  }
}

proof fn precedence_chains(
  claimants: [Claimant],
  method: Method,
  i: Int,
  n: Int,
  j: Int,
  m: Int,
  k: Int,
  l: Int,
) {
  require 0 <= i < claimants.size, 0 <= j < claimants.size, 0 <= k < claimants.size
  require are_well_formed(claimants), n >= 0, m >= 0, l >= 0
  claim if precedes(claimants, method, i, n, j, m) and precedes(claimants, method, j, m, k, l) {
    precedes(claimants, method, i, n, k, l)
  }

  (w, v, u) = (claimants[i].weight, claimants[j].weight, claimants[k].weight)
  if is_stronger(method, w, n, v, m) { strengths_are_ordered(method, w, n, u, l, v, m) }
  if is_stronger(method, v, m, u, l) { strengths_are_ordered(method, v, m, w, n, u, l) }
  if is_stronger(method, u, l, w, n) { strengths_are_ordered(method, u, l, v, m, w, n) }
}

// A claim that precedes another still does if it holds fewer units, or the other holds more.
proof fn precedence_widens(
  claimants: [Claimant],
  method: Method,
  i: Int,
  n: Int,
  j: Int,
  m: Int,
  fewer: Int,
  more: Int,
) {
  require 0 <= i < claimants.size, 0 <= j < claimants.size, are_well_formed(claimants)
  require 0 <= fewer <= n, 0 <= m <= more, precedes(claimants, method, i, n, j, m)
  claim precedes(claimants, method, i, fewer, j, more)

  holding_more_weakens(method, claimants[i].weight, fewer, n)
  precedence_chains(claimants, method, i, fewer, i, n, j, m)
  precedence_chains(claimants, method, i, fewer, j, m, j, more)
}

proof fn strongest_precedes_all(claimants: [Claimant], method: Method, shares: [Int], count: Int) {
  require 0 <= count <= claimants.size, are_well_formed(claimants)
  require are_within_limits(claimants, shares)

  spec winner = strongest(claimants, method, shares, count)
  claim if winner is some(i) { claimants[i].allows(shares[i] + 1) }
  claim every j in 0..count {
    if claimants[j].allows(shares[j] + 1) {
      winner is some(i) and precedes(claimants, method, i, shares[i], j, shares[j])
    }
  }

  if count == 0 { return }
  last = count - 1
  strongest_precedes_all(claimants, method, shares, last)
  best = strongest(claimants, method, shares, last) else return
  prove every j in 0..last {
    if winner == last and claimants[j].allows(shares[j] + 1) {
      precedes(claimants, method, last, shares[last], j, shares[j])
    }
  } by {
    precedence_chains(claimants, method, last, shares[last], best, shares[best], j, shares[j])
  }
}

proof fn next_unit_is_fair(claimants: [Claimant], method: Method, shares: [Int], winner: Int) {
  require are_well_formed(claimants), are_within_limits(claimants, shares)
  require is_fair(claimants, method, shares)
  require strongest(claimants, method, shares, claimants.size) == winner

  spec next = shares.with_item_at(winner, shares[winner] + 1)
  claim are_within_limits(claimants, next) and is_fair(claimants, method, next)

  strongest_precedes_all(claimants, method, shares, claimants.size)
  held = shares[winner]
  prove every i in 0..claimants.size {
    if next[i] > claimants[i].minimum {
      precedes(claimants, method, i, next[i] - 1, winner, held + 1)
    }
  } by {
    precedence_widens(claimants, method, i, next[i] - 1, winner, held, next[i] - 1, held + 1)
  }
}

proof fn full_shares_add_up(claimants: [Claimant], shares: [Int]) {
  require are_within_limits(claimants, shares)
  require every at in 0..claimants.size { not claimants[at].allows(shares[at] + 1) }
  claim are_all_capped(claimants) and shares.sum() == sum_of_maximums(claimants)
}

proof fn one_at_a_time_is_fair(total: Int, claimants: [Claimant], method: Method) {
  require can_be_met(total, claimants)
  decreases total

  spec shares = one_at_a_time(total, claimants, method)
  claim shares.sum() == total and are_within_limits(claimants, shares)
  claim is_fair(claimants, method, shares)

  if total == sum_of_minimums(claimants) { return }
  one_at_a_time_is_fair(total - 1, claimants, method)
  earlier = one_at_a_time(total - 1, claimants, method)
  strongest_precedes_all(claimants, method, earlier, claimants.size)
  match strongest(claimants, method, earlier, claimants.size) {
    some(winner) => next_unit_is_fair(claimants, method, earlier, winner)
    none => full_shares_add_up(claimants, earlier)
  }
}

proof fn one_at_a_time_only_adds(total: Int, larger: Int, claimants: [Claimant], method: Method) {
  require total <= larger
  decreases larger - total
  claim every at in 0..claimants.size {
    one_at_a_time(total, claimants, method)[at] <= one_at_a_time(larger, claimants, method)[at]
  }

  if total < larger {
    one_at_a_time_only_adds(total, larger - 1, claimants, method)
  }
}

proof fn one_at_a_time_keeps_order(
  total: Int,
  claimants: [Claimant],
  method: Method,
  i: Int,
  j: Int,
) {
  require can_be_met(total, claimants), 0 <= i < claimants.size, 0 <= j < claimants.size

  spec (w, v) = (claimants[i].weight, claimants[j].weight)

  require w > v or (w == v and i < j)

  spec shares = one_at_a_time(total, claimants, method)
  claim shares[i] >= shares[j]
    or claimants[i].maximum == shares[i]
    or shares[j] == claimants[j].minimum

  one_at_a_time_is_fair(total, claimants, method)
  if shares[i] >= shares[j] { return }
  precedence_widens(claimants, method, i, shares[i], j, shares[i], shares[i], shares[j] - 1)
}

// If shares give exactly `units` for every `weight`, they're the one-at-a-time answer. A claimant
// whose limits allow just one share needn't be in proportion.
proof fn one_at_a_time_keeps_proportions(
  total: Int,
  claimants: [Claimant],
  method: Method,
  exact: [Int],
  units: Int,
  weight: Int,
) {
  require can_be_met(total, claimants)
  require weight > 0, exact.sum() == total, are_within_limits(claimants, exact)
  require every at in 0..claimants.size {
    claimants[at].maximum == claimants[at].minimum
      or exact[at] * weight == units * claimants[at].weight
  }

  spec shares = one_at_a_time(total, claimants, method)
  claim shares == exact

  one_at_a_time_is_fair(total, claimants, method)
  prove every i in 0..claimants.size { shares[i] >= exact[i] } by {
    if shares[i] < exact[i] {
      j = someone_gains(exact, shares, i)
      (w, v) = (claimants[i].weight, claimants[j].weight)
      proportional_lead_is_stronger(method, units, weight, w, exact[i], v, exact[j])
      precedence_widens(claimants, method, j, shares[j] - 1, i, shares[i], exact[j], exact[i] - 1)
    }
  }
}

// If the same total is shared in another way that gives claimant i less, this one gets more.
spec fn someone_gains(before: [Int], after: [Int], i: Int) -> Int {
  require before.size == after.size,
    before.sum() == after.sum(),
    0 <= i < before.size,
    after[i] < before[i]
  claim 0 <= result < before.size and after[result] > before[result]

  prove any j in 0..before.size { after[j] > before[j] }

  range_list(0, before.size).find_where(j => after[j] > before[j]) else 0
}

// Claimant i loses nothing by gaining weight, or by the others' having less room.
proof fn tighter_rivals_never_hurt(
  total: Int,
  before: [Claimant],
  after: [Claimant],
  method: Method,
  i: Int,
) {
  require can_be_met(total, before), can_be_met(total, after)
  require 0 <= i < before.size, after.size == before.size, after[i].weight >= before[i].weight
  require after[i].minimum == before[i].minimum, after[i].maximum == before[i].maximum
  require every at in 0..before.size {
    at == i
      or (after[at].weight == before[at].weight
        and after[at].minimum == before[at].minimum
        and (after[at].maximum == before[at].maximum or after[at].maximum == after[at].minimum))
  }

  spec (first, second) = (one_at_a_time(total, before, method), one_at_a_time(total, after, method))
  claim first[i] <= second[i]

  one_at_a_time_is_fair(total, before, method)
  one_at_a_time_is_fair(total, after, method)
  if first[i] <= second[i] { return }

  // Then i lost a unit to some j, whose claim to it was weaker even before.
  j = someone_gains(first, second, i)
  precedence_widens(before, method, i, first[i] - 1, j, first[j], second[i], second[j] - 1)
  more_weight_strengthens(
    method,
    before[i].weight,
    after[i].weight,
    second[i],
    before[j].weight,
    second[j] - 1,
  )
}
