// Shows that the head start never gives anyone more than their final share.

part of apportion

// Each share lies between its minimum and what it will be in the end.
spec fn is_on_course(shares: [Int], total: Int, claimants: [Claimant], method: Method) -> Bool {
  answer = one_at_a_time(total, claimants, method)
  shares.size == claimants.size
    and every at in 0..claimants.size { claimants[at].minimum <= shares[at] <= answer[at] }
}

spec fn exact_quota(claimant: Claimant, rate: Int) -> Int {
  max(min(claimant.weight * rate / (1 << 63), claimant.ceiling()), claimant.minimum)
}

spec fn exact_quotas(claimants: [Claimant], rate: Int) -> [Int] {
  claimants.map(claimant => exact_quota(claimant, rate))
}

proof fn no_share_exceeds_the_sum(claimants: [Claimant], shares: [Int]) {
  require are_well_formed(claimants), are_within_limits(claimants, shares)
  claim every at in 0..shares.size { 0 <= shares[at] <= shares.sum() }
}

// A claim that's short of its quota is stronger than one that's past it.
proof fn short_beats_past(method: Method, rate: Int, w: Int, n: Int, v: Int, m: Int) {
  require w >= 0, n >= 0, v >= 0, rate >= 0, n < w * rate / (1 << 63), m > v * rate / (1 << 63)
  claim is_stronger(method, w, n, v, m)

  scaling_keeps_order((n + 1) * (1 << 63), w * rate, v)
  scaling_keeps_order(v * rate, m * (1 << 63), w)
  clear_lead_is_stronger(method, w, n, v, m)
}

// While claimant i is short of their quota, nobody is more than one unit past theirs.
proof fn nobody_runs_ahead(
  claimants: [Claimant],
  method: Method,
  shares: [Int],
  rate: Int,
  i: Int,
) {
  require are_well_formed(claimants), are_within_limits(claimants, shares)
  require is_fair(claimants, method, shares), shares.sum() <= Int.max_value(), rate >= 0
  require 0 <= i < claimants.size, shares[i] < exact_quota(claimants[i], rate)
  claim shares.sum() < exact_quotas(claimants, rate).sum() + claimants.size

  quotas = exact_quotas(claimants, rate)
  prove every j in 0..claimants.size { shares[j] <= quotas[j] + 1 } by {
    if shares[j] > quotas[j] + 1 {
      (w, v) = (claimants[i].weight, claimants[j].weight)
      short_beats_past(method, rate, w, shares[i], v, shares[j] - 1)
    }
  }
}

proof fn quotas_are_on_course(total: Int, claimants: [Claimant], method: Method, rate: Int) {
  require can_be_met(total, claimants), total <= Int.max_value(), rate >= 0
  require rate == 0 or exact_quotas(claimants, rate).sum() + claimants.size <= total
  claim is_on_course(exact_quotas(claimants, rate), total, claimants, method)

  one_at_a_time_is_fair(total, claimants, method)
  answer = one_at_a_time(total, claimants, method)
  prove every at in 0..claimants.size { exact_quota(claimants[at], rate) <= answer[at] } by {
    if answer[at] < exact_quota(claimants[at], rate) {
      nobody_runs_ahead(claimants, method, answer, rate, at)
    }
  }
}
