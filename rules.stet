// Says what the right answer is, as plainly as possible. The claims are written in these terms,
// which are never compiled. Their arithmetic is exact.

part of apportion

// Whether the claim of weight w, holding n units, is stronger than that of weight v, holding m.
// Each line is w / divisor(n) > v / divisor(m), multiplied out.
spec fn is_stronger(method: Method, w: Int, n: Int, v: Int, m: Int) -> Bool {
  opaque

  if w == 0 or v == 0 or (n == 0 and m == 0) { return w > v }
  match method {
    :dhondt => w * (m + 1) > v * (n + 1)
    :sainte_lague => w * (2 * m + 1) > v * (2 * n + 1)
    :huntington_hill => (w * w) * (m * (m + 1)) > (v * v) * (n * (n + 1))
    :dean => (w * (2 * n + 1)) * (m * (m + 1)) > (v * (2 * m + 1)) * (n * (n + 1))
    :adams => w * m > v * n
  }
}

// The shares that you get by starting everyone at their minimum, and handing out the rest of the
// total one unit at a time.
spec fn one_at_a_time(total: Int, claimants: [Claimant], method: Method) -> [Int] {
  decreases total - sum_of_minimums(claimants)
  claim result.size == claimants.size

  if total <= sum_of_minimums(claimants) { return claimants.map(claimant => claimant.minimum) }
  shares = one_at_a_time(total - 1, claimants, method)
  winner = strongest(claimants, method, shares, claimants.size) else return shares
  shares.with_item_at(winner, shares[winner] + 1)
}

// Among the first `count` claimants, the one with the strongest claim who is below their maximum.
// A later one has to be stronger to displace an earlier one.
spec fn strongest(claimants: [Claimant], method: Method, shares: [Int], count: Int) -> Int? {
  require 0 <= count <= claimants.size, shares.size == claimants.size
  claim if result is some(at) { 0 <= at < count }

  if count == 0 { return none }
  last = count - 1
  earlier = strongest(claimants, method, shares, last)
  if not claimants[last].allows(shares[last] + 1) { return earlier }
  best = earlier else return last
  wins =
    is_stronger(method, claimants[last].weight, shares[last], claimants[best].weight, shares[best])
  if wins { last } else { best }
}

spec fn are_within_limits(claimants: [Claimant], shares: [Int]) -> Bool {
  shares.size == claimants.size
    and every at in 0..claimants.size { claimants[at].allows(shares[at]) }
}

spec fn Claimant.allows(self, share: Int) -> Bool {
  @minimum <= share and if @maximum is some(most) { share <= most } else { true }
}

// A claimant's maximum, or else the largest Int. Proofs use this and not the code's `limit`, since
// an importer can't rule out panics by a proof that assumes that the code it calls returns.
spec fn Claimant.ceiling(self) -> Int { @maximum else (1 << 63) - 1 }

spec fn Claimant.is_well_formed(self) -> Bool {
  @weight >= 0 and @minimum >= 0 and @allows(@minimum)
}

spec fn are_well_formed(claimants: [Claimant]) -> Bool {
  every claimant in claimants { claimant.is_well_formed() }
}

spec fn sum_of_weights(claimants: [Claimant]) -> Int { claimants.sum(claimant => claimant.weight) }

spec fn sum_of_minimums(claimants: [Claimant]) -> Int {
  claimants.sum(claimant => claimant.minimum)
}

spec fn sum_of_maximums(claimants: [Claimant]) -> Int {
  claimants.sum(claimant => claimant.maximum else 0)
}

spec fn are_all_capped(claimants: [Claimant]) -> Bool {
  every claimant in claimants { claimant.maximum is not none }
}

spec fn can_be_met(total: Int, claimants: [Claimant]) -> Bool {
  are_well_formed(claimants)
    and 0 <= total
    and sum_of_minimums(claimants) <= total
    and (not are_all_capped(claimants) or total <= sum_of_maximums(claimants))
}

spec fn Refusal.is_true_of(self, total: Int, claimants: [Claimant]) -> Bool {
  match self {
    :negative_total => total < 0
    :negative_weight(at) => at < claimants.size and claimants[at].weight < 0
    :negative_minimum(at) => at < claimants.size and claimants[at].minimum < 0
    :maximum_below_minimum(at) =>
      at < claimants.size and claimants[at].maximum is some(most) and most < claimants[at].minimum
    :total_below_minimums(needed) => needed == sum_of_minimums(claimants) and total < needed
    :total_above_maximums(room) =>
      are_all_capped(claimants) and room == sum_of_maximums(claimants) and total > room
    :no_claimants => claimants.size == 0 and total > 0
  }
}

// Where a reason stands in the order that they're reported.
spec fn Refusal.rank(self) -> (Int, Int, Int) {
  match self {
    :negative_total => (0, 0, 0)
    :negative_weight(at) => (1, at, 0)
    :negative_minimum(at) => (1, at, 1)
    :maximum_below_minimum(at) => (1, at, 2)
    :total_below_minimums(_) => (2, 0, 0)
    :no_claimants => (3, 0, 0)
    :total_above_maximums(_) => (4, 0, 0)
  }
}

// Whether every other reason that's true of the request ranks after this one.
spec fn Refusal.comes_first(self, total: Int, claimants: [Claimant]) -> Bool {
  every other: Refusal {
    if other.is_true_of(total, claimants) { other == self or @rank() < other.rank() }
  }
}

// The most items that Stet lets a list in code hold.
const max_list_size = 1 << 48

// A proof's numbers and lists have no limits, and code's do. Every request that a program can make
// fits. Each law has to require that itself, or it isn't proved when an importer uses it.
spec fn fits_in_code(total: Int, claimants: [Claimant]) -> Bool {
  Int.min_value() <= total <= Int.max_value() and claimants.size <= max_list_size
}
