// Skips the unit-by-unit work for a large total, by finding shares that everyone is sure to get.
//
// Pick a rate of units per weight, and call weight * rate, rounded down and kept within the limits,
// a claimant's quota. Every method's divisor is between n and n + 1. So while anyone is short of
// their quota, nobody can get more than one unit past theirs. If the quotas leave a unit to spare
// for each claimant, then, the units can't run out before everyone has reached their quota.

part of apportion

// A rate counts in steps of 1 / 2^63. That's fine enough that one step moves no quota by more than
// a unit, and at the highest rate, a weight of 1 has reached any limit.
const rate_scale: i128 = 1 << 63
const rate_end: i128 = 1 << 126

type Rate = i128 where 0 <= it < rate_end

fn Claimant.quota(self, rate: Rate) -> Int {
  proved require @is_well_formed()
  claim result == exact_quota(self, rate)

  // The rate is split, since its product with the weight may not fit in an i128.
  weight = i128(@weight)
  units = weight * (rate / rate_scale) + weight * (rate % rate_scale) / rate_scale
  Int(max(min(units, @limit()), @minimum))
}

fn sum_of_quotas(claimants: [Claimant], rate: Rate) -> i128 {
  proved require are_well_formed(claimants)
  claim result == exact_quotas(claimants, rate).sum()
    and 0 <= result <= claimants.size * Int.max_value()

  var sum: i128 = 0
  for claimant in claimants { sum += claimant.quota(rate) }
  sum
}

// Returns shares that are at most the final ones. They leave no more than two units a claimant to
// hand out, unless everyone who has any weight is already full.
fn head_start(total: Count, claimants: [Claimant]) -> List<Int> {
  proved require can_be_met(total, claimants)
  claim every method: Method { is_on_course(result, total, claimants, method) }
  claim leaves_little(result, total, claimants)

  // A binary search. The rate `low` is safe to start from, and `high` isn't.
  var low: Rate = 0, high = rate_end, left = total - sum_of_quotas(claimants, 0)
  spec var halvings_left = 126
  while high - low > 1 and left > 2 * claimants.size {
    invariant 0 <= low < high <= rate_end

    // A rate is safe if it gives just the minimums, or leaves a unit to spare for each claimant.
    invariant low == 0 or exact_quotas(claimants, low).sum() + claimants.size <= total
    invariant high == rate_end or exact_quotas(claimants, high).sum() + claimants.size > total
    invariant left == total - exact_quotas(claimants, low).sum()

    // However large the total is, the search ends within 126 passes.
    invariant 0 <= halvings_left <= 126 and high - low == 1 << halvings_left

    spec halvings_left -= 1
    middle = low + (high - low) / 2
    spare = total - sum_of_quotas(claimants, middle)
    if spare >= claimants.size { (low, left) = (middle, spare) } else { high = middle }
  }

  prove every method: Method {
    is_on_course(exact_quotas(claimants, low), total, claimants, method)
  } by {
    quotas_are_on_course(total, claimants, method, low)
  }

  proof next_rate_adds_little(claimants, low)
  proof highest_rate_fills(claimants)

  // Without this step the proof only just passes here, and fails in an importer.
  prove leaves_little(exact_quotas(claimants, low), total, claimants)
  claimants.map(claimant => claimant.quota(low))
}
