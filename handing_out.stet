// Hands out units to the strongest claims.

part of apportion

// A claimant's claim to their next unit. `at` is their index in the list.
type Bid { at: Size, is_full: Bool, priority: Priority }

fn next_bid(claimants: [Claimant], method: Method, at: Size, held: Count) -> Bid {
  proved require at < claimants.size and claimants[at].is_well_formed()
  claim result.at == at and result.is_for(claimants[at], method, held)

  claimant = claimants[at]
  Bid { at, is_full: held >= claimant.limit(), priority: method.priority(claimant.weight, held) }
}

// The heap is only proved to keep its order if this, and all that it calls, is free of guards.
fn beats(ours: Bid, theirs: Bid) -> Bool {
  claim result == outranks(ours, theirs)

  if ours.is_full != theirs.is_full { return theirs.is_full }
  match ours.priority.compare(theirs.priority) {
    :stronger => true
    :tied => ours.at < theirs.at
    :weaker => false
  }
}

// Adds to the shares until they reach the total.
fn hand_out_rest(edit shares: [Int], total: Count, claimants: [Claimant], method: Method) {
  proved require can_be_met(total, claimants), is_on_course(shares, total, claimants, method)
  proved require leaves_little(shares, total, claimants)
  claim shares == one_at_a_time(total, claimants, method)

  proof sum_on_course(shares, total, claimants, method)
  first_bids = List.filled_by(claimants.size, at => next_bid(claimants, method, at, shares[at]))
  spec var current = first_bids
  proof bids_are_ordered(first_bids)
  prove is_strict_weak_order(first_bids, beats)
  var bids = Heap.of(first_bids, beats)
  prove is_permutation(bids.items(), current)
  prove is_heap(bids.items(), beats)
  prove every at in 0..=shares.size { 0 <= shares[..at].sum() <= total } by {
    prove shares[at..].sum() >= 0
  }

  var left = total - shares.sum()
  spec var rounds = 0
  proof little_needs_few_rounds(shares, total, claimants)
  while left > 0 {
    invariant is_on_course(shares, total, claimants, method) and left == total - shares.sum()
    invariant are_bids_for(current, claimants, method, shares)
    invariant is_permutation(bids.items(), current) and is_heap(bids.items(), beats)
    invariant can_finish_in(2 * claimants.size - rounds, shares, total, claimants)

    // However large the total is, this loop runs at most twice for each claimant.
    invariant rounds <= 2 * claimants.size
    decreases left

    proof best_bid_precedes_all(bids.items(), current, claimants, method, shares)
    proof sum_on_course(shares, total, claimants, method)
    best = bids.peek() else panic("units are only left if there are claimants")
    at = best.at

    // A weightless claim doesn't weaken as it's met, so once it wins, it wins until it's full.
    claimant = claimants[at]
    units = if claimant.weight == 0 { min(left, claimant.limit() - shares[at]) } else { 1 }
    proof winner_stays_on_course(shares, total, claimants, method, at, units)
    proof round_makes_progress(2 * claimants.size - rounds, shares, total, claimants, at, units)
    spec rounds += 1
    shares[at] += units
    left -= units

    bid = next_bid(claimants, method, at, shares[at])

    // Without this the proof only just passes here, and fails in an importer.
    proof replacing_keeps_permutation(bids.items(), current, at, bid)
    spec current = current.with_item_at(at, bid)
    proof bids_are_ordered(bids.items().with_item_at(0, bid))
    bids.replace_first(bid, beats)
  }

  proof sum_on_course(shares, total, claimants, method)
}
