// Hands out units to the strongest claims.

part of apportion

// A claimant's claim to their next unit. `at` is their index in the list.
type Bid { at: Size, is_full: Bool, priority: Priority }

fn next_bid(claimants: [Claimant], method: Method, at: Size, held: Count) -> Bid {
  claimant = claimants[at]
  Bid { at, is_full: held >= claimant.limit(), priority: method.priority(claimant.weight, held) }
}

fn beats(ours: Bid, theirs: Bid) -> Bool {
  if ours.is_full != theirs.is_full { return theirs.is_full }
  match ours.priority.compare(theirs.priority) {
    :stronger => true
    :tied => ours.at < theirs.at
    :weaker => false
  }
}

// Adds to the shares until they reach the total.
fn hand_out_rest(edit shares: [Int], total: Count, claimants: [Claimant], method: Method) {
  first_bids = List.filled_by(claimants.size, at => next_bid(claimants, method, at, shares[at]))
  var bids = Heap.of(first_bids, beats), left = total - shares.sum()
  while left > 0 {
    best = bids.peek() else panic("units are only left if there are claimants")
    at = best.at

    // A weightless claim doesn't weaken as it's met, so once it wins, it wins until it's full.
    claimant = claimants[at]
    units = if claimant.weight == 0 { min(left, claimant.limit() - shares[at]) } else { 1 }
    shares[at] += units
    left -= units
    bids.replace_first(next_bid(claimants, method, at, shares[at]), beats)
  }
}
