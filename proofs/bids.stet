// Shows that the heap yields the best open claim, and that meeting it keeps the shares on course.

part of apportion

spec fn Bid.is_for(self, claimant: Claimant, method: Method, held: Int) -> Bool {
  @is_full == (held >= claimant.ceiling())
    and @priority.numerator == numerator_of(method, claimant.weight, held)
    and @priority.denominator == denominator_of(method, claimant.weight, held)
}

spec fn are_bids_for(bids: [Bid], claimants: [Claimant], method: Method, shares: [Int]) -> Bool {
  bids.size == claimants.size and shares.size == claimants.size and every at in 0..bids.size {
    bids[at].at == at and bids[at].is_for(claimants[at], method, shares[at])
  }
}

spec fn outranks(ours: Bid, theirs: Bid) -> Bool {
  if ours.is_full != theirs.is_full { return theirs.is_full }
  (a, b) = (ours.priority.numerator, ours.priority.denominator)
  (c, d) = (theirs.priority.numerator, theirs.priority.denominator)
  exceeds(a, b, c, d) or (ours.at < theirs.at and not exceeds(c, d, a, b))
}

proof fn bids_are_ordered(bids: [Bid]) { claim is_strict_weak_order(bids, beats) }

// If anyone has room, claimant i does, and their claim precedes all others that are open.
spec fn is_next(claimants: [Claimant], method: Method, shares: [Int], i: Int) -> Bool {
  0 <= i < claimants.size and shares.size == claimants.size and every j in 0..claimants.size {
    if shares[j] < claimants[j].ceiling() {
      shares[i] < claimants[i].ceiling() and precedes(claimants, method, i, shares[i], j, shares[j])
    }
  }
}

proof fn best_bid_precedes_all(
  heap: [Bid],
  bids: [Bid],
  claimants: [Claimant],
  method: Method,
  shares: [Int],
) {
  require claimants.size > 0, are_well_formed(claimants), every share in shares { share >= 0 }
  require are_bids_for(bids, claimants, method, shares)
  require is_permutation(heap, bids), is_heap(heap, beats)
  claim is_next(claimants, method, shares, heap[0].at) and heap[0] == bids[heap[0].at]

  bids_are_ordered(heap)
  i = heap[0].at
  prove every j in 0..claimants.size {
    if shares[j] < claimants[j].ceiling() {
      shares[i] < claimants[i].ceiling() and precedes(claimants, method, i, shares[i], j, shares[j])
    }
  } by {
    (w, v) = (claimants[i].weight, claimants[j].weight)
    fractions_compare_strengths(method, v, shares[j], w, shares[i])
  }
}

// Once its best bid is replaced, the heap still holds everyone's current bid, in whatever order.
proof fn replacing_keeps_permutation(heap: [Bid], bids: [Bid], at: Int, bid: Bid) {
  require is_permutation(heap, bids), heap.size > 0, 0 <= at < bids.size, heap[0] == bids[at]
  claim is_permutation(heap.with_item_at(0, bid), bids.with_item_at(at, bid))

  (new_heap, new_bids) = (heap.with_item_at(0, bid), bids.with_item_at(at, bid))

  // Both lists lose the same bid and gain the same bid, so their counts still agree.
  prove every other in new_heap + new_bids {
    new_heap.count_of(other) == new_bids.count_of(other)
  } by {
    permutation_count_of(heap, bids, other)  // The counts agreed before.
    count_of_with(heap, 0, bid, other)       // The heap trades its best bid for the new one.
    count_of_with(bids, at, bid, other)      // So does the list.
  }
}

proof fn sum_on_course(shares: [Int], total: Int, claimants: [Claimant], method: Method) {
  require can_be_met(total, claimants), is_on_course(shares, total, claimants, method)
  claim 0 <= shares.sum() <= total
  claim (shares.sum() == total) == (shares == one_at_a_time(total, claimants, method))

  one_at_a_time_is_fair(total, claimants, method)
}

// If the winner got fewer units than this in the end, nobody with a later claim would get any more,
// so the total wouldn't be met.
proof fn winner_stays_on_course(
  shares: [Int],
  total: Int,
  claimants: [Claimant],
  method: Method,
  i: Int,
  units: Int,
) {
  require can_be_met(total, claimants), total <= Int.max_value(), shares.sum() < total
  require is_on_course(shares, total, claimants, method), is_next(claimants, method, shares, i)

  spec room = claimants[i].ceiling() - shares[i]

  require units == if claimants[i].weight == 0 { min(total - shares.sum(), room) } else { 1 }

  spec answer = one_at_a_time(total, claimants, method)
  claim 0 < units <= room and shares[i] + units <= answer[i] <= total

  one_at_a_time_is_fair(total, claimants, method)
  no_share_exceeds_the_sum(claimants, answer)
  if shares[i] + units <= answer[i] { return }

  prove every j in 0..claimants.size { j == i or answer[j] <= shares[j] } by {
    if j != i and answer[j] > shares[j] {
      precedence_widens(claimants, method, i, answer[i], j, shares[j], answer[i], answer[j] - 1)

      // But the answer is fair, so j's last unit would also have to come before i's next.
      prove precedes(claimants, method, j, answer[j] - 1, i, answer[i])
    }
  }
}
