// A slow model of allot_nested_with_threshold, which follows the section "Thresholds" in README.md.
// It judges by big integers, and takes those under the threshold out of the list.

import apportion { Entry, Method, NestedRefusal, Share, Threshold, ThresholdRefusal }
import big { Integer }
import ./groups

fn is_under(entry: Entry, entries: [Entry], threshold: Threshold) -> Bool {
  var bar = Integer.from_int(0)
  for other in entries { bar = bar.add(times_weight(threshold.numerator, other)) }
  times_weight(threshold.denominator, entry).compare(bar) < 0
}

fn times_weight(factor: Int, entry: Entry) -> Integer {
  Integer.from_int(factor).mul_int(Int(groups.weight_of(entry)))
}

pub fn answer(total: Int, entries: [Entry], method: Method, threshold: Threshold) -> List<Share> {
  if total < 0 { fail NestedRefusal.negative_total }
  Threshold { numerator, denominator } = threshold
  if denominator < 1 or numerator < 0 or numerator > denominator {
    fail ThresholdRefusal.malformed_threshold
  }

  // Whatever is refused without a threshold is refused with one.
  _ = groups.answer(total, entries, method)

  others = entries.filter(entry => not is_under(entry, entries, threshold))
  kept = entries.filter(entry => is_under(entry, entries, threshold)).sum(groups.working_minimum)
  if groups.room_in(others) is some(room) and total > kept + room {
    fail ThresholdRefusal.threshold_leaves_too_little_room(Int(kept + room))
  }

  var shares = groups.divided(total - Int(kept), others, method)
  for at, entry in entries {
    if is_under(entry, entries, threshold) {
      shares.insert(at, groups.divided(Int(groups.working_minimum(entry)), [entry], method)[0])
    }
  }

  shares
}
