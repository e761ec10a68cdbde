type Sketch { weight: Count, minimum: u32, room: Count? }

test "a head start leaves little to hand out" (sketches: List<Sketch>, total: Count) {
  claimants = sketches.map(sketch => {
    minimum = Int(sketch.minimum)
    maximum = sketch.room.map(room => max(room, minimum))
    Claimant { weight: sketch.weight, minimum, maximum }
  })

  check_request(total, claimants) catch _ { return }
  shares = head_start(total, claimants)
  left = total - shares.sum()
  is_only_weightless_left = every at, claimant in claimants {
    claimant.weight == 0 or shares[at] == claimant.limit()
  }

  expect 0 <= left and (left <= 2 * claimants.size or is_only_weightless_left)
}

test "the rate reaches both of its extremes" {
  most = Int.max_value()
  lightest = [Claimant { weight: 1 }, Claimant { weight: most, maximum: 1 }]
  expect most - head_start(most, lightest).sum() <= 4

  heaviest = List.filled(100, Claimant { weight: most })
  expect head_start(301, heaviest) == List.filled(100, 2)
}
