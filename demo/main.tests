import system { FakeLog, FakeStdout }

test "the demo shows an election, a cluster and both kinds of refusal" {
  var stdout = FakeStdout.new()
  code = with Console = edit stdout, Log = FakeLog.new() { main() }
  expect code == 0
  expect stdout.out.utf8_lossy().lines() == [
    "36 seats for the votes [27744, 25178, 19951, 14610, 9225, 3292]",
    "  dhondt          [11, 9, 7, 5, 3, 1]",
    "  sainte_lague    [10, 9, 8, 5, 3, 1]",
    "  huntington_hill [10, 9, 7, 6, 3, 1]",
    "  dean            [10, 9, 7, 5, 4, 1]",
    "  adams           [10, 9, 7, 5, 3, 2]",
    "8 machines: refused, since the minimums add up to 10, which is more than the total",
    "50 machines: search 25, billing 10, research 15",
    "100 machines: search 40, billing 15, research 45",
    "200 machines: refused, since the maximums add up to 130, which is less than the total",
  ]
}
