import system { FakeLog, FakeStdout }

test "breakfast uses up the eggs for the omelet" {
  var stdout = FakeStdout.new()
  code = with Console = edit stdout, Log = FakeLog.new() { main() }
  expect code == 0
  expect stdout.out.utf8_lossy().lines() == [
    "After shopping:",
    "  now possible: omelet",
    "  now possible: pancakes",
    "  near miss: shortbread (needs another 100 g sugar)",
    "  enough for pancakes 2 times",
    "After making pancakes:",
    "  now impossible: omelet",
    "  near miss: shortbread (needs another 100 g sugar)",
    "  near miss: omelet (needs another 1 egg)",
  ]
}
