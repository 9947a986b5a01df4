import system { FakeLog, FakeStdout }

test "anagrams become possible together" {
  var stdout = FakeStdout.new()
  code = with Console = edit stdout, Log = FakeLog.new() { main() }
  expect code == 0
  expect stdout.out.utf8_lossy().lines() == [
    "After drawing nsiel:",
    "  now possible: lines",
    "After drawing t:",
    "  now possible: listen, silent, tinsel",
    "  near miss: tennis (needs another 1 n)",
  ]
}
