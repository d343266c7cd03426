import system { FakeLog, FakeStdout }

test "interleaving scatters a burst, and the rest of the message arrives in order" {
  var stdout = FakeStdout.new()
  code = with Console = edit stdout, Log = FakeLog.new() { main() }
  expect code == 0
  printed = stdout.out.utf8_lossy()
  expect printed.contains("the quick brown fox ____s over the lazy dog")
  expect printed.contains("the quick b_ow_ f_x _umps over the lazy dog")
  expect printed.contains("latency 0, and a code that mends 1 in 5 survives a burst of 1")
  expect printed.contains("latency 24, and a code that mends 1 in 5 survives a burst of 4")
  expect printed.contains("[5, 4, 3] can't be juggled: items 0 and 1 would both go to position 5")
}
