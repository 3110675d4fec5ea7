import system { FakeLog, FakeStdout }

test "the demo prints an auction's bids" {
  var stdout = FakeStdout.new()
  code = with Console = edit stdout, Log = FakeLog.new() { main() }
  expect code == 0
  expect stdout.out.utf8_lossy().lines() == [
    "a limit of 0.50 is too low to bid",
    "a limit of 19.99 can bid 19.75",
    "a limit of 99.50 can bid 99.00",
    "a limit of 480.00 can bid 375.00",
    "at 99.00 the increment is 5.00",
    "90.00 raised 4 times is 125.00",
    "950.00 raised 4 times stops at 1000.00, after 2",
    "there are 106 possible bids up to 500.00",
  ]
}
