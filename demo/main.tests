import system { FakeLog, FakeStdout }

test "one more dollar buys 348 more flyers" {
  var stdout = FakeStdout.new()
  code = with Console = edit stdout, Log = FakeLog.new() { main() }
  expect code == 0
  expect stdout.out.utf8_lossy().lines() == [
    "20 flyers cost $10.00",
    "  band 0: 20 flyers for $10.00 (its minimum)",
    "905 flyers cost $130.63",
    "  band 0: 100 flyers for $25.00",
    "  band 1: 805 flyers for $105.63",
    "95 more change that by -30.63",
    "$5.00 doesn't cover any order",
    "$99.00 covers an order of 652 flyers",
    "$100.00 covers an order of 1000 flyers",
    "After 100, there's a jump from $25.00 to $30.13",
    "After 999, there's a fall from $142.38 to $100.00",
  ]
}
