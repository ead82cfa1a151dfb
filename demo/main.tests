import system { FakeLog, FakeStdout }

// The true prices are 230, 155 and 530 thousand, and the loss prefers to be under them.
test "the demo finds the columns that matter, and prices cautiously" {
  set_time_limit(120s)
  var stdout = FakeStdout.new()
  code = with Console = edit stdout, Log = FakeLog.new() { main() }
  expect code == 0
  expect stdout.out.utf8_lossy().lines() == [
    "Kept 100 of 120 trees.",
    "area         78.4%",
    "age           4.3%",
    "town         17.2%",
    "door number   0.0%",
    "80 m2 in Ely, 10 years old: 224,000",
    "80 m2 in Ely, age not given: 152,000",
    "120 m2 in Hove, 10 years old: 526,000",
  ]
}
