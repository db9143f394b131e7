import system { FakeLog, FakeStdout }

test "the demo finds the meetings" {
  var stdout = FakeStdout.new()
  code = with Console = edit stdout, Log = FakeLog.new() { main() }
  expect code == 0
  expect stdout.out.utf8_lossy().lines() == [
    "Ann first meets the inspector on day 28.",
    "Their meetings repeat every 168 days.",
    "They meet 59523809523 times in a trillion days.",
    "Bo never meets the inspector.",
    "Adding a yearly review is refused: the result needs a period of 61320, but `limit` is 10000.",
  ]
}
