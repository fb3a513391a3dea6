import system { FakeLog, FakeStdout }

test "the demo shows a popular assignment and a fallback" {
  var screen = FakeStdout.new()
  status = with Console = edit screen, Log = FakeLog.new() { main() }
  expect status == 0
  expect screen.out.utf8_lossy().lines() == [
    "No other assignment would win a vote against this one:",
    "  Ada: corner",
    "  Ben: window",
    "  Cleo: door",
    "",
    "Nothing is popular, as Ada, Ben, Cleo crowd window, corner.",
    "This fallback has the most first choices:",
    "  Ada: window",
    "  Ben: door",
    "  Cleo: corner",
  ]
}
