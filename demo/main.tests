import system { FakeLog, FakeStdout }

test "the course comes out in pieces, with one lane for each reading" {
  var stdout = FakeStdout.new()
  code = with Console = edit stdout, Log = FakeLog.new() { main() }
  expect code == 0
  expect stdout.out.utf8_lossy().lines() == [
    "2: all agree on [0]",
    "3: all agree on [1]",
    "4: dropped [3] for room",
    "5: all agree on [2, 2]",
    "6: dropped [3] for room",
    "7: all agree on [3, 3]",
    "8: all agree on [3]",
    "9: all agree on [4]",
    "10: dropped [3] for room",
    "11: all agree on [5, 5]",
    "the best course ends with [6, 6]",
  ]
}
