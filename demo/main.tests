import system { FakeStdout }

test "the traffic light keeps its firmware and its log through the power cuts" {
  set_time_limit(120s)
  var stdout = FakeStdout.new()
  with Console = edit stdout { run(wear_threshold: 20) }
  expect stdout.out.utf8_lossy().lines()[..3] == [
    "Threshold 20, after 3000 saves and 6 power cuts:",
    "  10 of 10 firmware blocks are intact",
    "  the log ends with \"cycle 2999: red, green, amber\"",
  ]
}
