import system { FakeLog, FakeStdout }

// This also pins the sample that a seed gives, which a survey relies on to be drawn again.
test "the demo replaces its third site" {
  var stdout = FakeStdout.new()
  code = with Console = edit stdout, Log = FakeLog.new() { main() }
  expect code == 0
  expect stdout.out.utf8_lossy().starts_with("""
    Site 1: (20, 0), chance 0.031
    Site 2: (2, 9), chance 0.031
    Site 3: (22, 12), chance 0.016
    Site 4: (10, 6), chance 0.016
    Site 5: (24, 6), chance 0.016
    Site 6: (9, 13), chance 0.031
    Site 7: (0, 7), chance 0.031
    Site 8: (19, 5), chance 0.016
    Site 9: (31, 8), chance 0.031
    Score: 0.113

    Site 3 is inaccessible (x). Go to (26, 9), chance 0.016
    Score: 0.140
    """)
}
