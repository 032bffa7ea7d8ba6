import system { FakeLog, FakeStdout }

test "real hymns find their own tunes" {
  var stdout = FakeStdout.new()
  code = with Console = edit stdout, Log = FakeLog.new() { main() }
  expect code == 0
  printed = stdout.out.utf8_lossy()
  expect printed.contains("""
    1. O God, our help in ages past, to St Anne
    2. All hail the power of Jesus' name, to New Britain
    3. For the beauty of the earth, to Dix
    4. Praise God, from whom all blessings flow, to Old Hundredth
    """)

  expect printed.contains("Jesus' name: New Britain (0), St Anne (0), Coronation (0)\n")
  expect printed.ends_with("Awkward in verse 2, line 1: \"der\" falls on a strong beat\n")
}
