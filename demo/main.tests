import system { FakeLog, FakeStdout }

test "the rug is drawn at its corners, and the path in two pieces" {
  var stdout = FakeStdout.new()
  code = with Console = edit stdout, Log = FakeLog.new() { main() }
  expect code == 0
  svg = stdout.out.utf8_lossy()
  expect svg.contains("'400.00,440.00 625.00,395.00 475.00,285.00 325.00,302.00' fill='#b8483a'")
  expect svg.count("#6f8499") == 2
}
