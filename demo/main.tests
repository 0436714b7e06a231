import system { FakeLog, FakeStdout }

test "the demo says what the final has to be" {
  var stdout = FakeStdout.new()
  code = with Console = edit stdout, Log = FakeLog.new() { main() }
  expect code == 0

  printed = stdout.out.utf8_lossy()
  expect printed.contains("Chemistry     80.7%  100.0%\n")
  expect printed.contains("Still possible: 57.9% to 91.2%\n")
  expect printed.contains("60% needs 49 points on the final\n")
  expect printed.contains("95% is out of reach\n")
}
