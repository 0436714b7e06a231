import system { FakeLog, FakeStdout }

test "the demo says what the final has to be" {
  var stdout = FakeStdout.new()
  code = with Console = edit stdout, Log = FakeLog.new() { main() }
  expect code == 0

  printed = stdout.out.utf8_lossy()
  expect printed.contains("Chemistry     80.7%  100.0%\n")
  expect printed.contains("Still possible: 57.9% to 91.2%\n")
  expect printed.ends_with("""
    60% needs 49 points on the final
    80% needs 80 points on the final
    95% is out of reach

    """)
}

test "with both exams pending, a target may be in reach without any points needed" {
  var course = marked_course()
  course.mark("Midterm", :pending)
  expect advice(course, 60) == "60% needs 90 points on the final"
  expect advice(course, 80) == "80% is in reach, but not by whole points on the final alone"
  expect advice(course, 95) == "95% is in reach, but not by whole points on the final alone"
  expect advice(course, 97) == "97% is out of reach"
}
