import random
import system { FakeLog, FakeStdout }

test "the demo says what the final has to be" {
  var stdout = FakeStdout.new()
  code = with Console = edit stdout, Log = FakeLog.new() { main() }
  expect code == 0

  printed = stdout.out.utf8_lossy()
  expect printed.contains("Chemistry     80.7%  100.0%\n")
  expect printed.contains("Still possible: 57.9% to 91.2%\n")
  expect printed.ends_with("""
    60% needs 49 points on the final
    80% needs 80 points on the final
    95% is out of reach

    """)
}

test "with both exams pending, a target may be in reach without any points needed" {
  var course = marked_course()
  course.mark("Midterm", :pending)
  expect advice(course, 60) == "60% needs 90 points on the final"
  expect advice(course, 80) == "80% is in reach, but not by whole points on the final alone"
  expect advice(course, 95) == "95% is in reach, but not by whole points on the final alone"
  expect advice(course, 97) == "97% is out of reach"
}

// The most that each item can earn.
const items: List<(Text, Int)> = [
  ("Quiz 1", 10),
  ("Quiz 2", 10),
  ("Quiz 3", 10),
  ("Quiz 4", 10),
  ("Lab 1", 25),
  ("Lab 2", 30),
  ("Midterm", 60),
  ("Final", 120),
]

// Draws some marks for now, and a way for the pending items to turn out. The final is pending.
test "a target is out of reach exactly when no scores reach it" (seed: u64) {
  var rng = random.new(seed)
  var now = new_course(), later = new_course(), at_most = new_course()
  for (name, most) in items {
    points = ratio(rng.between(most, 2 * most), 2)
    is_pending = name == "Final" or rng.below(2) == 0
    if not is_pending { now.score(name, points) }
    later.score(name, points)
    at_most.score(name, if is_pending { whole(most) } else { points })
  }

  for target in 40..=101 {
    is_given_up = advice(now, target) == "{target}% is out of reach"
    expect not (is_given_up and later.results(pending: :left_out).reaches(percent(target)))
    expect is_given_up or at_most.results(pending: :left_out).reaches(percent(target))
  }
}
