// A course grade, shortly before the final exam.

import scorecard { Line, Results, Scorecard, category, item }
import unicode
import scorecard/fraction { percent, ratio, whole }

fn new_course() -> Scorecard {
  quizzes = ["Quiz 1", "Quiz 2", "Quiz 3", "Quiz 4"].map(name => item(name, out_of: 10))
  labs = [item("Lab 1", out_of: 20, bonus: whole(5)), item("Lab 2", out_of: 30)]
  exams = [item("Midterm", out_of: 60), item("Final", out_of: 120, weight: whole(2))]
  Scorecard(category("Chemistry", [
    category("Quizzes", quizzes, weight: percent(20), drop_lowest: 1),
    category("Labs", labs, weight: percent(30), cap: percent(100)),
    category("Exams", exams, weight: percent(50), minimum: percent(50)),
  ]))
}

fn print_table(results: Results) {
  var rows: List<List<Text>> = [["", "Score", "Weight"]]
  for name, line in results.lines {
    score = line.score?.to_percent() else "-"
    weight = line.effective_weight.to_percent()
    rows.push(["  ".repeat(line.depth) + name, score, weight, remark(line)])
  }

  Console.print(unicode.format_table(rows, [:left, :right, :right]))
}

fn remark(line: Line) -> Text {
  if line.is_dropped { "dropped" } else if line.is_capped { "capped" } else { "" }
}

// The points needed suppose 0 on every other pending item, so only a plan can say that no scores
// would do.
fn advice(course: Scorecard, target: Int) -> Text {
  if course.points_needed("Final", percent(target)) is some(points) {
    "{target}% needs {points} points on the final"
  } else if course.plan(percent(target)) is not none {
    "{target}% is in reach, but not by whole points on the final alone"
  } else {
    "{target}% is out of reach"
  }
}

fn marked_course() -> Scorecard {
  var course = new_course()
  course.score("Quiz 1", 9)
  course.score("Quiz 2", 4)
  course.excuse("Quiz 3")
  course.score("Quiz 4", ratio(15, 2))
  course.score("Lab 1", 24)
  course.score("Lab 2", 27)
  course.score("Midterm", 41)
  course
}

fn main() {
  course = marked_course()
  Console.print("So far:")
  print_table(course.results(pending: :left_out))

  if course.range() is some(range) {
    Console.print("Still possible: {range.worst.to_percent()} to {range.best.to_percent()}")
    Console.print("Minimums at risk: {range.minimums_at_risk.join(", ")}")
  }

  for target in [60, 80, 95] { Console.print(advice(course, target)) }
}
