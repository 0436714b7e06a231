// Makes every call in README.md's table. release.sh also releases it as a program of its own.

import scorecard { Assumption, Scorecard, category, item }
import scorecard/fraction { percent, ratio, whole }

fn main() {
  quizzes = ["Quiz 1", "Quiz 2", "Quiz 3"].map(name => item(name, out_of: 10))
  homework = [item("Sheet", out_of: 10, bonus: whole(5)), item("Report", out_of: 40)]
  var card = Scorecard(category("Course", [
    category("Quizzes", quizzes, weight: percent(20), drop_lowest: 1),
    category("Homework", homework, weight: percent(30), cap: percent(100), by_points: true),
    item("Exam", out_of: 80, weight: percent(50), minimum: percent(50)),
  ]))

  card.score("Quiz 1", 6)
  card.score("Quiz 2", ratio(17, 2))
  card.excuse("Quiz 3")
  card.score("Sheet", 14)
  card.score("Report", 38)
  card.score("Exam", 10)
  card.mark("Exam", :pending)
  if card.mark_of("Exam") == :pending { Console.print("The exam is pending") }

  for pending in Assumption.all {
    results = card.results(pending)
    score = results.score?.to_percent() else "-"
    Console.print("{pending.name}: {score}, passes: {results.reaches(percent(40))}")
  }

  if card.range() is some(range) {
    Console.print("{range.worst.to_percent()} to {range.best.to_percent()}")
  }

  if card.points_needed("Exam", percent(80)) is some(points) {
    Console.print("80% needs {points} points")
  }

  if card.plan(percent(80)) is some(plan) {
    Console.print("80% needs {plan.level.to_percent()} on the rest")
  }
}
