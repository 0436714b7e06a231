import scorecard { Assumption, Problem, Scorecard, category, item }
import scorecard/fraction { Fraction, percent, ratio, whole }
import ./samples { Recipe, Twelfths }

fn course() -> Scorecard {
  var card = Scorecard(category("Course", [
    item("Essay", out_of: 30, weight: whole(4)),
    item("Talk", out_of: 10),
    item("Exam", out_of: 80, weight: whole(5), minimum: percent(40)),
  ]))

  card.score("Essay", 25)
  card
}

test "the points needed depend on what's assumed of the other pending items" {
  expect course().points_needed("Exam", percent(70)) == whole(59)
  expect course().points_needed("Exam", percent(70), others: :left_out) == whole(48)
  expect course().points_needed("Exam", percent(70), others: :maximum) == whole(43)
}

test "minimums have to be met too" {
  expect course().points_needed("Exam", percent(10)) == whole(32)
  expect course().points_needed("Talk", percent(10)) is none
}

test "a target may need nothing, or be out of reach" {
  expect course().points_needed("Talk", percent(70), others: :maximum) == whole(0)
  expect course().points_needed("Exam", ratio(5, 6)) == whole(80)
  expect course().points_needed("Exam", percent(84)) is none
}

test "only whole scores are tried, bonus points included" {
  card = Scorecard(item("Task", out_of: 2, bonus: ratio(3, 2)))
  expect card.points_needed("Task", percent(150)) == whole(3)
  expect card.points_needed("Task", percent(175)) is none
}

test "a huge scale is searched quickly" {
  most = whole(Int.max_value())
  card = Scorecard(item("Sales", out_of: most, bonus: most))
  expect card.points_needed("Sales", percent(200)) == most.add(most)
}

test "only a pending item can be asked about" {
  expect course().points_needed("Essay", percent(70)) fails Problem {
    name: "Essay",
    reason: :not_pending,
  }

  expect course().points_needed("Course", percent(70)) fails Problem {
    name: "Course",
    reason: :unknown_item,
  }
}

test "the answer is the first that counting up finds" (
  recipe: Recipe,
  others: Assumption,
  goal: Twelfths,
) {
  card = recipe.sample().card()
  target = ratio(goal, 12)
  for (name, leaf) in recipe.sample().leaves() {
    if leaf.mark is not :pending { continue }

    var marked = copy card, first: Fraction? = none
    most = leaf.most_points().floor().to_int() else panic("a sample's numbers are small")
    for points in 0..=most {
      marked.score(name, points)
      if first is none and marked.results(others).reaches(target) { first = whole(points) }
    }

    expect card.points_needed(name, target, others) == first
  }
}

test "an item that may be dropped needs nothing, until the target is above the others' mean" {
  quizzes = ["Quiz 1", "Quiz 2", "Quiz 3"].map(name => item(name, out_of: 10))
  var card = Scorecard(category("Quizzes", quizzes, drop_lowest: 1))
  card.score("Quiz 1", 8)
  card.score("Quiz 2", 9)
  expect card.points_needed("Quiz 3", percent(85)) == whole(0)
  expect card.points_needed("Quiz 3", percent(86)) == whole(9)
  expect card.points_needed("Quiz 3", percent(95)) == whole(10)
  expect card.points_needed("Quiz 3", percent(96)) is none

  plan = card.plan(percent(86)) else panic("86% is in reach")
  expect plan.level == percent(82) and plan.score == percent(90)
  expect plan.items["Quiz 3"].points == whole(9)
}
