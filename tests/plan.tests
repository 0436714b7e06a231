import scorecard { Goal, Plan, Scorecard, category, item }
import scorecard/fraction { Fraction, percent, ratio, whole }
import ./helpers { goal }

// Unlike `==` on a Plan, this minds the order of the items.
fn expect_plan(plan: Plan?, level: Fraction, score: Fraction, goals: [(Text, Goal)]) {
  expect plan?.level == level
  expect plan?.score == score
  expect plan?.items.map((name, each) => (name, each)) == copy goals
}

test "the plan's level is shared, and each minimum lifts its own item" {
  var card = Scorecard(category("Course", [
    item("Midterm", out_of: 100, weight: whole(30)),
    item("Project", out_of: 50, weight: whole(30), minimum: percent(60)),
    item("Final", out_of: 80, weight: whole(40), minimum: percent(50)),
  ]))

  card.score("Midterm", 90)
  expect_plan(card.plan(percent(80)), ratio(53, 70), ratio(803, 1000), [
    ("Project", goal(ratio(53, 70), 38)),
    ("Final", goal(ratio(53, 70), 61)),
  ])
  expect_plan(card.plan(percent(66)), ratio(525, 1000), percent(66), [
    ("Project", goal(percent(60), 30, "Project")),
    ("Final", goal(ratio(525, 1000), 42)),
  ])
  expect_plan(card.plan(percent(each(60, 0, -10))), whole(0), percent(65), [
    ("Project", goal(percent(60), 30, "Project")),
    ("Final", goal(percent(50), 40, "Final")),
  ])
  expect card.plan(percent(97))?.level == percent(100)
  expect card.plan(percent(98)) is none
}

test "a level reaches an item that's then dropped" {
  quizzes = ["Quiz 1", "Quiz 2", "Quiz 3"].map(name => item(name, out_of: 10))
  var card = Scorecard(category("Course", [
    category("Quizzes", quizzes, weight: whole(40), drop_lowest: 1),
    item("Exam", out_of: 80, weight: whole(60)),
  ]))

  card.score("Quiz 1", 6)
  card.score("Quiz 2", 9)
  expect_plan(card.plan(percent(80)), ratio(775, 1000), ratio(805, 1000), [
    ("Quiz 3", goal(ratio(775, 1000), 8)),
    ("Exam", goal(ratio(775, 1000), 62)),
  ])
  expect_plan(card.plan(percent(60)), percent(50), percent(60), [
    ("Quiz 3", goal(percent(50), 5)),
    ("Exam", goal(percent(50), 40)),
  ])

  card.score("Quiz 2", ratio(17, 2))
  card.excuse("Quiz 3")
  expect_plan(card.plan(percent(80)), ratio(23, 30), ratio(805, 1000), [
    ("Exam", goal(ratio(23, 30), 62)),
  ])
  expect card.points_needed("Exam", percent(80)) == whole(62)
}

fn supplier(audit: Int) -> Scorecard {
  safety = [
    item("Audit", out_of: 10),
    item("Drill", out_of: 10, minimum: percent(90)),
    item("Records", out_of: 20),
  ]

  var card = Scorecard(category("Supplier", [
    category("Safety", safety, minimum: percent(70)),
    item("Delivery", out_of: 100),
  ]))

  card.score("Audit", audit)
  card
}

test "a hard minimum asks more of its own items, which eases the rest" {
  expect_plan(supplier(audit: 4).plan(percent(60)), percent(50), percent(60), [
    ("Drill", goal(percent(90), 9, "Drill")),
    ("Records", goal(percent(80), 16, "Safety")),
    ("Delivery", goal(percent(50), 50)),
  ])
  expect_plan(supplier(audit: 4).plan(percent(80)), ratio(875, 1000), ratio(121, 150), [
    ("Drill", goal(percent(90), 9, "Drill")),
    ("Records", goal(ratio(875, 1000), 18)),
    ("Delivery", goal(ratio(875, 1000), 88)),
  ])
  expect supplier(audit: 0).plan(percent(10)) is none
}

test "an item is lifted by the highest level that reaches it, and the innermost of equals" {
  expect_plan(supplier(audit: 3).plan(percent(60)), percent(50), percent(60), [
    ("Drill", goal(percent(90), 9, "Drill")),
    ("Records", goal(percent(90), 18, "Safety")),
    ("Delivery", goal(percent(50), 50)),
  ])
  expect_plan(supplier(audit: 2).plan(percent(60)), percent(50), ratio(73, 120), [
    ("Drill", goal(percent(95), 10, "Safety")),
    ("Records", goal(percent(95), 19, "Safety")),
    ("Delivery", goal(percent(50), 50)),
  ])
}

test "no level passes a weight of 0, and the top's minimum takes the target's place" {
  parts = [
    item("License", out_of: 1, weight: whole(0), minimum: percent(100)),
    item("Practice", out_of: 10, weight: whole(0)),
    item("Walkthrough", out_of: ratio(15, 2)),
  ]

  card = Scorecard(category("Site", parts, minimum: percent(60)))
  expect_plan(card.plan(percent(each(50, 60))), percent(60), ratio(2, 3), [
    ("License", goal(percent(100), 1, "License")),
    ("Practice", goal(whole(0), 0)),
    ("Walkthrough", goal(percent(60), 5)),
  ])
  expect_plan(card.plan(percent(95)), percent(95), percent(100), [
    ("License", goal(percent(100), 1, "License")),
    ("Practice", goal(whole(0), 0)),
    ("Walkthrough", goal(percent(95), ratio(15, 2))),
  ])
}

test "a level above 100% asks more only of items with bonus points" {
  var card = Scorecard(category("Course", [
    item("Test", out_of: 10),
    item("Essay", out_of: 10, bonus: whole(4)),
    item("Talk", out_of: 10),
  ]))

  card.score("Test", 7)
  expect_plan(card.plan(percent(90)), percent(100), percent(90), [
    ("Essay", goal(percent(100), 10)),
    ("Talk", goal(percent(100), 10)),
  ])
  expect_plan(card.plan(percent(95)), percent(115), ratio(29, 30), [
    ("Essay", goal(percent(115), 12)),
    ("Talk", goal(percent(100), 10)),
  ])
  expect card.plan(percent(104)) is none
}

test "under a cap, the level is the lowest of those that give the same score" {
  labs = [item("Lab 1", out_of: 10), item("Lab 2", out_of: 10)]
  var card =
    Scorecard(category("Course", [category("Labs", labs, cap: percent(80)), item("Exam", 100)]))
  card.score("Exam", 70)
  card.score("Lab 1", 9)
  expect_plan(card.plan(percent(75)), percent(70), percent(75), [("Lab 2", goal(percent(70), 7))])
  expect card.plan(percent(76)) is none
  expect_plan(card.plan(percent(50)), whole(0), ratio(575, 1000), [("Lab 2", goal(whole(0), 0))])
}

test "a plan counts on no excusal, and needs a final score" {
  var card = Scorecard(category("Course", [item("Essay", 10, bonus: whole(2)), item("Talk", 10)]))
  card.score("Essay", 12)
  expect card.plan(percent(115)) is none and card.range()?.best == percent(120)

  card.score("Essay", 8)
  card.score("Talk", 6)
  expect_plan(card.plan(percent(70)), whole(0), percent(70), [])
  expect card.plan(percent(71)) is none

  card.excuse("Essay")
  card.excuse("Talk")
  expect card.plan(whole(0)) is none
}

fn course_of(names: [Str]) -> Scorecard {
  var card = Scorecard(category("Course", names.map(name => item(name, out_of: 10))))
  card.score("A", 4)
  card
}

test "after an excusal, the plan is that of a card without the item" {
  var card = course_of(["A", "B", "C"])
  expect_plan(card.plan(percent(70)), percent(85), ratio(11, 15), [
    ("B", goal(percent(85), 9)),
    ("C", goal(percent(85), 9)),
  ])

  card.excuse("C")
  expect_plan(card.plan(percent(70)), percent(100), percent(70), [("B", goal(percent(100), 10))])
  expect card.plan(percent(70)) == course_of(["A", "B"]).plan(percent(70))
}

test "a card that's one item isn't lifted by its own minimum, whatever its weight" {
  card = Scorecard(item("Exam", out_of: 10, weight: whole(each(0, 1)), minimum: percent(55)))
  expect_plan(card.plan(percent(10)), percent(55), percent(60), [("Exam", goal(percent(55), 6))])
}

test "an item that's already at its most isn't lifted" {
  work = [item("Test", 10), item("Essay", 10, bonus: whole(5)), item("Talk", 10)]
  var card = Scorecard(category("Course", [
    category("Work", work, minimum: percent(100)),
    item("Exam", out_of: 10),
  ]))

  card.score("Test", 7)
  expect_plan(card.plan(percent(100)), percent(100), percent(100), [
    ("Essay", goal(percent(130), 13, "Work")),
    ("Talk", goal(percent(100), 10)),
    ("Exam", goal(percent(100), 10)),
  ])
}

test "a level is exact on a stretch that's far too short to guess" {
  stretch = Fraction.parse("0.{"0".repeat(300)}1") else panic("it's a decimal")
  var card = Scorecard(category("Course", [
    item("Essay", out_of: 1, bonus: stretch),
    item("Talk", out_of: 1, bonus: stretch.mul(whole(3))),
    item("Sales", out_of: 1, bonus: whole(1).div(stretch)),
  ]))

  level = whole(1).add(stretch.mul(whole(2)))
  target = whole(1).add(stretch.mul(ratio(5, 3)))
  expect card.plan(target)?.level == level

  card.excuse("Talk")
  expect card.plan(ratio(1, 4).div(stretch))?.level
    == ratio(1, 2).div(stretch).sub(whole(1).add(stretch))
}

test "a minimum on what has no score asks for nothing, and one on what's dropped still lifts" {
  unweighted = category("Extras", [item("Poster", 10, weight: whole(0))], minimum: percent(90))
  parts = [item("Test", 10), item("Talk", 10, minimum: percent(30)), unweighted]
  var card = Scorecard(category("Course", parts, drop_lowest: 1))
  card.score("Test", 8)
  expect_plan(card.plan(percent(80)), whole(0), percent(80), [
    ("Talk", goal(percent(30), 3, "Talk")),
    ("Poster", goal(whole(0), 0)),
  ])
}
