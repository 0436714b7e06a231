// Categories that count by points.

import scorecard { Node, Problem, Results, Scorecard, category, item }
import scorecard/fraction { Fraction, percent, ratio, whole }
import ./helpers { goal }

fn item_weights(results: Results) -> List<Fraction> {
  results.lines.values().filter(line => line.is_item).map(line => line.effective_weight)
}

fn homework(by_points: Bool) -> Results {
  items = [item("Sheet", out_of: 10), item("Report", out_of: 90)]
  var card = Scorecard(category("Homework", items, by_points: by_points))
  card.score("Sheet", 2)
  card.score("Report", 81)
  card.results(pending: :left_out)
}

test "by points, the score is the points earned over the points possible" {
  results = homework(by_points: true)
  expect results.score == percent(83)
  expect results.lines["Sheet"].score == percent(20)
  expect results.lines["Report"].score == percent(90)
  expect item_weights(results) == [percent(10), percent(90)]
  expect homework(by_points: false).score == percent(55)
}

// Only A is marked.
fn course(minimum: Fraction? = none) -> Scorecard {
  items = [item("A", out_of: 10), item("B", out_of: 40), item("C", out_of: 50)]
  var card = Scorecard(category("Course", [
    category("Homework", items, weight: whole(40), minimum: minimum, by_points: true),
    item("Exam", out_of: 80, weight: whole(60)),
  ]))

  card.score("A", 5)
  card
}

fn course_without_c() -> Scorecard {
  var card = course()
  card.score("B", 30)
  card.score("Exam", 60)
  card
}

test "the category keeps its own weight, and an excused item is in neither total" {
  var card = course_without_c()
  card.score("C", 45)
  all = card.results(pending: :zero)
  expect all.lines["Homework"].score == percent(80) and all.score == percent(77)
  expect item_weights(all) == [4, 16, 20, 60].map(n => percent(n))

  card.excuse("C")
  fewer = card.results(pending: :zero)
  expect fewer.lines["Homework"].score == percent(70) and fewer.score == percent(73)
  expect item_weights(fewer) == [8, 32, 0, 60].map(n => percent(n))

  card.excuse("A")
  card.excuse("B")
  exam_only = card.results(pending: :zero)
  expect exam_only.lines["Homework"].score is none and exam_only.score == percent(75)
}

test "the range and the points needed follow the points" {
  card = course_without_c()
  expect card.results(pending: :left_out).score == percent(73)
  expect card.results(pending: :zero).score == percent(59)
  expect card.results(pending: :maximum).score == percent(79)
  expect card.range()?.worst == percent(59) and card.range()?.best == percent(79)
  expect card.points_needed("C", percent(76)) == whole(43)
  expect card.points_needed("C", percent(80)) is none
}

test "a plan follows the points" {
  card = course(minimum: percent(70))
  high = card.plan(percent(80)) else panic("80% is in reach")
  expect high.level == ratio(13, 16) and high.score == ratio(8035, 10_000)
  expect high.items.values() == [33, 41, 65].map(points => goal(ratio(13, 16), points))

  low = card.plan(percent(58)) else panic("58% is in reach")
  expect low.level == percent(50) and low.score == ratio(584, 1000)
  expect low.items.values() == [
    goal(ratio(13, 18), 29, "Homework"),
    goal(ratio(13, 18), 37, "Homework"),
    goal(percent(50), 40),
  ]
}

test "an item's weight multiplies both its points and what it's out of" {
  labs = [
    item("Lab 1", out_of: 20, weight: whole(2)),
    item("Lab 2", out_of: ratio(15, 2)),
    item("Practice", out_of: 100, weight: whole(0)),
  ]

  var card = Scorecard(category("Labs", labs, by_points: true))
  card.score("Lab 1", 16)
  card.score("Lab 2", 3)
  card.score("Practice", 0)
  results = card.results(pending: :left_out)
  expect results.score == ratio(14, 19)
  expect item_weights(results) == [ratio(16, 19), ratio(3, 19), whole(0)]
}

fn labs(warm_up: Int, main: Int, cap: Fraction? = none) -> Results {
  items = [item("Warm-up", 10, bonus: whole(5), minimum: percent(50)), item("Main", 40)]
  var card = Scorecard(category("Labs", items, cap: cap, by_points: true))
  card.score("Warm-up", warm_up)
  card.score("Main", main)
  card.results(pending: :left_out)
}

test "bonus points add only to what's earned, and caps and minimums apply as ever" {
  expect labs(15, 38).score == percent(106) and not labs(15, 38).lines["Labs"].is_capped
  capped = labs(15, 38, cap: percent(100))
  expect capped.score == percent(100) and capped.lines["Labs"].is_capped
  expect labs(4, 36).score == percent(80) and labs(4, 36).missed_minimums == ["Warm-up"]
}

test "what's dropped leaves both totals" {
  quizzes = ["Quiz 1", "Quiz 2", "Quiz 3"].map(name => item(name, out_of: 20))
  var card = Scorecard(category("Quizzes", quizzes, drop_lowest: 1, by_points: true))
  card.score("Quiz 1", 8)
  card.score("Quiz 2", 15)
  card.score("Quiz 3", 18)
  results = card.results(pending: :left_out)
  expect results.score == ratio(33, 40)
  expect results.lines.filter((_, line) => line.is_dropped).keys() == ["Quiz 1"]
}

fn mixed_sizes(weight: Int = 1) -> List<Node> {
  [("Report", 90), ("Sheet", 10), ("Quiz", 10)].map(
    ((name, size)) => item(name, size, whole(weight))
  )
}

// With 5 on the sheet and 10 on the quiz, raising the report from 36 to 54 would turn 75% into 64%.
test "items of different sizes can't be dropped, since a better score could lower the total" {
  expect category("Work", mixed_sizes(), drop_lowest: 1, by_points: true) fails Problem {
    name: "Work",
    reason: :unequal_out_of,
  }

  expect category("Work", mixed_sizes(), drop_lowest: 1) succeeds
  expect category("Work", mixed_sizes(weight: 0), drop_lowest: 1, by_points: true) succeeds
}

test "the best of any items can be kept, by its score and not its points" {
  drops = each(2, 3, Int.max_value())
  var card = Scorecard(category("Work", mixed_sizes(), drop_lowest: drops, by_points: true))
  card.score("Report", 54)
  card.score("Sheet", 7)
  results = card.results(pending: :zero)
  expect results.score == percent(70)
  expect item_weights(results) == [whole(0), whole(1), whole(0)]
  expect card.range()?.best == percent(100) and card.plan(percent(80))?.level == percent(80)
}

test "dropping by points needs equal weights too" {
  uneven = [item("Short", out_of: 10, weight: whole(2)), item("Long", out_of: each(10, 20))]
  expect category("Work", uneven, drop_lowest: 1, by_points: true) fails Problem {
    name: "Work",
    reason: :unequal_weights,
  }
}

test "by points, a category holds only items, or nothing" {
  labs = category("Labs", each([], [item("Lab", out_of: 10)]), weight: whole(each(0, 1)))
  expect category("Term", [item("Exam", out_of: 80), labs], by_points: true) fails Problem {
    name: "Term",
    reason: :category_among_points,
  }

  expect Scorecard(category("Term", [], by_points: true)).results(pending: :zero).score is none
}

fn refusal(
  children: [Node],
  weight: Int = 1,
  drops: Int = 0,
  cap: Int = 100,
  minimum: Int = 0,
) -> Text {
  _ = category(
    "Term",
    children,
    whole(weight),
    drops,
    percent(cap),
    percent(minimum),
    true,
  ) catch e {
    return e.reason.name
  }

  "accepted"
}

test "any other reason to refuse comes before a category among the items" {
  labs = category("Labs", [])
  children = [labs, item("Exam", out_of: 80), item("Resit", out_of: 80)]
  expect refusal(children, drops: each(0, 1, 2)) == "category_among_points"
  expect refusal(children, cap: -1) == "negative_cap"
  expect refusal(children, weight: -1) == "negative_weight"
  expect refusal(children, drops: -1) == "negative_drop_count"
  expect refusal(children, minimum: -1) == "negative_minimum"
  expect refusal(children, minimum: 101) == "minimum_above_full_marks"
  expect refusal(children, cap: 80, minimum: 90) == "minimum_above_cap"
  expect refusal([labs] + mixed_sizes(weight: 2), drops: 1) == "unequal_weights"
  expect refusal([labs] + mixed_sizes(), drops: 1, minimum: each(0, 101)) == "unequal_out_of"
}

test "of several reasons to refuse a category, the first in NOTES.md's order is given" {
  // Each line mends the fault that the one before it was refused for.
  uneven = [category("Labs", [])] + mixed_sizes(weight: 2)
  even = [category("Labs", [])] + mixed_sizes()
  expect refusal(uneven, weight: -1, drops: -1, cap: -1, minimum: -1) == "negative_drop_count"
  expect refusal(uneven, weight: -1, drops: 1, cap: -1, minimum: -1) == "negative_cap"
  expect refusal(uneven, weight: -1, drops: 1, cap: 80, minimum: -1) == "unequal_weights"
  expect refusal(even, weight: -1, drops: 1, cap: 80, minimum: -1) == "unequal_out_of"
  expect refusal(even, weight: -1, cap: 80, minimum: -1) == "negative_weight"
  expect refusal(even, cap: 80, minimum: -1) == "negative_minimum"
  expect refusal(even, cap: 80, minimum: 101) == "minimum_above_full_marks"
  expect refusal(even, cap: 80, minimum: 90) == "minimum_above_cap"
  expect refusal(even, cap: 80) == "category_among_points"
  expect refusal(mixed_sizes(), cap: 80) == "accepted"
}

test "a refusal by points says why" {
  nested = Problem { name: "Term", reason: :category_among_points }
  expect "{nested}" == `"Term" counts by points, so it can't hold a category`
  uneven = Problem { name: "Work", reason: :unequal_out_of }
  expect "{uneven}"
    == `"Work" counts by points and drops its lowest items, so they need equal sizes`
}

test "with bonus points, the best score can need an excusal that no plan counts on" {
  items = [
    item("Warm-up", out_of: 10, bonus: whole(5)),
    item("Main", out_of: 40),
    item("Extra", out_of: 10, bonus: whole(10)),
  ]

  var card = Scorecard(category("Labs", items, by_points: true))
  card.score("Warm-up", 15)
  expect card.results(pending: :maximum).score == percent(125)
  expect card.range()?.worst == percent(25) and card.range()?.best == percent(175)

  plan = card.plan(percent(120)) else panic("120% is in reach")
  expect plan.level == percent(170)
  expect plan.items["Main"].points == whole(40) and plan.items["Extra"].points == whole(17)
  expect card.plan(percent(130)) is none

  card.excuse("Main")
  expect card.results(pending: :maximum).score == percent(175)
}

test "counting by points leaves the caller's list as it was" {
  items: List<Node> = [item("Sheet", out_of: 10), item("Report", out_of: 90)]
  for (by_points, expected) in [(true, 83), (true, 83), (false, 55)] {
    var card = Scorecard(category("Homework", items, by_points: by_points))
    card.score("Sheet", 2)
    card.score("Report", 81)
    expect card.results(pending: :left_out).score == percent(expected)
  }
}
