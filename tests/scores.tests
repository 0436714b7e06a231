import scorecard { Problem, Scorecard, category, item }
import scorecard/fraction { percent, ratio, whole }

fn course() -> Scorecard {
  quizzes = List.filled_by(3, i => item("Quiz {i + 1}", out_of: 10))
  Scorecard(category("Course", [
    category("Quizzes", quizzes, weight: percent(30), drop_lowest: 1),
    category(
      "Projects",
      [item("Essay", out_of: 20, bonus: whole(5))],
      weight: percent(20),
      cap: percent(110),
    ),
    item("Exam", out_of: 100, weight: percent(50)),
  ]))
}

test "scores roll up through weights, drops and caps" {
  var card = course()
  card.score("Quiz 1", 4)
  card.score("Quiz 2", ratio(15, 2))
  card.score("Quiz 3", 9)
  card.score("Essay", 25)
  card.score("Exam", 60)

  results = card.results(pending: :left_out)
  expect results.lines["Quizzes"].score == ratio(33, 40)
  expect results.lines["Essay"].score == percent(125)
  expect results.lines["Projects"].score == percent(110)
  expect results.score == ratio(7675, 10_000)
  expect results.lines.filter((_, line) => line.is_dropped).keys() == ["Quiz 1"]
  expect results.lines.filter((_, line) => line.is_capped).keys() == ["Projects"]
}

test "lines come in the order of the outline" {
  lines = course().results(pending: :zero).lines
  expect lines.map((name, line) => "{line.depth} {name}").join(", ")
    == "0 Course, 1 Quizzes, 2 Quiz 1, 2 Quiz 2, 2 Quiz 3, 1 Projects, 2 Essay, 1 Exam"
}

test "pending items are treated as the caller says" {
  var card = course()
  expect card.results(pending: :left_out).score is none
  card.score("Exam", 60)
  expect card.results(pending: :left_out).score == percent(60)
  expect card.results(pending: :zero).score == percent(30)
  expect card.results(pending: :maximum).score == percent(82)
}

test "a category whose items are all excused gives its weight to the others" {
  var card = course()
  card.excuse("Essay")
  card.score("Exam", 60)
  results = card.results(pending: :maximum)
  expect results.lines["Projects"].score is none
  expect results.score == percent(75)
}

test "a mark can be replaced or taken back" {
  var card = course()
  card.score("Exam", 60)
  card.score("Exam", 0)
  expect card.mark_of("Exam") == :scored(whole(0))
  card.mark("Exam", :pending)
  expect card.results(pending: :maximum) == course().results(pending: :maximum)
}

test "a refused mark changes nothing" {
  var card = course()
  card.score("Essay", 12)
  points = each(ratio(-1, 100), ratio(2501, 100))
  expect card.score("Essay", points) fails Problem { name: "Essay", reason: :points_out_of_range }
  unknown = each("Projects", "essay", "")
  expect card.excuse(unknown) fails Problem { name, reason: :unknown_item } and name == unknown
  expect card.mark_of("Essay") == :scored(whole(12))
  expect card.mark_of("Projects") is none
}

test "an item out of 7.5 takes full marks, and nothing beyond its bonus" {
  (bonus, most, score) =
    each((whole(0), ratio(15, 2), whole(1)), (ratio(1, 4), ratio(31, 4), ratio(31, 30)))
  var card = Scorecard(item("Quiz", out_of: ratio(15, 2), bonus: bonus))
  expect card.range()?.best == score
  card.score("Quiz", most)
  expect card.results(pending: :left_out).score == score
  expect card.score("Quiz", most.add(ratio(1, 1000))) fails Problem {
    reason: :points_out_of_range,
    ..,
  }
}

test "a name can't be used twice, at any depth" {
  name = each("All", "Inner", "First")
  root = category("All", [item("First", out_of: 1), category("Inner", [item(name, out_of: 1)])])
  expect Scorecard(root) fails Problem { name: blamed, reason: :duplicate_name } and blamed == name
}

test "thousands of different denominators add up exactly" {
  // 1/(1 * 2) + 1/(2 * 3) + ... + 1/(n * (n + 1)) is n/(n + 1).
  count = 2000
  items = List.filled_by(count, i => item("{i}", out_of: (i + 1) * (i + 2)))
  var card = Scorecard(category("All", items))
  for i in 0..count { card.score("{i}", 1) }
  expect card.results(pending: :zero).score == ratio(1, count + 1)
}

test "an item that's nested 200 levels deep still counts" {
  var node = item("Deep", out_of: 1), share = whole(1)
  for level in 0..200 {
    node = category("Level {level}", [node, item("Item {level}", out_of: 1, weight: whole(2))])
    share = share.div(whole(3))
  }

  card = Scorecard(node)
  expect card.results(pending: :zero).lines["Deep"].effective_weight == share
  expect card.points_needed("Deep", percent(100), others: :maximum) == whole(1)
}

test "names that differ in case or spaces are different items" {
  var card = Scorecard(category("All", ["Quiz", "quiz", "Quiz "].map(name => item(name, 10))))
  card.score("Quiz", 3)
  card.score("quiz", 6)
  card.score("Quiz ", 9)
  expect card.results(pending: :left_out).score == percent(60)
  expect card.score("QUIZ", 5) fails Problem { name, reason }
    and "{Problem { name, reason }}" == `"QUIZ" isn't an item of this scorecard`
  expect card.points_needed("Quiz", percent(50)) fails Problem { name, reason }
    and "{Problem { name, reason }}" == `"Quiz" isn't pending`
}
