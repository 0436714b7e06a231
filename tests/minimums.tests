import scorecard { Scorecard, category, item }
import scorecard/fraction { percent, ratio, whole }

fn inspection() -> Scorecard {
  rooms = [item("Kitchen", out_of: 10, minimum: percent(50)), item("Hall", out_of: 10)]
  Scorecard(category("Inspection", [
    category(
      "Safety",
      [item("Exits", out_of: 10), item("Alarms", out_of: 10)],
      minimum: percent(80),
    ),
    category("Rooms", rooms, drop_lowest: 1),
    item("License", out_of: 1, weight: whole(0), minimum: percent(100)),
  ]))
}

test "a minimum can be met exactly" {
  var card = inspection()
  card.score("Exits", 6)
  results = card.results(pending: :maximum)
  expect results.reaches(percent(90)) and not results.reaches(ratio(90_001, 100_000))
}

test "a missed minimum leaves the score alone, but no target is reached" {
  var card = inspection()
  card.score("Exits", 5)
  results = card.results(pending: :maximum)
  expect results.missed_minimums == ["Safety"]
  expect results.score == ratio(7, 8) and not results.reaches(percent(0))
}

test "a dropped or weightless item still has to meet its minimum" {
  var card = inspection()
  card.score("Kitchen", 4)
  card.score("License", 0)
  results = card.results(pending: :maximum)
  expect results.score == percent(100)
  expect results.missed_minimums == ["Kitchen", "License"]
}

test "what's excused has no minimum to meet" {
  var card = inspection()
  for name in ["Exits", "Alarms", "Kitchen", "License"] { card.excuse(name) }
  expect card.results(pending: :zero).reaches(percent(0))
}

test "no target is reached without a score" {
  expect not inspection().results(pending: :left_out).reaches(percent(0))
}

test "a pass mark of 40 out of 80 is a minimum of 50%" {
  var card = Scorecard(item("Exam", out_of: 80, minimum: percent(50)))
  card.score("Exam", 40)
  expect card.results(pending: :zero).missed_minimums == []
  card.score("Exam", ratio(79, 2))
  expect card.results(pending: :zero).missed_minimums == ["Exam"]
}

test "caps, scores and targets can be above 100%, beside a minimum of 100%" {
  essay = item("Essay", out_of: 10, bonus: whole(2))
  card = Scorecard(category("Course", [essay], cap: percent(115), minimum: percent(100)))
  expect card.range()?.worst == percent(0) and card.range()?.best == percent(115)
  expect card.points_needed("Essay", percent(110)) == whole(11)
  expect card.points_needed("Essay", percent(50)) == whole(10)
}

test "a minimum that equals the cap can be met" {
  audit = item("Audit", out_of: 10)
  var card = Scorecard(category("Safety", [audit], cap: percent(80), minimum: percent(80)))
  card.score("Audit", 10)
  results = card.results(pending: :zero)
  expect results.score == percent(80) and results.reaches(percent(80))
}

test "a minimum that a cap further down puts out of reach is accepted, and missed" {
  resits = category("Resits", [item("Resit", out_of: 10)], cap: percent(50))
  var card = Scorecard(category("Course", [resits], minimum: percent(60)))

  // It isn't lost yet, since excusing the resit would leave no minimum to meet.
  range = card.range() else panic("this card has a range")
  expect range.minimums_at_risk == ["Course"] and range.minimums_lost == []

  card.score("Resit", 10)
  results = card.results(pending: :zero)
  expect results.score == percent(50) and results.missed_minimums == ["Course"]
}
