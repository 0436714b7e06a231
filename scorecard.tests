import ./fraction { percent, ratio }

fn Scorecard.level_for(self, target: Fraction) -> Fraction {
  var forecast = forecast_of(@root, @entries)
  lowest_level(@root, @entries, edit forecast, target)
}

test "the lowest level is found before, at and after a bend" {
  quizzes = ["Quiz 1", "Quiz 2", "Quiz 3"].map(name => item(name, out_of: 10, bonus: whole(5)))
  var card = Scorecard(category("Quizzes", quizzes, drop_lowest: 1, cap: percent(110)))
  card.score("Quiz 1", 6)
  card.score("Quiz 2", 9)
  expect card.level_for(percent(75)) == whole(0)
  expect card.level_for(percent(76)) == percent(62)
  expect card.level_for(percent(90)) == percent(90)
  expect card.level_for(percent(110)) == percent(130)
}

test "a minimum's level has those of the minimums inside it in place" {
  parts = [item("Drill", out_of: 10, minimum: percent(90)), item("Records", out_of: 20)]
  card = Scorecard(category("Supplier", [category("Safety", parts, minimum: ratio(2, 3))]))
  safety = forecast_of(card.root, card.entries).children[0]
  expect safety.own_level == ratio(13, 30)
  expect safety.children.map(child => child.own_level) == [percent(90), whole(0)]
  expect card.level_for(ratio(2, 3)) == whole(0) and card.level_for(percent(70)) == percent(50)
}
