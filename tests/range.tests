import random
import scorecard { Mark, Range, Scorecard, category, item }
import scorecard/fraction { percent, ratio, whole }
import ./samples { Recipe, Sample }

fn range_of(card: Scorecard) -> Range { card.range() else panic("this card has a range") }

test "the range closes as marks come in" {
  tests = ["A", "B", "C"].map(name => item(name, out_of: 10))
  var card = Scorecard(category("Tests", tests, drop_lowest: 1))
  expect (range_of(card).worst, range_of(card).best) == (percent(0), percent(100))
  card.score("A", 4)
  card.score("B", 8)
  expect (range_of(card).worst, range_of(card).best) == (percent(60), percent(90))
  card.score("C", 6)
  expect (range_of(card).worst, range_of(card).best) == (percent(70), percent(70))
}

test "being excused can be the best outcome, beside a bonus" {
  var card =
    Scorecard(category("All", [item("A", out_of: 10, bonus: whole(2)), item("B", out_of: 10)]))
  card.score("A", 12)
  expect card.results(pending: :maximum).score == percent(110)
  expect range_of(card).best == percent(120)
}

test "being excused can be the best outcome, under a cap" {
  resits = category("Resits", [item("Resit", out_of: 10)], cap: percent(50))
  var card = Scorecard(category("All", [item("Exam", out_of: 10), resits]))
  card.score("Exam", 9)
  expect card.results(pending: :maximum).score == percent(70)
  expect range_of(card).best == percent(90)
}

test "the best outcome can excuse one pending item and score another" {
  var card = Scorecard(category("All", [
    item("A", out_of: 10, weight: ratio(1, 2), bonus: whole(5)),
    item("B", out_of: 10, weight: ratio(1, 3)),
    item("C", out_of: 10, weight: ratio(1, 5), bonus: whole(10)),
  ]))

  card.score("A", 15)
  expect (range_of(card).worst, range_of(card).best) == (ratio(45, 62), ratio(23, 14))
  card.excuse("B")
  card.score("C", 20)
  expect card.results(pending: :left_out).score == ratio(23, 14)
}

test "a minimum is at risk until it's safe or lost" {
  exams = [item("A", out_of: 10), item("B", out_of: 10, weight: ratio(1, 2))]
  var card = Scorecard(category("Exams", exams, minimum: percent(60)))
  card.score("A", 9)
  expect range_of(card).minimums_at_risk == []
  card.score("A", 4)
  expect range_of(card).minimums_at_risk == ["Exams"] and range_of(card).minimums_lost == []
  card.score("A", 3)
  expect range_of(card).minimums_lost == ["Exams"]
}

test "the range names each minimum once, in the order of the outline" {
  exams = ["C", "A", "B"].map(name => item(name, out_of: 10, minimum: percent(50)))
  var card = Scorecard(category("Exams", exams, minimum: percent(90)))
  card.score("C", 4)
  card.score("B", 4)
  expect range_of(card).minimums_at_risk == ["Exams", "C", "A", "B"]
  expect range_of(card).minimums_lost == ["Exams", "C", "B"]
}

test "a card where nothing can count has no range" {
  expect Scorecard(category("Empty", [])).range() is none
}

// The card, with all but four of its pending items given half marks.
fn nearly_finished(sample: Sample) -> Scorecard {
  var card = sample.card()
  pending = sample.leaves().filter(((_, leaf)) => leaf.mark is :pending)
  for index, (name, leaf) in pending {
    if index >= 4 { card.score(name, leaf.out_of.div(whole(2))) }
  }

  card
}

// Every way for the pending items to get nothing, a third or the most, or to be excused.
fn outcomes(sample: Sample, card: Scorecard) -> List<Scorecard> {
  var cards: List<Scorecard> = [card]
  for (name, leaf) in sample.leaves() {
    if card.mark_of(name) != :pending { continue }
    most = leaf.most_points()
    marks: List<Mark> = [:scored(whole(0)), :scored(most.div(whole(3))), :scored(most), :excused]
    cards = cards.flat_map(earlier => marks.map(mark => {
      var later = copy earlier
      later.mark(name, mark)
      later
    }))
  }

  cards
}

test "the range holds every outcome, and is no wider than they are" (recipe: Recipe) {
  card = nearly_finished(recipe.sample())
  finals = outcomes(recipe.sample(), card).map(finished => finished.results(pending: :left_out))
  scores = finals.filter_map(results => results.score)
  expect (card.range() is none) == scores.is_empty()

  range = card.range() else return
  expect scores.all(score => not score.is_below(range.worst) and not range.best.is_below(score))
  expect scores.has(range.worst) and scores.has(range.best)
  for name, _ in finals[0].lines {
    misses = finals.count(results => results.missed_minimums.has(name))
    expect range.minimums_at_risk.has(name) == (misses > 0)
    expect range.minimums_lost.has(name) == (misses == finals.size)
  }
}

// Too many items are pending to try every outcome. But the best one excuses just those that can't
// score above it, and a score that's any higher or lower wouldn't come of doing that.
test "with many items pending, the best score can be had" (seed: u64, count: u8, drops: u8) {
  var rng = random.new(seed)
  drop_lowest = if drops < 128 { 0 } else { Int(drops) % 8 }
  bonus_limit = each(3, 30)
  bonuses = List.filled_by(Int(count) + 10, _ => rng.below(bonus_limit))
  items = List.filled_by(bonuses.size, i => {
    weight = if drop_lowest == 0 { ratio(1, rng.between(1, 50)) } else { whole(1) }
    item("{i}", out_of: 10, weight: weight, bonus: whole(bonuses[i]))
  })

  var card = Scorecard(category("All", items, drop_lowest: drop_lowest))
  scored = rng.between(8, bonuses.size)
  for i in 0..scored { card.score("{i}", rng.between(5, 10 + bonuses[i])) }

  best = range_of(card).best
  for i in scored..bonuses.size {
    most = 10 + bonuses[i]
    if best.is_below(ratio(most, 10)) { card.score("{i}", most) } else { card.excuse("{i}") }
  }

  expect card.results(pending: :left_out).score == best
}

test "a minimum that the best score misses isn't lost, while an excusal could avoid it" {
  resits = category("Resits", [item("Resit", out_of: 10)], cap: percent(50))
  block = category("Block", [resits], minimum: percent(60))
  var card = Scorecard(category("Course", [item("Test", out_of: 10), block]))
  card.score("Test", 2)
  expect range_of(card) == Range {
    worst: percent(10),
    best: percent(35),
    minimums_at_risk: ["Block"],
    minimums_lost: [],
  }

  at_most = card.results(pending: :maximum)
  expect at_most.score == percent(35) and at_most.missed_minimums == ["Block"]
  expect card.plan(whole(0)) is none
}
