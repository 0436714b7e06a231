import scorecard { Assumption, Scorecard, category, item }
import scorecard/fraction { percent, ratio, whole }

fn supplier() -> Scorecard {
  sites = ["North", "South"].map(site => category(site, [
    item("{site} delivery", out_of: 5, weight: whole(2)),
    item("{site} quality", out_of: 5),
  ]))

  Scorecard(category("Supplier", [
    category("Sites", sites, weight: whole(3), drop_lowest: 1, cap: percent(90)),
    item("Price", out_of: 5),
    item("Survey", out_of: 5, weight: whole(0)),
  ]))
}

fn item_weights(card: Scorecard, pending: Assumption) -> Text {
  items = card.results(pending).lines.values().filter(line => line.is_item)
  items.map(line => "{line.effective_weight}").join(" ")
}

test "everything in a dropped category loses its weight, and a cap changes none" {
  var card = supplier()
  card.score("North quality", 1)
  expect item_weights(card, :maximum) == "0 0 1/2 1/4 1/4 0"
  expect item_weights(card, :zero) == "1/2 1/4 0 0 1/4 0"
  expect item_weights(card, :left_out) == "0 1 0 0 0 0"
}

test "an excused item's weight goes to its siblings" {
  var card = supplier()
  card.excuse("North delivery")
  expect item_weights(card, :maximum) == "0 3/4 0 0 1/4 0"
}

test "nothing has weight while nothing counts" {
  lines = supplier().results(pending: :left_out).lines
  expect lines.all((_, line) => line.effective_weight.sign() == 0 and not line.is_dropped)
}

test "a category's weight is its share of its parent's" {
  lines = supplier().results(pending: :zero).lines
  expect lines["Supplier"].effective_weight == whole(1)
  expect lines["Sites"].effective_weight == ratio(3, 4)
  expect lines["North"].effective_weight == ratio(3, 4)
  expect lines["South"].effective_weight == whole(0)
}

test "a dropped category is flagged, but not its items or a weightless one" {
  var card = supplier()
  card.score("North quality", 1)
  card.score("Survey", 0)
  lines = card.results(pending: :maximum).lines
  expect lines.filter((_, line) => line.is_dropped).keys() == ["North"]
}

test "a score that only meets its cap isn't flagged as capped" {
  var card = supplier()
  card.score("North quality", ratio(9, 2))
  expect not card.results(pending: :left_out).lines["Sites"].is_capped
  card.score("North quality", ratio(451, 100))
  expect card.results(pending: :left_out).lines["Sites"].is_capped
}

test "a category that's capped at 0% scores nothing, but keeps its weight" {
  late = category("Late", [item("Essay", out_of: 10)], cap: percent(0))
  var card = Scorecard(category("Course", [late, item("Exam", out_of: 10)]))
  card.score("Essay", 7)
  line = card.results(pending: :zero).lines["Late"]
  expect line.score == whole(0) and line.is_capped and line.effective_weight == ratio(1, 2)
  expect card.range()?.worst == percent(0) and card.range()?.best == percent(50)
  expect card.plan(percent(40))?.items["Exam"].points == whole(8)
  expect card.plan(percent(51)) is none
}
