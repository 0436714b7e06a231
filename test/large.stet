// Scores the widest and the deepest cards that README.md says will work.

import scorecard { Scorecard, category, item }
import tasks
import scorecard/fraction { percent, ratio, whole }
import ./cards { inverse_card }

fn check_wide_card() {
  count = 100_000
  items = List.filled_by(count, i => item("{i}", out_of: 10))
  var card = Scorecard(category("All", items, drop_lowest: count / 2))
  for i in 0..count { card.score("{i}", i % 10) }

  // The scores from 5 to 9 are kept.
  if card.results(pending: :zero).score != percent(70) { panic("the wide card's score is wrong") }
}

// Each item is out of a different number, so the exact score has tens of thousands of digits.
fn check_card_of_mixed_scales() {
  count = 100_000
  items = List.filled_by(count, i => item("{i}", out_of: 1000 + i))
  var card = Scorecard(category("All", items))
  for i in 0..count { card.score("{i}", i % 1000) }

  limits = tasks.Limits { cpu: :total(30s) }
  score = tasks.isolated(limits, f: () => card.results(pending: :zero).score)
  if score?.to_fixed(20) != "0.02225225096751939786" {
    panic("the score of the card with mixed scales is wrong")
  }
}

// Each weight has a different denominator, and half the items are pending.
fn check_range_of_mixed_weights() {
  card = inverse_card(20_000, by_points: false)
  range = tasks.isolated(tasks.Limits { cpu: :total(30s) }, f: () => card.range())
  if range?.worst.to_percent(9) != "34.996779477%" or range?.best.to_percent(9) != "84.996754723%" {
    panic("the range of the card with mixed weights is wrong")
  }
}

fn check_deep_card() {
  var node = item("Deep", out_of: 10)
  for level in 0..10_000 { node = category("{level}", [node]) }
  card = Scorecard(node)

  if card.range()?.best != percent(100) { panic("the deep card's range is wrong") }
  if card.points_needed("Deep", percent(65)) != whole(7) {
    panic("the deep card's points needed are wrong")
  }

  if card.plan(percent(65))?.items["Deep"].points != whole(7) {
    panic("the deep card's plan is wrong")
  }
}

// Each minimum is higher than those inside it, so the outermost one lifts the item.
fn check_deep_minimums() {
  var node = item("Deep", out_of: 10_000)
  for level in 1..10_000 {
    node = category("{level}", [node], minimum: ratio(level, 10_000))
  }

  plan = Scorecard(category("All", [node])).plan(whole(0))
  if plan?.items["Deep"].lifted_by != "9999" { panic("the deep minimums' plan is wrong") }
}

fn main() {
  check_wide_card()
  check_card_of_mixed_scales()
  check_range_of_mixed_weights()
  check_deep_card()
  check_deep_minimums()
}
