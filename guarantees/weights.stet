// What the package promises about effective weights.

part of scorecard

// The items' effective weights add up to the whole, and none of it goes to what doesn't count.
pub proof fn weights_add_up(card: Scorecard, pending: Assumption) {
  spec results = card.results(pending)

  require card.results(pending) returns _

  claim weight_of_items(results.lines, results.lines.keys())
    == integer(if results.score is none { 0 } else { 1 })
  claim every _, line in results.lines { has_fair_weight(line) }

  run = Run { entries: card.entries, outlook: Outlook { pending } }
  weight_is_handed_down(
    card.root,
    run,
    roll_up(card.root, card.entries, run.outlook),
    results.lines,
  )
}

// The total effective weight of the items among `names`.
spec fn weight_of_items(lines: Map<Text, Line>, names: [Text]) -> Rational {
  last = names.last() else return integer(0)
  earlier = weight_of_items(lines, names[..names.size - 1])
  if lines.get(last) is some(line) and line.is_item {
    earlier.plus(line.effective_weight.value())
  } else {
    earlier
  }
}

spec fn has_fair_weight(line: Line) -> Bool {
  weight = line.effective_weight.value()
  if line.score is none or line.is_dropped {
    weight == integer(0)
  } else {
    integer(0).at_most(weight)
  }
}
