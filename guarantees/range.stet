// What the package promises about the range.

part of scorecard

// However the pending items are scored or excused, the final results lie within the range.
pub proof fn outcome_is_in_range(now: Scorecard, later: Scorecard) {
  spec outcome = later.results(:left_out)

  require now.range() returns _, later.results(:left_out) returns _
  require can_become(now, later)

  claim if outcome.score is some(score) {
    now.range() is some(range)
      and range.worst.value().at_most(score.value())
      and score.value().at_most(range.best.value())
      and (every name in outcome.missed_minimums { range.minimums_at_risk.has(name) })
      and every name in range.minimums_lost { outcome.missed_minimums.has(name) }
  }

  worst = roll_up(now.root, now.entries, at_worst)
  best = roll_up(now.root, now.entries, at_best)
  cards_compare(now, at_worst, later, Outlook { pending: :left_out })
  cards_compare(later, Outlook { pending: :left_out }, now, at_best)

  // The prover can find these three steps, but by so long a search that a caller's release could
  // give up. They show that there's a range, and then tie each list of minimums to the outcome's.
  prove if outcome.score is not none {
    worst.part.score is not none and best.part.score is not none
  }

  prove every name in outcome.missed_minimums { is_missed(now.root, worst, name) }
  prove every name: Text {
    if is_missed(now.root, best, name) { outcome.missed_minimums.has(name) }
  }
}

// The worst result is a real one, which comes of scoring 0 on every pending item.
pub proof fn worst_can_happen(now: Scorecard, later: Scorecard) {
  spec outcome = later.results(:left_out)

  require now.range() returns _, later.results(:left_out) returns _
  require can_become(now, later)
  require every name, entry in now.entries {
    if entry.mark is :pending {
      later.entries[name].mark is :scored(points) and points.value() == integer(0)
    }
  }

  claim if now.range() is some(range) {
    outcome.score?.value() == range.worst.value()
      and has_same_names(outcome.missed_minimums, range.minimums_at_risk)
  }

  cards_compare(now, at_worst, later, Outlook { pending: :left_out })
  cards_compare(later, Outlook { pending: :left_out }, now, at_worst)
}

// Once nothing is pending, the range is a single result.
pub proof fn finished_range_is_closed(card: Scorecard) {
  require card.range() returns _
  require every _, entry in card.entries { entry.mark is not :pending }

  claim if card.range() is some(range) {
    range.best.value() == range.worst.value()
      and has_same_names(range.minimums_lost, range.minimums_at_risk)
  }

  cards_compare(card, at_worst, card, at_best)
  cards_compare(card, at_best, card, at_worst)
}
