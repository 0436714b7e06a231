// What the package promises about missing a minimum.

part of scorecard

// Nobody misses a minimum with a score of 100% or more, or because its own cap lowered their score.
pub proof fn top_scores_meet_minimums(card: Scorecard, pending: Assumption) {
  spec results = card.results(pending)

  require card.results(pending) returns _

  claim every name in results.missed_minimums { falls_short(results.lines.get(name)) } by {
    run = Run { entries: card.entries, outlook: Outlook { pending } }
    rollup = roll_up(card.root, card.entries, run.outlook)
    missed_line_falls_short(card.root, run, rollup, results.lines, name)
  }
}

spec fn falls_short(line: Line?) -> Bool {
  line is some(shown)
    and not shown.is_capped
    and shown.score is some(score)
    and not integer(1).at_most(score.value())
}
