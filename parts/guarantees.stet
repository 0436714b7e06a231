// What the package promises about several calls taken together.

part of scorecard

// Raising the points of any items lowers no score, and misses no minimum that was met.
pub proof fn raising_never_lowers(before: Scorecard, after: Scorecard, pending: Assumption) {
  spec low = before.results(pending)
  spec high = after.results(pending)

  require before.results(pending) returns _, after.results(pending) returns _
  require has_same_outline(before, after)
  require every name, entry in before.entries {
    is_same_or_raised(entry.mark, after.entries[name].mark)
  }

  claim is_not_lowered(low.score, high.score)
  claim every name, line in low.lines { is_not_lowered(line.score, high.lines.get(name)?.score) }
  claim every name in high.missed_minimums { low.missed_minimums.has(name) }

  outlook = Outlook { pending }
  prove every name, entry in before.entries {
    entry_is_at_most(entry, outlook, after.entries[name], outlook)
  }

  lower = Run { entries: before.entries, outlook }
  higher = Run { entries: after.entries, outlook }
  runs_compare(
    before.root,
    lower,
    roll_up(before.root, before.entries, outlook),
    higher,
    roll_up(after.root, after.entries, outlook),
  )
}

// However the pending items are scored or excused, the final results lie within the range.
pub proof fn outcome_is_in_range(now: Scorecard, later: Scorecard) {
  spec outcome = later.results(:left_out)

  require now.range() returns _, later.results(:left_out) returns _
  require has_same_outline(now, later)
  require every name, entry in now.entries {
    entry.mark is :pending or later.entries[name].mark == entry.mark
  }

  claim if outcome.score is some(score) {
    now.range() is some(range)
      and range.worst.value().at_most(score.value())
      and score.value().at_most(range.best.value())
      and (every name in outcome.missed_minimums { range.minimums_at_risk.has(name) })
      and every name in range.minimums_lost { outcome.missed_minimums.has(name) }
  }

  actual = Run { entries: later.entries, outlook: Outlook { pending: :left_out } }
  rollup = roll_up(later.root, later.entries, actual.outlook)
  worst = Run { entries: now.entries, outlook: at_worst }
  best = Run { entries: now.entries, outlook: at_best }
  runs_compare(now.root, worst, roll_up(now.root, now.entries, at_worst), actual, rollup)
  runs_compare(now.root, actual, rollup, best, roll_up(now.root, now.entries, at_best))
}

// An excused item gives the same final score as one that was never listed.
pub proof fn excused_is_as_if_unlisted(
  full: Scorecard,
  short: Scorecard,
  name: Text,
  pending: Assumption,
) {
  require full.results(pending) returns _, short.results(pending) returns _
  require full.entries.get(name)?.mark == :excused, omits(full.root, short.root, name)
  require every other, entry in short.entries { full.entries.get(other) == entry }

  claim full.results(pending).score?.value() == short.results(pending).score?.value()

  outlook = Outlook { pending }
  excused_item_is_ignored(
    name,
    full.root,
    Run { entries: full.entries, outlook },
    roll_up(full.root, full.entries, outlook),
    short.root,
    Run { entries: short.entries, outlook },
    roll_up(short.root, short.entries, outlook),
  )
}

// The items' effective weights add up to the whole, and none of it goes to what doesn't count.
pub proof fn weights_add_up(card: Scorecard, pending: Assumption) {
  spec results = card.results(pending)

  require card.results(pending) returns _

  claim weight_of_items(results.lines, results.lines.keys())
    == integer(if results.score is none { 0 } else { 1 })
  claim every _, line in results.lines { has_fair_weight(line) }

  run = Run { entries: card.entries, outlook: Outlook { pending } }
  weight_is_handed_down(
    card.root,
    run,
    roll_up(card.root, card.entries, run.outlook),
    results.lines,
  )
}

// The total effective weight of the items among `names`.
spec fn weight_of_items(lines: Map<Text, Line>, names: [Text]) -> Rational {
  last = names.last() else return integer(0)
  earlier = weight_of_items(lines, names[..names.size - 1])
  if lines.get(last) is some(line) and line.is_item {
    earlier.plus(line.effective_weight.value())
  } else {
    earlier
  }
}

spec fn has_fair_weight(line: Line) -> Bool {
  weight = line.effective_weight.value()
  if line.score is none or line.is_dropped {
    weight == integer(0)
  } else {
    integer(0).at_most(weight)
  }
}

// `short` is `full` without the item that has this name, at any depth.
spec fn omits(full: Node, short: Node, name: Text) -> Bool {
  :category(a) = full.kind else return false
  :category(b) = short.kind else return false
  full.weight == short.weight
    and a.drop_lowest == b.drop_lowest
    and a.cap == b.cap
    and any index in 0..a.children.size { omits_at(a.children, b.children, name, index) }
}

// The item that's left out is `full[index]`, or is somewhere below it.
spec fn omits_at(full: [Node], short: [Node], name: Text, index: Int) -> Bool {
  if not (0 <= index < full.size) { return false }
  if full[index].kind is :item(_) {
    return full[index].name == name and short == full.without(index)
  }

  short.size == full.size
    and omits(full[index], short[index], name)
    and every i in 0..full.size { i == index or short[i] == full[i] }
}

// The two cards differ at most in their marks.
spec fn has_same_outline(a: Scorecard, b: Scorecard) -> Bool {
  a.root == b.root and every name: Text { a.entries.get(name)?.scale == b.entries.get(name)?.scale }
}

spec fn is_same_or_raised(before: Mark, after: Mark) -> Bool {
  before == after
    or (before is :scored(low) and after is :scored(high) and low.value().at_most(high.value()))
}

spec fn is_not_lowered(before: Fraction?, after: Fraction?) -> Bool {
  low = before else return true
  after is some(high) and low.value().at_most(high.value())
}
