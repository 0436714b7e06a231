// What the package promises about several calls taken together.

part of scorecard

// Raising the points of any items lowers no score, and misses no minimum that was met.
pub proof fn raising_never_lowers(before: Scorecard, after: Scorecard, pending: Assumption) {
  spec low = before.results(pending)
  spec high = after.results(pending)

  require before.results(pending) returns _, after.results(pending) returns _
  require has_same_outline(before, after)
  require every name, entry in before.entries {
    is_same_or_raised(entry.mark, after.entries[name].mark)
  }

  claim is_not_lowered(low.score, high.score)
  claim every name, line in low.lines { is_not_lowered(line.score, high.lines.get(name)?.score) }
  claim every name in high.missed_minimums { low.missed_minimums.has(name) }

  outlook = Outlook { pending }
  lower = Run { entries: before.entries, outlook }
  higher = Run { entries: after.entries, outlook }
  a = roll_up(before.root, before.entries, outlook)
  b = roll_up(after.root, after.entries, outlook)
  runs_compare(before.root, lower, a, higher, b)
  prove every name: Text {
    is_not_lowered(part_named(before.root, a, name)?.score, part_named(before.root, b, name)?.score)
  }

  prove every name: Text {
    low.lines.get(name)?.score == part_named(before.root, a, name)?.score
  }

  prove every name: Text {
    high.lines.get(name)?.score == part_named(before.root, b, name)?.score
  }
}

// Nobody misses a minimum with a score of 100% or more, or because its own cap lowered their score.
pub proof fn top_scores_meet_minimums(card: Scorecard, pending: Assumption) {
  spec results = card.results(pending)

  require card.results(pending) returns _

  claim every name in results.missed_minimums { falls_short(results.lines.get(name)) } by {
    run = Run { entries: card.entries, outlook: Outlook { pending } }
    rollup = roll_up(card.root, card.entries, run.outlook)
    missed_line_falls_short(card.root, run, rollup, results.lines, name)
  }
}

spec fn falls_short(line: Line?) -> Bool {
  line is some(shown)
    and not shown.is_capped
    and shown.score is some(score)
    and not integer(1).at_most(score.value())
}

// However the pending items are scored or excused, the final results lie within the range.
pub proof fn outcome_is_in_range(now: Scorecard, later: Scorecard) {
  spec outcome = later.results(:left_out)

  require now.range() returns _, later.results(:left_out) returns _
  require can_become(now, later)

  claim if outcome.score is some(score) {
    now.range() is some(range)
      and range.worst.value().at_most(score.value())
      and score.value().at_most(range.best.value())
      and (every name in outcome.missed_minimums { range.minimums_at_risk.has(name) })
      and every name in range.minimums_lost { outcome.missed_minimums.has(name) }
  }

  worst = roll_up(now.root, now.entries, at_worst)
  best = roll_up(now.root, now.entries, at_best)
  cards_compare(now, at_worst, later, Outlook { pending: :left_out })
  cards_compare(later, Outlook { pending: :left_out }, now, at_best)
  prove if outcome.score is not none {
    worst.part.score is not none and best.part.score is not none
  }

  prove every name in outcome.missed_minimums { is_missed(now.root, worst, name) }
  prove every name: Text {
    if is_missed(now.root, best, name) { outcome.missed_minimums.has(name) }
  }
}

// The worst result is a real one, which comes of scoring 0 on every pending item.
pub proof fn worst_can_happen(now: Scorecard, later: Scorecard) {
  spec outcome = later.results(:left_out)

  require now.range() returns _, later.results(:left_out) returns _
  require can_become(now, later)
  require every name, entry in now.entries {
    if entry.mark is :pending {
      later.entries[name].mark is :scored(points) and points.value() == integer(0)
    }
  }

  claim if now.range() is some(range) {
    outcome.score?.value() == range.worst.value()
      and has_same_names(outcome.missed_minimums, range.minimums_at_risk)
  }

  cards_compare(now, at_worst, later, Outlook { pending: :left_out })
  cards_compare(later, Outlook { pending: :left_out }, now, at_worst)
}

// Once nothing is pending, the range is a single result.
pub proof fn finished_range_is_closed(card: Scorecard) {
  require card.range() returns _
  require every _, entry in card.entries { entry.mark is not :pending }

  claim if card.range() is some(range) {
    range.best.value() == range.worst.value()
      and has_same_names(range.minimums_lost, range.minimums_at_risk)
  }

  cards_compare(card, at_worst, card, at_best)
  cards_compare(card, at_best, card, at_worst)
}

// The points that are needed with the other pending items at zero are enough however those turn
// out.
pub proof fn needed_points_are_safe(
  now: Scorecard,
  later: Scorecard,
  name: Text,
  target: Fraction,
) {
  spec outcome = later.results(:left_out)

  require now.points_needed(name, target, :zero) returns _, later.results(:left_out) returns _
  require can_become(now, later)
  require now.points_needed(name, target, :zero) is some(needed)
    and later.mark_of(name) is some(:scored(points))
    and needed.value().at_most(points.value())

  claim outcome.missed_minimums.size == 0
  claim if outcome.score is some(score) { target.value().at_most(score.value()) }

  enough = now.points_needed(name, target, :zero) else never
  marked = now.with_points(name, enough.numerator)
  prove now.reaches_with(name, enough.numerator, target, :zero) returns _
  prove has_same_outline(marked, later)

  zero_is_the_worst(marked, later)
  prove marked.results(:zero).reaches(target)
  prove if outcome.missed_minimums.first() is some(first) {
    marked.results(:zero).missed_minimums.has(first)
  }
}

// Scoring at least its share on each item of a plan reaches the target, and misses no minimum.
pub proof fn shares_are_enough(now: Scorecard, later: Scorecard, target: Fraction) {
  spec outcome = later.results(:left_out)

  require now.plan(target) returns _, later.results(:left_out) returns _
  require can_become(now, later)
  require now.plan(target) is some(given) and earns_shares(later.entries, given.items)

  claim outcome.missed_minimums.size == 0
  claim outcome.score is some(score) and target.value().at_most(score.value())

  plan = now.plan(target) else never
  rollup = roll_up(later.root, later.entries, Outlook { pending: :left_out })
  prove every levels: Levels {
    if follows_plan_rules(now, target, levels.inner, plan) { is_success(now.root, rollup, target) }
  } by {
    plan_succeeds(now, later, target, levels.inner, plan, rollup)
  }

  prove is_success(now.root, rollup, target)
  prove if outcome.missed_minimums.first() is some(first) { is_missed(now.root, rollup, first) }
}

spec fn earns_shares(marks: Entries, goals: Map<Text, Goal>) -> Bool {
  every name, goal in goals {
    marks.get(name) is some(entry)
      and entry.mark is :scored(points)
      and goal.share.value().at_most(points.value().over(entry.scale.out_of.value()))
  }
}

// If some scores on the pending items reach the target, there's a plan.
pub proof fn plan_exists_if_scores_reach(now: Scorecard, later: Scorecard, target: Fraction) {
  spec outcome = later.results(:left_out)

  require now.plan(target) returns _, later.results(:left_out) returns _
  require now.results(:maximum) returns _, now.results(:maximum).reaches(target) returns _
  require can_become(now, later)
  require every name, entry in now.entries {
    if entry.mark is :pending { later.entries[name].mark is :scored(_) }
  }

  require outcome.missed_minimums.size == 0
  require outcome.score is some(score) and target.value().at_most(score.value())

  claim now.plan(target) is not none

  cards_compare(later, Outlook { pending: :left_out }, now, Outlook { pending: :maximum })
  prove if now.results(:maximum).missed_minimums.first() is some(first) {
    outcome.missed_minimums.has(first)
  }
}

// The items' effective weights add up to the whole, and none of it goes to what doesn't count.
pub proof fn weights_add_up(card: Scorecard, pending: Assumption) {
  spec results = card.results(pending)

  require card.results(pending) returns _

  claim weight_of_items(results.lines, results.lines.keys())
    == integer(if results.score is none { 0 } else { 1 })
  claim every _, line in results.lines { has_fair_weight(line) }

  run = Run { entries: card.entries, outlook: Outlook { pending } }
  weight_is_handed_down(
    card.root,
    run,
    roll_up(card.root, card.entries, run.outlook),
    results.lines,
  )
}

// The total effective weight of the items among `names`.
spec fn weight_of_items(lines: Map<Text, Line>, names: [Text]) -> Rational {
  last = names.last() else return integer(0)
  earlier = weight_of_items(lines, names[..names.size - 1])
  if lines.get(last) is some(line) and line.is_item {
    earlier.plus(line.effective_weight.value())
  } else {
    earlier
  }
}

spec fn has_fair_weight(line: Line) -> Bool {
  weight = line.effective_weight.value()
  if line.score is none or line.is_dropped {
    weight == integer(0)
  } else {
    integer(0).at_most(weight)
  }
}

// An excused item gives the same results as one that was never listed.
pub proof fn excused_is_as_if_unlisted(
  full: Scorecard,
  short: Scorecard,
  name: Text,
  pending: Assumption,
  target: Fraction,
) {
  spec listed = full.results(pending)
  spec unlisted = short.results(pending)

  require full.results(pending) returns _, short.results(pending) returns _
  require omits_excused(full, short, name)

  claim listed.score?.value() == unlisted.score?.value()
  claim has_same_names(listed.missed_minimums, unlisted.missed_minimums)
  claim if listed.reaches(target) returns passes and unlisted.reaches(target) returns would_pass {
    passes == would_pass
  }

  cards_agree(full, short, name, Outlook { pending })
  prove has_same_names(listed.missed_minimums, unlisted.missed_minimums)
  prove if listed.missed_minimums.first() is some(first) { unlisted.missed_minimums.has(first) }
  prove if unlisted.missed_minimums.first() is some(first) { listed.missed_minimums.has(first) }
}

// Every other line is as it would be if the excused item were never listed.
pub proof fn excusal_keeps_the_other_lines(
  full: Scorecard,
  short: Scorecard,
  name: Text,
  pending: Assumption,
) {
  spec listed = full.results(pending).lines
  spec unlisted = short.results(pending).lines

  require full.results(pending) returns _, short.results(pending) returns _
  require omits_excused(full, short, name)

  claim every other, line in unlisted { is_same_line(listed.get(other), line) }

  outlook = Outlook { pending }
  a = roll_up(full.root, full.entries, outlook)
  b = roll_up(short.root, short.entries, outlook)
  excusal = Excusal { name, full: full.entries, short: short.entries, outlook }
  cards_agree(full, short, name, outlook)
  lines_agree(excusal, full.root, a, listed, short.root, b, unlisted)
}

// An excused item gives the same range as one that was never listed.
pub proof fn excusal_keeps_the_range(full: Scorecard, short: Scorecard, name: Text) {
  require full.range() returns _, short.range() returns _
  require omits_excused(full, short, name)

  claim (full.range() is none) == (short.range() is none)
  claim if full.range() is some(listed) and short.range() is some(unlisted) {
    listed.worst.value() == unlisted.worst.value()
      and listed.best.value() == unlisted.best.value()
      and has_same_names(listed.minimums_at_risk, unlisted.minimums_at_risk)
      and has_same_names(listed.minimums_lost, unlisted.minimums_lost)
  }

  cards_agree(full, short, name, at_worst)
  cards_agree(full, short, name, at_best)
}

// A pending item needs the same points beside an excused item as if that were never listed.
pub proof fn excusal_keeps_the_points_needed(
  full: Scorecard,
  short: Scorecard,
  name: Text,
  asked: Text,
  target: Fraction,
  others: Assumption,
) {
  spec listed = full.points_needed(asked, target, others)
  spec unlisted = short.points_needed(asked, target, others)

  require omits_excused(full, short, name)
  require full.points_needed(asked, target, others) returns _
  require short.points_needed(asked, target, others) returns _

  // The proof tries each card's answer on the other card, so those calls have to return too.
  require if listed is some(needed) {
    short.reaches_with(asked, needed.numerator, target, others) returns _
  }

  require if unlisted is some(needed) {
    full.reaches_with(asked, needed.numerator, target, others) returns _
  }

  claim listed?.value() == unlisted?.value()

  if listed is some(needed) {
    points_reach_alike(full, short, name, asked, needed.numerator, target, others)
  }

  if unlisted is some(needed) {
    points_reach_alike(full, short, name, asked, needed.numerator, target, others)
  }
}

// The item with this name is excused in `full`, and `short` is the same card without it.
spec fn omits_excused(full: Scorecard, short: Scorecard, name: Text) -> Bool {
  full.entries.get(name)?.mark == :excused
    and omits(full.root, short.root, name)
    and every other, entry in short.entries { full.entries.get(other) == entry }
}

// `short` is `full` without the item that has this name, at any depth.
spec fn omits(full: Node, short: Node, name: Text) -> Bool {
  :category(a) = full.kind else return false
  :category(b) = short.kind else return false
  short.has_heading(full.name, full.weight, full.minimum)
    and a.drop_lowest == b.drop_lowest
    and a.cap == b.cap
    and any index in 0..a.children.size { omits_at(a.children, b.children, name, index) }
}

// The item that's left out is `full[index]`, or is somewhere below it.
spec fn omits_at(full: [Node], short: [Node], name: Text, index: Int) -> Bool {
  if not (0 <= index < full.size) { return false }
  if full[index].kind is :item(_) {
    return full[index].name == name and short == full.without(index)
  }

  short.size == full.size
    and omits(full[index], short[index], name)
    and every i in 0..full.size { i == index or short[i] == full[i] }
}

// The two cards differ at most in the marks that are pending `now`.
spec fn can_become(now: Scorecard, later: Scorecard) -> Bool {
  has_same_outline(now, later) and every name, entry in now.entries {
    entry.mark is :pending or later.entries[name].mark == entry.mark
  }
}

spec fn is_same_or_raised(before: Mark, after: Mark) -> Bool {
  before == after
    or (before is :scored(low) and after is :scored(high) and low.value().at_most(high.value()))
}

spec fn is_not_lowered(before: Fraction?, after: Fraction?) -> Bool {
  low = before else return true
  after is some(high) and low.value().at_most(high.value())
}

spec fn has_same_names(a: [Text], b: [Text]) -> Bool {
  every name: Text { a.has(name) == b.has(name) }
}

spec fn is_same_line(one: Line?, other: Line?) -> Bool {
  one is some(a)
    and other is some(b)
    and has_same_place(a, b)
    and a.is_item == b.is_item
    and a.score?.value() == b.score?.value()
    and a.is_capped == b.is_capped
}

spec fn has_same_place(a: Line, b: Line) -> Bool {
  a.depth == b.depth
    and a.effective_weight.value() == b.effective_weight.value()
    and a.is_dropped == b.is_dropped
}
