// What the package promises about an excused item.

part of scorecard

// An excused item gives the same results as one that was never listed.
pub proof fn excused_is_as_if_unlisted(
  full: Scorecard,
  short: Scorecard,
  name: Text,
  pending: Assumption,
  target: Fraction,
) {
  spec listed = full.results(pending)
  spec unlisted = short.results(pending)

  require full.results(pending) returns _, short.results(pending) returns _
  require omits_excused(full, short, name)

  claim listed.score?.value() == unlisted.score?.value()
  claim has_same_names(listed.missed_minimums, unlisted.missed_minimums)
  claim if listed.reaches(target) returns passes and unlisted.reaches(target) returns would_pass {
    passes == would_pass
  }

  cards_agree(full, short, name, Outlook { pending })
  prove has_same_names(listed.missed_minimums, unlisted.missed_minimums)
  prove if listed.missed_minimums.first() is some(first) { unlisted.missed_minimums.has(first) }
  prove if unlisted.missed_minimums.first() is some(first) { listed.missed_minimums.has(first) }
}

// Every other line is as it would be if the excused item were never listed.
pub proof fn excusal_keeps_the_other_lines(
  full: Scorecard,
  short: Scorecard,
  name: Text,
  pending: Assumption,
) {
  spec listed = full.results(pending).lines
  spec unlisted = short.results(pending).lines

  require full.results(pending) returns _, short.results(pending) returns _
  require omits_excused(full, short, name)

  claim every other, line in unlisted { is_same_line(listed.get(other), line) }

  outlook = Outlook { pending }
  a = roll_up(full.root, full.entries, outlook)
  b = roll_up(short.root, short.entries, outlook)
  excusal = Excusal { name, full: full.entries, short: short.entries, outlook }
  cards_agree(full, short, name, outlook)
  lines_agree(excusal, full.root, a, listed, short.root, b, unlisted)
}

// An excused item gives the same range as one that was never listed.
pub proof fn excusal_keeps_the_range(full: Scorecard, short: Scorecard, name: Text) {
  require full.range() returns _, short.range() returns _
  require omits_excused(full, short, name)

  claim (full.range() is none) == (short.range() is none)
  claim if full.range() is some(listed) and short.range() is some(unlisted) {
    listed.worst.value() == unlisted.worst.value()
      and listed.best.value() == unlisted.best.value()
      and has_same_names(listed.minimums_at_risk, unlisted.minimums_at_risk)
      and has_same_names(listed.minimums_lost, unlisted.minimums_lost)
  }

  cards_agree(full, short, name, at_worst)
  cards_agree(full, short, name, at_best)
}

// A pending item needs the same points beside an excused item as if that were never listed.
pub proof fn excusal_keeps_the_points_needed(
  full: Scorecard,
  short: Scorecard,
  name: Text,
  asked: Text,
  target: Fraction,
  others: Assumption,
) {
  spec listed = full.points_needed(asked, target, others)
  spec unlisted = short.points_needed(asked, target, others)

  require omits_excused(full, short, name)
  require full.points_needed(asked, target, others) returns _
  require short.points_needed(asked, target, others) returns _

  // The proof tries each card's answer on the other card, so those calls have to return too.
  require if listed is some(needed) {
    short.reaches_with(asked, needed.numerator, target, others) returns _
  }

  require if unlisted is some(needed) {
    full.reaches_with(asked, needed.numerator, target, others) returns _
  }

  claim listed?.value() == unlisted?.value()

  if listed is some(needed) {
    points_reach_alike(full, short, name, asked, needed.numerator, target, others)
  }

  if unlisted is some(needed) {
    points_reach_alike(full, short, name, asked, needed.numerator, target, others)
  }
}

// The item with this name is excused in `full`, and `short` is the same card without it.
spec fn omits_excused(full: Scorecard, short: Scorecard, name: Text) -> Bool {
  full.entries.get(name)?.mark == :excused
    and omits(full.root, short.root, name)
    and every other, entry in short.entries { full.entries.get(other) == entry }
}

// `short` is `full` without the item that has this name, at any depth.
spec fn omits(full: Node, short: Node, name: Text) -> Bool {
  :category(a) = full.kind else return false
  :category(b) = short.kind else return false
  short.has_heading(full.name, full.weight, full.minimum)
    and a.drop_lowest == b.drop_lowest
    and a.cap == b.cap
    and any index in 0..a.children.size { omits_at(a.children, b.children, name, index) }
}

// The item that's left out is `full[index]`, or is somewhere below it.
spec fn omits_at(full: [Node], short: [Node], name: Text, index: Int) -> Bool {
  if not (0 <= index < full.size) { return false }
  if full[index].kind is :item(_) {
    return full[index].name == name and short == full.without(index)
  }

  short.size == full.size
    and omits(full[index], short[index], name)
    and every i in 0..full.size { i == index or short[i] == full[i] }
}

spec fn is_same_line(one: Line?, other: Line?) -> Bool {
  one is some(a)
    and other is some(b)
    and has_same_place(a, b)
    and a.is_item == b.is_item
    and a.score?.value() == b.score?.value()
    and a.is_capped == b.is_capped
}

spec fn has_same_place(a: Line, b: Line) -> Bool {
  a.depth == b.depth
    and a.effective_weight.value() == b.effective_weight.value()
    and a.is_dropped == b.is_dropped
}
