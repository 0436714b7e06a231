// What levels and shares are, stated by what comes of really scoring them. `Scorecard.plan` claims
// to follow these rules.

part of scorecard

// `inner` holds the levels of the minimums below the top of the card.
spec fn follows_plan_rules(card: Scorecard, target: Fraction, inner: [Levels], plan: Plan) -> Bool {
  needed = rational.greater(target.value(), card.root.minimum?.value() else target.value())
  are_settled(card.root, card.entries, inner)
    and is_lowest_level(card.root, card.entries, inner, needed, plan.level.value())
    and has_shares(card.root, card.entries, inner, plan.level.value(), plan.items)
    and are_fair(card.entries, plan.items)
}

// Each pending item has a goal, whose share comes of the highest level that reaches it.
spec fn has_shares(
  node: Node,
  entries: Entries,
  inner: [Levels],
  level: Rational,
  goals: Map<Text, Goal>,
) -> Bool {
  :category(group) = node.kind
    else return entries.get(node.name) is some(entry)
      and (entry.mark is not :pending
        or goals.get(node.name)?.share.value() == share_at(entry.scale, level))

  inner.size == group.children.size and every i, child in group.children {
    has_shares(child, entries, inner[i].inner, inner[i].reaching(child, level), goals)
  }
}

// Only pending items have goals.
spec fn are_fair(entries: Entries, goals: Map<Text, Goal>) -> Bool {
  every name, goal in goals {
    entries.get(name) is some(entry)
      and entry.mark is :pending
      and has_right_points(entry.scale, goal)
  }
}

// The points can be earned and cover the share, and no whole number below them would.
spec fn has_right_points(scale: Scale, goal: Goal) -> Bool {
  opaque
  points = goal.points.value()
  exact = goal.share.value().times(scale.out_of.value())
  is_in_scale(points, scale)
    and goal.share.value().at_most(points.over(scale.out_of.value()))
    and any rounded: Integer {
      exact.at_most(integer(rounded.value()))
        and not exact.at_most(integer(rounded.value() - 1))
        and points == rational.lesser(integer(rounded.value()), scale.most_points.value())
    }
}

// The level of a node's minimum, or 0 if it has none, and the same for each of its children.
spec data Levels { own: Rational, inner: List<Levels> }

// The highest level that reaches `child`, if `level` is the highest that reaches its category.
spec fn Levels.reaching(self, child: Node, level: Rational) -> Rational {
  if child.weight.value().is_positive() { rational.greater(level, @own) } else { @own }
}

spec fn share_at(scale: Scale, level: Rational) -> Rational {
  rational.lesser(level, scale.most_points.value().over(scale.out_of.value()))
}

// One way for the pending items to turn out. Each scores on this side of the share that `level`
// gives it, or exactly that share. `rollup` is what comes of those marks.
spec data Trial { side: Side, level: Rational, marks: Entries, rollup: Rollup }

spec fn Trial.fits(self, node: Node, entries: Entries, inner: [Levels]) -> Bool {
  follows_rules(node, @marks, Outlook { pending: :left_out }, @rollup)
    and keeps_to(node, entries, inner, @side, @level, @marks)
}

spec fn keeps_to(
  node: Node,
  entries: Entries,
  inner: [Levels],
  side: Side,
  level: Rational,
  marks: Entries,
) -> Bool {
  :category(group) = node.kind
    else return entries.get(node.name) is some(now)
      and marks.get(node.name) is some(later)
      and item_keeps_to(now, side, share_at(now.scale, level), later)

  inner.size == group.children.size and every i, child in group.children {
    keeps_to(child, entries, inner[i].inner, side, inner[i].reaching(child, level), marks)
  }
}

spec fn item_keeps_to(now: Entry, side: Side, share: Rational, later: Entry) -> Bool {
  if now.mark is not :pending { return later == now }
  later.scale == now.scale
    and later.mark is :scored(points)
    and side.holds(points.value().over(now.scale.out_of.value()), share)
}

spec fn Trial.is_bounded_by(self, bound: Rational) -> Bool {
  @rollup.part.score is some(score) and @side.holds(score.value(), bound)
}

// `level` is the lowest at which `node` scores `target`, with the levels in `inner` in place. Its
// shares are enough, and those of any lower level aren't. Unless it's 0, they leave nothing to
// spare.
spec fn is_lowest_level(
  node: Node,
  entries: Entries,
  inner: [Levels],
  target: Rational,
  level: Rational,
) -> Bool {
  opaque

  claim if result { integer(0).at_most(level) }

  integer(0).at_most(level) and every trial: Trial {
    if trial.fits(node, entries, inner) { trial.bears_out(target, level) }
  }
}

spec fn Trial.bears_out(self, target: Rational, lowest: Rational) -> Bool {
  if @side is :above { return not lowest.at_most(@level) or @is_bounded_by(target) }
  if not (lowest.is_positive() and @level.at_most(lowest)) { return true }
  @is_bounded_by(target) and (@level == lowest or @rollup.part.score?.value() != target)
}

spec fn has_no_score(node: Node, entries: Entries, inner: [Levels]) -> Bool {
  opaque
  every trial: Trial {
    if trial.fits(node, entries, inner) { trial.rollup.part.score is none }
  }
}

// Each minimum below `node` has the lowest level that meets it.
spec fn are_settled(node: Node, entries: Entries, inner: [Levels]) -> Bool {
  :category(group) = node.kind else return true
  inner.size == group.children.size and every i, child in group.children {
    are_settled(child, entries, inner[i].inner) and inner[i].is_right_for(child, entries)
  }
}

spec fn Levels.is_right_for(self, node: Node, entries: Entries) -> Bool {
  minimum = node.minimum else return @own == integer(0)
  is_lowest_level(node, entries, @inner, minimum.value(), @own)
    or (@own == integer(0) and has_no_score(node, entries, @inner))
}
