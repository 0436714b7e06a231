// Why a plan's goals are right, and are enough.

part of scorecard

proof fn ready_is_settled(node: Node, entries: Entries, forecasts: [Forecast]) {
  require are_ready(node, entries, forecasts)

  claim are_settled(node, entries, levels_of(forecasts))

  if node.kind is :category(group) {
    prove every i, child in group.children {
      are_settled(child, entries, levels_of(forecasts)[i].inner)
    } by {
      ready_is_settled(child, entries, forecasts[i].children)
    }
  }
}

proof fn points_cover_share(scale: Scale, level: Rational, points: Rational) {
  spec out_of = scale.out_of.value()
  spec most = scale.most_points.value()
  spec share = share_at(scale, level)

  require integer(0).at_most(level)

  claim is_in_scale(share.times(out_of), scale)
  claim share.at_most(points.over(out_of)) == share.times(out_of).at_most(points)

  rational.identities(out_of)
  rational.over_keeps_order(most, out_of, share)
  rational.over_keeps_order(points, out_of, share)
  rational.times_keeps_order(out_of, integer(0), share)
}

spec fn keeps_goals(fewer: Map<Text, Goal>, more: Map<Text, Goal>) -> Bool {
  every name, goal in fewer { more.get(name) == goal }
}

spec fn children_have_shares(
  nodes: [Node],
  entries: Entries,
  inner: [Levels],
  level: Rational,
  goals: Map<Text, Goal>,
  end: Int,
) -> Bool {
  inner.size == nodes.size and end <= nodes.size and every i in 0..end {
    has_shares(nodes[i], entries, inner[i].inner, inner[i].reaching(nodes[i], level), goals)
  }
}

proof fn children_keep_shares(
  nodes: [Node],
  entries: Entries,
  inner: [Levels],
  level: Rational,
  fewer: Map<Text, Goal>,
  more: Map<Text, Goal>,
  end: Int,
) {
  require keeps_goals(fewer, more), children_have_shares(nodes, entries, inner, level, fewer, end)

  claim children_have_shares(nodes, entries, inner, level, more, end)

  prove every i in 0..end {
    has_shares(nodes[i], entries, inner[i].inner, inner[i].reaching(nodes[i], level), more)
  } by {
    shares_are_kept(
      nodes[i],
      entries,
      inner[i].inner,
      inner[i].reaching(nodes[i], level),
      fewer,
      more,
    )
  }
}

proof fn shares_are_kept(
  node: Node,
  entries: Entries,
  inner: [Levels],
  level: Rational,
  fewer: Map<Text, Goal>,
  more: Map<Text, Goal>,
) {
  require keeps_goals(fewer, more), has_shares(node, entries, inner, level, fewer)

  claim has_shares(node, entries, inner, level, more)

  // An item's goal is still there, and so by induction are those below a category.
  if node.kind is :category(group) {
    children_keep_shares(group.children, entries, inner, level, fewer, more, group.children.size)
  }
}

proof fn earned_shares_are_kept_to(
  node: Node,
  now: Scorecard,
  inner: [Levels],
  level: Rational,
  goals: Map<Text, Goal>,
  later: Scorecard,
) {
  require has_shares(node, now.entries, inner, level, goals)
  require can_become(now, later), earns_shares(later.entries, goals)

  claim keeps_to(node, now.entries, inner, :above, level, later.entries)

  if node.kind is :category(group) {
    prove every i, child in group.children {
      keeps_to(
        child,
        now.entries,
        inner[i].inner,
        :above,
        inner[i].reaching(child, level),
        later.entries,
      )
    } by {
      earned_shares_are_kept_to(
        child,
        now,
        inner[i].inner,
        inner[i].reaching(child, level),
        goals,
        later,
      )
    }
  }
}

proof fn no_minimum_is_missed(
  node: Node,
  entries: Entries,
  inner: [Levels],
  trial: Trial,
  name: Text,
) {
  require are_settled(node, entries, inner), trial.side is :above, trial.fits(node, entries, inner)
  require if node.minimum is some(minimum) {
    trial.rollup.part.score is none or trial.is_bounded_by(minimum.value())
  }

  claim not is_missed(node, trial.rollup, name)

  if node.kind is :category(group) {
    prove every i, child in group.children {
      not is_missed(child, trial.rollup.children[i], name)
    } by {
      levels = inner[i]
      part = Trial {
        ..trial,
        level: levels.reaching(child, trial.level),
        rollup: trial.rollup.children[i],
      }

      no_minimum_is_missed(child, entries, levels.inner, part, name)
    }
  }
}

spec fn is_success(root: Node, rollup: Rollup, target: Fraction) -> Bool {
  rollup.part.score is some(score)
    and target.value().at_most(score.value())
    and every name: Text { not is_missed(root, rollup, name) }
}

proof fn plan_succeeds(
  now: Scorecard,
  later: Scorecard,
  target: Fraction,
  inner: [Levels],
  plan: Plan,
  rollup: Rollup,
) {
  require follows_plan_rules(now, target, inner, plan)
  require can_become(now, later), earns_shares(later.entries, plan.items)
  require follows_rules(now.root, later.entries, Outlook { pending: :left_out }, rollup)

  claim is_success(now.root, rollup, target)

  level = plan.level.value()
  trial = Trial { side: :above, level, marks: later.entries, rollup }
  earned_shares_are_kept_to(now.root, now, inner, level, plan.items, later)
  prove trial.fits(now.root, now.entries, inner)
  prove every name: Text { not is_missed(now.root, rollup, name) } by {
    no_minimum_is_missed(now.root, now.entries, inner, trial, name)
  }
}
