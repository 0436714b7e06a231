// What the package promises about plans, beyond the claims on `plan` itself.

part of scorecard

// Scoring at least its share on each item of a plan reaches the target, and misses no minimum.
pub proof fn shares_are_enough(now: Scorecard, later: Scorecard, target: Fraction) {
  spec outcome = later.results(:left_out)

  require now.plan(target) returns _, later.results(:left_out) returns _
  require can_become(now, later)
  require now.plan(target) is some(given) and earns_shares(later.entries, given.items)

  claim outcome.missed_minimums.size == 0
  claim outcome.score is some(score) and target.value().at_most(score.value())

  plan = now.plan(target) else never
  rollup = roll_up(later.root, later.entries, Outlook { pending: :left_out })
  prove every levels: Levels {
    if follows_plan_rules(now, target, levels.inner, plan) { is_success(now.root, rollup, target) }
  } by {
    plan_succeeds(now, later, target, levels.inner, plan, rollup)
  }

  prove is_success(now.root, rollup, target)
  prove if outcome.missed_minimums.first() is some(first) { is_missed(now.root, rollup, first) }
}

// If some scores on the pending items reach the target, there's a plan.
pub proof fn plan_exists_if_scores_reach(now: Scorecard, later: Scorecard, target: Fraction) {
  spec outcome = later.results(:left_out)

  require now.plan(target) returns _, later.results(:left_out) returns _
  require now.results(:maximum) returns _, now.results(:maximum).reaches(target) returns _
  require can_become(now, later)
  require every name, entry in now.entries {
    if entry.mark is :pending { later.entries[name].mark is :scored(_) }
  }

  require outcome.missed_minimums.size == 0
  require outcome.score is some(score) and target.value().at_most(score.value())

  claim now.plan(target) is not none

  cards_compare(later, Outlook { pending: :left_out }, now, Outlook { pending: :maximum })
  prove if now.results(:maximum).missed_minimums.first() is some(first) {
    outcome.missed_minimums.has(first)
  }
}

spec fn earns_shares(marks: Entries, goals: Map<Text, Goal>) -> Bool {
  every name, goal in goals {
    marks.get(name) is some(entry)
      and entry.mark is :scored(points)
      and goal.share.value().at_most(points.value().over(entry.scale.out_of.value()))
  }
}
