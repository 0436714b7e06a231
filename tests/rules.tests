// The rules in NOTES.md, tried on generated scorecards.

import scorecard { Assumption }
import scorecard/fraction { ratio, whole }
import ./samples { Group, Recipe, Sample, Twelfths, midterm_recipe }

test "raising a score lowers nothing, and misses no new minimum" (
  recipe: Recipe,
  pending: Assumption,
) {
  sample = recipe.sample()
  before = sample.card().results(pending)
  for (name, leaf) in sample.leaves() {
    :scored(points) = leaf.mark else continue
    most = leaf.most_points()
    if points == most { continue }

    var card = sample.card()
    raised = points.add(ratio(1, 2))
    card.score(name, if most.is_below(raised) { most } else { raised })
    after = card.results(pending)
    expect after.missed_minimums.all(missed => before.missed_minimums.has(missed))
    for other, line in before.lines {
      earlier = line.score else continue
      expect after.lines[other].score is some(later) and not later.is_below(earlier)
    }
  }
}

fn without_excused(sample: Sample) -> Sample {
  :group(group) = sample.shape else return sample
  listed =
    group.children.filter(child => not (child.shape is :leaf(leaf) and leaf.mark is :excused))
  Sample { ..sample, shape: :group(Group { ..group, children: listed.map(without_excused) }) }
}

test "excused items might never have been listed" (recipe: Recipe, pending: Assumption) {
  card = recipe.sample().card()
  shorter = without_excused(recipe.sample()).card()
  var results = card.results(pending)
  results.lines.retain((name, _) => card.mark_of(name) != :excused)
  expect results == shorter.results(pending)
  expect card.range() == shorter.range()
}

test "excused items change no points needed" (recipe: Recipe, others: Assumption, goal: Twelfths) {
  card = recipe.sample().card()
  shorter = without_excused(recipe.sample()).card()
  target = ratio(goal, 12)
  for (name, leaf) in recipe.sample().leaves() {
    if leaf.mark is not :pending { continue }
    expect card.points_needed(name, target, others) == shorter.points_needed(name, target, others)
  }
}

test "excused items change no plan" (seed: u64, goal: Twelfths) {
  sample = midterm_recipe(seed).sample()
  target = ratio(goal, 12)
  expect sample.card().plan(target) == without_excused(sample).card().plan(target)
}

test "raising a score raises no share" (seed: u64, goal: Twelfths) {
  sample = midterm_recipe(seed).sample()
  target = ratio(goal, 12)
  before = sample.card().plan(target) else return
  for (name, leaf) in sample.leaves() {
    :scored(points) = leaf.mark else continue
    var card = sample.card()
    card.score(name, points.add(leaf.most_points()).div(whole(2)))
    after = card.plan(target) else panic("a better score lost the plan")
    expect after.items.keys() == before.items.keys()
    expect after.items.all((other, asked) => not before.items[other].share.is_below(asked.share))
  }
}

test "with one item pending, the plan's points are the points needed" (seed: u64, goal: Twelfths) {
  sample = midterm_recipe(seed).sample()
  target = ratio(goal, 12)
  pending = sample.leaves().filter(((_, leaf)) => leaf.mark is :pending)
  for (name, _) in pending {
    var card = sample.card()
    for (other, leaf) in pending {
      if other != name { card.score(other, leaf.out_of) }
    }

    needed = card.points_needed(name, target) else continue
    expect card.plan(target)?.items[name].points == needed
  }
}

test "effective weights add up to 1, and explain the final score" (
  recipe: Recipe,
  pending: Assumption,
) {
  results = recipe.sample().card().results(pending)
  var total_weight = whole(0), total_score = whole(0)
  for _, line in results.lines {
    if not line.is_item or line.effective_weight == whole(0) { continue }
    score = line.score else panic("an item with no score has weight")
    total_weight = total_weight.add(line.effective_weight)
    total_score = total_score.add(line.effective_weight.mul(score))
  }

  expect total_weight == whole(if results.score is none { 0 } else { 1 })
  final_score = results.score else return
  if results.lines.any((_, line) => line.is_capped and line.effective_weight != whole(0)) {
    expect final_score.is_below(total_score)
  } else {
    expect final_score == total_score
  }
}
