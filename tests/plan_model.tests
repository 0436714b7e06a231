// Checks plans against the definition of a level, by marking real cards with the shares.

import scorecard { Goal, Plan, Scorecard }
import scorecard/fraction { Fraction, ratio, whole }
import ./helpers { hair }
import ./samples { Leaf, Recipe, Sample, Twelfths, midterm_recipe }

// A level that's asked of an item or a category. The plan's has no minimum.
data Asked { minimum: Text?, level: Fraction }

// The level of each minimum, by name.
type Levels = Map<Text, Fraction>

// Each pending item, with the levels that reach it from the outermost inward.
fn reached(sample: Sample, asked: [Asked], levels: Levels) -> List<(Text, Leaf, List<Asked>)> {
  match sample.shape {
    :leaf(leaf) => if leaf.mark is :pending { [(sample.name, leaf, copy asked)] } else { [] }
    :group(group) => group.children.flat_map(child => {
      var passed: List<Asked> = if child.weight == whole(0) { [] } else { copy asked }
      if levels.get(child.name) is some(level) { passed.push(Asked { minimum: child.name, level }) }
      reached(child, passed, levels)
    })
  }
}

fn share_of(leaf: Leaf, asked: [Asked]) -> Fraction {
  var highest = whole(0)
  for each in asked {
    if highest.is_below(each.level) { highest = each.level }
  }

  most = leaf.most_points().div(leaf.out_of)
  if most.is_below(highest) { most } else { highest }
}

fn goal_of(leaf: Leaf, asked: [Asked]) -> Goal {
  share = share_of(leaf, asked)
  var points = whole(0)
  while points.is_below(share.mul(leaf.out_of)) { points = points.add(whole(1)) }
  if leaf.most_points().is_below(points) { points = leaf.most_points() }

  is_lifted = share_of(leaf, asked.filter(each => each.minimum is none)).is_below(share)
  highest = asked.last_where(a => not asked.any(b => a.level.is_below(b.level)))
  Goal { share, points, lifted_by: if is_lifted { highest?.minimum } else { none } }
}

fn is_enough(sample: Sample, target: Fraction, level: Fraction, levels: Levels) -> Bool {
  var card = sample.card()
  for (name, leaf, asked) in reached(sample, [Asked { minimum: none, level }], levels) {
    card.score(name, share_of(leaf, asked).mul(leaf.out_of))
  }

  card.results(:left_out).reaches(target)
}

// A sample's numbers are small, so a wrong level would be out by far more than a hair.
fn expect_lowest(sample: Sample, target: Fraction, level: Fraction, levels: Levels) {
  expect level.sign() >= 0 and is_enough(sample, target, level, levels)
  if level.sign() > 0 {
    expect not is_enough(sample, target, level.sub(hair()), levels)
  }
}

// A plan for each minimum's own part of the card proposes its level, which is then checked.
fn add_inner_levels(sample: Sample, edit levels: Levels) {
  :group(group) = sample.shape else return
  for child in group.children {
    add_inner_levels(child, edit levels)
    minimum = child.minimum else continue
    if child.card().results(:maximum).score is none { continue }

    level = child.card().plan(minimum)?.level else panic("a minimum that's in reach has no plan")
    expect_lowest(child, minimum, level, levels)
    levels[child.name] = level
  }
}

fn expect_as_defined(sample: Sample, target: Fraction) {
  var card = sample.card()
  plan = card.plan(target)
  expect (plan is not none) == card.results(:maximum).reaches(target)
  Plan { level, score, items } = plan else return

  var levels = Levels()
  add_inner_levels(sample, edit levels)
  expect_lowest(sample, target, level, levels)

  pending = reached(sample, [Asked { minimum: none, level }], levels)
  expect items.map((name, goal) => (name, goal))
    == pending.map(((name, leaf, asked)) => (name, goal_of(leaf, asked)))

  for name, goal in items { card.score(name, goal.points) }
  expect card.results(:left_out).reaches(target) and card.results(:left_out).score == score
}

test "a plan is as it's defined" (recipe: Recipe, goal: Twelfths) {
  expect_as_defined(recipe.sample(), ratio(goal, 12))
}

test "a plan at mid-term is as it's defined" (seed: u64, goal: Twelfths) {
  sample = midterm_recipe(seed).sample()
  most = sample.card().results(:maximum).score else return
  expect_as_defined(sample, most.mul(ratio(24 - goal, 24)))
}
