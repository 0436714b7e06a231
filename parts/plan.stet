// What all the pending items need together.

part of scorecard

pub data Plan {
  // The lowest score that, asked of all the pending work, reaches the target. It can pass 100% if
  // there are bonus points. At 0, only the minimums inside the card still ask for anything.
  level: Fraction,
  // The final score that the items' points would earn.
  score: Fraction,
  // Every pending item by name, in the order that they were described.
  items: Map<Text, Goal>,
}

// What a plan asks of one item.
pub data Goal {
  // The exact score that it needs, where 1 is 100%.
  share: Fraction,
  // Its share in points, rounded up to a whole number, or the most that it can earn if that's less.
  points: Fraction,
  // The minimum that asks more of it than the plan's level would, if there is one.
  lifted_by: Text?,
}

// Returns what each pending item needs for the results to reach `target` and meet every minimum, or
// none if the most on every one isn't enough. It supposes that they all get scored, so make it
// again after an excusal.
pub fn Scorecard.plan(self, target: Fraction) -> Plan? {
  claim (result is not none) == @results(:maximum).reaches(target)
  claim if result is some(plan) {
    any levels: Levels { follows_plan_rules(self, target, levels.inner, plan) }
  }

  if not @results(:maximum).reaches(target) { return none }

  needed = if @root.minimum is some(minimum) and target.is_below(minimum) {
    minimum
  } else {
    target
  }

  var forecast = forecast_of(@root, @entries)
  level = lowest_level(@root, @entries, edit forecast, needed)

  var items = Map<Text, Goal>()
  add_goals(@root, @entries, forecast, Demand { plan_level: level, lift: none }, edit items)

  var finished = copy self
  for name, goal in items {
    finished.score(name, goal.points) catch _ { panic("a goal's points can be earned") }
  }

  score = finished.results(:left_out).score else panic("a card with a plan has a score")
  plan = Plan { level, score, items }
  proof ready_is_settled(@root, @entries, forecast.children)
  prove follows_plan_rules(self, target, forecast.levels().inner, plan)
  plan
}

// The levels that reach a node. `plan_level` is 0 if the plan's doesn't.
type Demand { plan_level: Fraction, lift: Lift? }

// The minimum with the highest level, if that's above the plan's.
type Lift { name: Text, level: Fraction }

fn Demand.highest(self) -> read Fraction {
  if @lift is some(lift) { lift.level } else { @plan_level }
}

// What reaches `child`, if this reaches its category.
fn Demand.passed_to(self, child: Node, own_level: Fraction) -> Demand {
  claim if integer(0).at_most(own_level.value()) {
    result.highest().value()
      == Levels { own: own_level.value(), inner: [] }.reaching(child, @highest().value())
  }

  outer = if child.weight.sign() > 0 { self } else { Demand { plan_level: whole(0), lift: none } }
  takes_over = match outer.lift {
    some(lift) => not own_level.is_below(lift.level)
    none => outer.plan_level.is_below(own_level)
  }

  if takes_over {
    Demand { ..outer, lift: Lift { name: child.name, level: own_level } }
  } else {
    outer
  }
}

fn Demand.goal(self, scale: Scale) -> Goal {
  proved require integer(0).at_most(@highest().value())

  claim result.share.value() == share_at(scale, @highest().value())
  claim has_right_points(scale, result)

  most = scale.most_points.div(scale.out_of)
  share = lesser(@highest(), most)
  rounded = share.mul(scale.out_of).ceil()
  points = lesser(Fraction.from_integer(rounded), scale.most_points)
  proof points_cover_share(scale, @highest().value(), points.value())
  Goal { share, points, lifted_by: if @plan_level.is_below(most) { @lift?.name } else { none } }
}

fn lesser(a: Fraction, b: Fraction) -> Fraction {
  claim result.value() == rational.lesser(a.value(), b.value())

  if b.is_below(a) { b } else { a }
}

fn add_goals(
  node: Node,
  entries: Entries,
  forecast: Forecast,
  demand: Demand,
  edit goals: Map<Text, Goal>,
) {
  spec inner = levels_of(forecast.children)

  proved require are_ready(node, entries, forecast.children)
  proved require integer(0).at_most(demand.highest().value())

  claim keeps_goals(old goals, goals)
    and if are_fair(entries, old goals) { are_fair(entries, goals) }
  claim has_shares(node, entries, inner, demand.highest().value(), goals)

  :category(group) = node.kind else {
    entry = entries.get(node.name) else panic("every item is given an entry")
    if entry.mark is not :pending { return }
    if goals.has(node.name) { panic("no two items share a name") }
    goals[node.name] = demand.goal(entry.scale)
    return
  }

  spec level = demand.highest().value()
  for index, child in group.children {
    invariant children_have_shares(group.children, entries, inner, level, goals, index)

    spec earlier = goals
    own = forecast.children[index]
    add_goals(child, entries, own, demand.passed_to(child, own.own_level), edit goals)
    proof children_keep_shares(group.children, entries, inner, level, earlier, goals, index)
  }
}
