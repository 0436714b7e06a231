// A plan for 10,000 items, half of them pending, takes seconds. Every category has a cap and a
// minimum, and bonus points and minimums on the items give each score thousands of bends.

import random
import scorecard { Node, Scorecard, category, item }
import tasks
import scorecard/fraction { Fraction, percent, ratio, whole }

// That's about ten times what the slowest plan should take.
const limits = tasks.Limits { cpu: :total(30s) }

type Shape = weighted | dropping | by_points | grouped | nested

// Draws items, and keeps the marks that they're to be given.
type Drawing { rng: random.Rng, most_out_of: Int, name_count: Int = 0, marks: Map<Text, Int> }

fn Drawing.new_name(edit self) -> Text {
  @name_count += 1
  "Node {@name_count}"
}

fn Drawing.new_item(edit self, weight: Int) -> Node {
  name = @new_name()
  out_of = @rng.between(10, @most_out_of)
  var minimum: Fraction? = none
  if @rng.below(2) == 0 {
    @marks[name] = @rng.between(out_of / 2, out_of)
  } else if @rng.below(3) == 0 {
    minimum = ratio(@rng.between(1, 9000), 10_000)
  }

  item(name, out_of, whole(weight), whole(@rng.below(out_of / 5)), minimum)
}

fn Drawing.new_items(edit self, count: Size, most_weight: Int) -> List<Node> {
  List.filled_by(count, _ => @new_item(@rng.between(1, most_weight)))
}

fn Drawing.new_category(edit self, take children: List<Node>, weight: Int, drops: Int) -> Node {
  cap = percent(@rng.between(85, 110))
  category(@new_name(), children, whole(weight), drops, cap, percent(@rng.between(40, 65)))
}

// Each category holds ten children, and drops two.
fn Drawing.new_tree(edit self) -> Node {
  var nodes = @new_items(10_000, most_weight: 1)
  while nodes.size > 1 {
    nodes = nodes.chunks(10).map(ten => @new_category(ten, weight: 1, drops: 2))
  }

  nodes[0]
}

fn Drawing.outline(edit self, shape: Shape) -> Node {
  match shape {
    :weighted => @new_category(@new_items(10_000, most_weight: 100), weight: 1, drops: 0)
    :dropping => @new_category(@new_items(10_000, most_weight: 1), weight: 1, drops: 3000)
    :by_points => {
      items = @new_items(10_000, most_weight: 100)
      category(@new_name(), items, cap: percent(105), minimum: percent(60), by_points: true)
    }
    :grouped => @new_tree()
    :nested => {
      var inner = List<Node>()
      for _ in 0..1000 {
        inner = [@new_category(inner + @new_items(10, most_weight: 100), weight: 2000, drops: 0)]
      }

      inner[0]
    }
  }
}

fn drawn_card(shape: Shape) -> Scorecard {
  // Wide cards hold amounts in cents. A nested card's numbers grow at each level anyway.
  most_out_of = if shape is :nested { 100 } else { 10_000_000 }
  var drawing = Drawing { rng: random.new(1), most_out_of, marks: Map() }
  var card = Scorecard(drawing.outline(shape))
  for name, points in drawing.marks { card.score(name, points) }
  card
}

fn check_plan(card: Scorecard, target: Fraction) {
  plan = tasks.isolated(limits, f: () => card.plan(target)) else panic("there's no plan")
  if plan.level.sign() == 0 { panic("the target was too easy to need a search") }

  var finished = copy card
  for name, goal in plan.items { finished.score(name, goal.points) }
  if not finished.results(pending: :zero).reaches(target) { panic("the points aren't enough") }
}

fn main() {
  var failures = 0
  for shape in Shape.all {
    card = drawn_card(shape)
    most = card.results(pending: :maximum).score else panic("the card has no score")
    for target in [percent(80), most] {
      check_plan(card, target) catch e {
        Log.line("the {shape} card, for {target.to_percent()}: {e}")
        failures += 1
      }
    }
  }

  if failures > 0 { panic("some plans couldn't be made in time") }
}
