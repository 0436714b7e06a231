// A plan for 10,000 items, half of them pending, takes seconds. Every category has a cap and a
// minimum, and bonus points and minimums on the items give each score thousands of bends.

import scorecard { Scorecard }
import tasks
import scorecard/fraction { Fraction, percent }
import ./cards { Between, Design, Flat, Items, Nested, Tree, drawn_card }

// That's about ten times what the slowest plan should take.
const limits = tasks.Limits { cpu: :total(30s) }

fn designs() -> List<Design> {
  // Wide cards hold amounts in cents. A nested card's numbers grow at each level anyway.
  items = Items {
    out_of: Between { least: 10, most: 10_000_000 },
    pending_percent: 50,
    marks: :half_to_full,
    weights: :up_to_100,
    bonus_percent: 20,
    has_minimums: true,
  }

  even = Items { ..items, weights: :fixed(1) }
  base = Design {
    name: "weighted",
    item_count: 10_000,
    items,
    shape: :flat(Flat {}),
    caps: Between { least: 85, most: 110 },
    minimums: Between { least: 40, most: 65 },
  }

  [
    base,
    Design { ..base, name: "dropping", items: even, shape: :flat(Flat { drops: 3000 }) },
    Design {
      ..base,
      name: "by points",
      shape: :flat(Flat { by_points: true }),
      caps: Between { least: 105, most: 105 },
      minimums: Between { least: 60, most: 60 },
    },
    Design { ..base, name: "tree", items: even, shape: :tree(Tree { width: 10, drops: 2 }) },
    Design {
      ..base,
      name: "nested",
      items: Items { ..items, out_of: Between { least: 10, most: 100 } },
      shape: :nested(Nested { items_per_level: 10, weights: :fixed(2000) }),
    },
  ]
}

fn check_plan(card: Scorecard, target: Fraction) {
  plan = tasks.isolated(limits, f: () => card.plan(target)) else panic("there's no plan")
  if plan.level.sign() == 0 { panic("the target was too easy to need a search") }

  var finished = copy card
  for name, goal in plan.items { finished.score(name, goal.points) }
  if not finished.results(pending: :zero).reaches(target) { panic("the points aren't enough") }
}

fn main() {
  var failures = 0
  for design in designs() {
    card = drawn_card(design)
    most = card.results(pending: :maximum).score else panic("the card has no score")
    for target in [percent(80), most] {
      check_plan(card, target) catch e {
        Log.line("the {design.name} card, for {target.to_percent()}: {e}")
        failures += 1
      }
    }
  }

  if failures > 0 { panic("some plans couldn't be made in time") }
}
