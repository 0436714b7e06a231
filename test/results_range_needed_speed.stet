// `results`, `range` and `points_needed` take seconds on large cards, even when the exact scores
// have many thousands of digits.

import scorecard { Scorecard }
import tasks
import scorecard/fraction { whole }
import ./cards { Between, Design, Flat, Grouped, Items, Nested, drawn_card }

const width = 50_000
const depth = 10_000

// That's about ten times what the slowest call should take.
const limits = tasks.Limits { cpu: :total(30s) }

fn designs() -> List<Design> {
  // Wide cards hold amounts in cents. A nested card's numbers grow at each level anyway.
  items = Items {
    out_of: Between { least: 1, most: 10_000_000 },
    pending_percent: 5,
    marks: :zero_to_full,
    weights: :up_to_100,
  }

  base = Design {
    name: "weighted",
    item_count: width,
    items,
    shape: :flat(Flat {}),
    has_exam: true,
  }

  [
    base,
    Design {
      ..base,
      name: "dropping",
      items: Items { ..items, weights: :fixed(1) },
      shape: :flat(Flat { drops: width / 2 }),
    },
    Design { ..base, name: "by points", shape: :flat(Flat { by_points: true }) },
    Design {
      ..base,
      name: "grouped",
      shape: :grouped(Grouped { group_size: 10, drops: width / 100 }),
    },
    Design {
      ..base,
      name: "nested",
      item_count: depth,
      items: Items { ..items, out_of: Between { least: 1, most: 100 } },
      shape: :nested(Nested { items_per_level: 1, weights: :up_to_100 }),
    },
  ]
}

fn check_calls(card: Scorecard) {
  var finished = copy card
  finished.score("Exam", 37)
  score = tasks.isolated(limits, f: () => finished.results(pending: :zero).score)
  target = score else panic("the card has no score")

  range = tasks.isolated(limits, f: () => finished.range())
  if range?.worst != target { panic("the range doesn't start at the score") }

  needed = tasks.isolated(limits, f: () => card.points_needed("Exam", target))
  if needed != whole(37) { panic("the points needed aren't those that gave the score") }
}

fn main() {
  var failures = 0
  for design in designs() {
    check_calls(drawn_card(design)) catch e {
      Log.line("the {design.name} card: {e}")
      failures += 1
    }
  }

  if failures > 0 { panic("some cards couldn't be scored in time") }
}
