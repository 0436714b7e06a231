// The range takes at most three times as long as the two results with the pending items at zero and
// at their maximum, whatever makes the exact scores long, and however many items it would excuse.

import scorecard { Range, Scorecard }
import unix { Process }
import scorecard/fraction { Fraction }
import ./cards { Between, Design, Flat, Grouped, Items, drawn_card, inverse_card }

const width = 5000

// Other programs on the machine don't add to this.
fn cpu_ms() -> Int { Process.read_clock(:thread) / 1_000_000 }

type Timing { at_zero: Fraction?, at_most: Fraction?, range: Range, is_quick: Bool }

fn time_range(name: Str, card: Scorecard) -> Timing {
  start = cpu_ms()
  at_zero = card.results(pending: :zero).score
  at_most = card.results(pending: :maximum).score
  middle = cpu_ms()
  range = card.range() else panic("the card has no range")
  (results_ms, range_ms) = (middle - start, cpu_ms() - middle)

  Console.print("{name}: the range took {range_ms} ms, and the two results {results_ms} ms")
  Timing { at_zero, at_most, range, is_quick: range_ms <= 3 * results_ms }
}

fn check_inverse_card(name: Str, by_points: Bool, expected: Str) -> Bool {
  Timing { at_zero, at_most, range, is_quick } = time_range(name, inverse_card(width, by_points))
  if range.worst != at_zero or range.best != at_most { panic("the range's ends are wrong") }
  if "{range.worst.to_percent(3)} to {range.best.to_percent(3)}" != expected {
    panic("the range is wrong")
  }

  is_quick
}

// Each design's many denominators come from a different place. With bonus points, the best outcome
// excuses the items that have the fewest.
fn designs(bonus_percent: Int, pending_percent: Int) -> List<Design> {
  out_of = Between { least: 1, most: 10_000_000 }
  items = Items { out_of, pending_percent, marks: :half_to_most, bonus_percent }
  base = Design { name: "sizes", item_count: width, items, shape: :flat(Flat {}) }
  [
    base,
    Design { ..base, name: "weights", items: Items { ..items, weights: :reciprocal } },
    Design { ..base, name: "dropping", shape: :flat(Flat { drops: width / 10 }) },
    Design {
      ..base,
      name: "by points",
      items: Items { ..items, has_fractional_size: true },
      shape: :flat(Flat { by_points: true }),
    },
    Design {
      ..base,
      name: "grouped",
      shape: :grouped(Grouped { group_size: 2, weights: :reciprocal }),
    },
  ]
}

fn main() {
  var verdicts: List<Bool> = [
    check_inverse_card("inverse weights", by_points: false, expected: "34.996% to 84.996%"),
    check_inverse_card("inverse sizes", by_points: true, expected: "35.084% to 85.084%"),
  ]

  for bonus_percent in [0, 100] {
    for pending_percent in [50, 90] {
      for design in designs(bonus_percent, pending_percent) {
        name = "{design.name}, bonus {bonus_percent}%, {pending_percent}% pending"
        verdicts.push(time_range(name, drawn_card(design)).is_quick)
      }
    }
  }

  if verdicts.has(false) { panic("some ranges took too long") }
}
