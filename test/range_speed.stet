// The range takes at most three times as long as the two results with the pending items at zero and
// at their maximum, whatever makes the exact scores long, and however many items it would excuse.

import random
import scorecard { Node, Range, Scorecard, category, item }
import unix { Process }
import scorecard/fraction { Fraction, ratio, whole }

const width = 5000

// Other programs on the machine don't add to this.
fn cpu_ms() -> Int { Process.read_clock(:thread) / 1_000_000 }

type Timing { at_zero: Fraction?, at_most: Fraction?, range: Range, is_quick: Bool }

fn time_range(name: Str, card: Scorecard) -> Timing {
  start = cpu_ms()
  at_zero = card.results(pending: :zero).score
  at_most = card.results(pending: :maximum).score
  middle = cpu_ms()
  range = card.range() else panic("the card has no range")
  (results_ms, range_ms) = (middle - start, cpu_ms() - middle)

  Console.print("{name}: the range took {range_ms} ms, and the two results {results_ms} ms")
  Timing { at_zero, at_most, range, is_quick: range_ms <= 3 * results_ms }
}

// Item i counts in proportion to 1/(1,000,000 + i). The even ones are scored.
fn inverse_card(by_points: Bool) -> Scorecard {
  items = List.filled_by(width, i => if by_points {
    item("{i}", out_of: ratio(100_000_000, 1_000_000 + i))
  } else {
    item("{i}", out_of: 100, weight: ratio(1, 1_000_000 + i))
  })

  var card = Scorecard(category("All", items, by_points: by_points))
  for i in 0..width by 2 { card.score("{i}", 50 + i % 41) }
  card
}

fn check_inverse_card(name: Str, by_points: Bool, expected: Str) -> Bool {
  Timing { at_zero, at_most, range, is_quick } = time_range(name, inverse_card(by_points))
  if range.worst != at_zero or range.best != at_most { panic("the range's ends are wrong") }
  if "{range.worst.to_percent(3)} to {range.best.to_percent(3)}" != expected {
    panic("the range is wrong")
  }

  is_quick
}

// Where a card's many denominators come from.
type Shape = weights | sizes | dropping | by_points | grouped

// Draws items, and keeps the marks that they're to be given. With bonus points, the best outcome
// excuses the items that have the fewest.
type Drawing { rng: random.Rng, has_bonus: Bool, pending_tenths: Int, marks: Map<Text, Fraction> }

fn Drawing.number(edit self) -> Int { @rng.between(1, 10_000_000) }

fn Drawing.new_item(edit self, name: Str, shape: Shape) -> Node {
  out_of = @number()
  bonus = if @has_bonus { @rng.below(out_of) } else { 0 }
  divisor = if shape is :by_points { @number() } else { 1 }
  weight = if shape is :weights { ratio(1, @number()) } else { whole(1) }
  if @rng.below(10) >= @pending_tenths {
    @marks[name] = ratio(@rng.between(out_of / 2, out_of + bonus), divisor)
  }

  item(name, ratio(out_of, divisor), weight, ratio(bonus, divisor))
}

fn drawn_card(shape: Shape, has_bonus: Bool, pending_tenths: Int) -> Scorecard {
  var drawing = Drawing { rng: random.new(1), has_bonus, pending_tenths, marks: Map() }
  var children = List.filled_by(width, i => drawing.new_item("Item {i}", shape))
  if shape is :grouped {
    children = List.filled_by(width / 2, i => {
      category("Pair {i}", children[2 * i..2 * i + 2], weight: ratio(1, drawing.number()))
    })
  }

  drop_lowest = if shape is :dropping { width / 10 } else { 0 }
  root = category("All", children, drop_lowest: drop_lowest, by_points: shape is :by_points)
  var card = Scorecard(root)
  for name, points in drawing.marks { card.score(name, points) }
  card
}

fn main() {
  var verdicts: List<Bool> = [
    check_inverse_card("inverse weights", by_points: false, expected: "34.996% to 84.996%"),
    check_inverse_card("inverse sizes", by_points: true, expected: "35.084% to 85.084%"),
  ]

  for shape in Shape.all {
    for has_bonus in [false, true] {
      for pending_tenths in [5, 9] {
        name = "{shape.name}, bonus {has_bonus}, {pending_tenths}0% pending"
        verdicts.push(time_range(name, drawn_card(shape, has_bonus, pending_tenths)).is_quick)
      }
    }
  }

  if verdicts.has(false) { panic("some ranges took too long") }
}
