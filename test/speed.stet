// Large cards are scored in seconds, even when their exact scores have many thousands of digits.
// Each shape of card gets drawn scales, weights and marks, and each call has a limit on its time.

import random
import scorecard { Node, Scorecard, category, item }
import tasks
import scorecard/fraction { Fraction, whole }

const width = 50_000
const depth = 10_000

// That's about ten times what the slowest call should take.
const limits = tasks.Limits { cpu: :total(30s) }

type Shape = weighted | dropping | by_points | grouped | nested

// Draws items, and keeps the marks that they're to be given.
type Drawing { rng: random.Rng, most_out_of: Int, item_count: Int = 0, marks: Map<Text, Int> }

fn Drawing.weight(edit self) -> Fraction { whole(@rng.between(1, 100)) }

// One item in twenty is left pending.
fn Drawing.new_item(edit self, is_weighted: Bool) -> Node {
  @item_count += 1
  name = "Item {@item_count}"
  out_of = @rng.between(1, @most_out_of)
  if @rng.below(20) > 0 { @marks[name] = @rng.between(0, out_of) }
  item(name, out_of, weight: if is_weighted { @weight() } else { whole(1) })
}

fn Drawing.new_items(edit self, count: Size, is_weighted: Bool) -> List<Node> {
  List.filled_by(count, _ => @new_item(is_weighted))
}

fn Drawing.outline(edit self, shape: Shape) -> Node {
  match shape {
    :weighted => category("Work", @new_items(width, is_weighted: true))
    :dropping => category("Work", @new_items(width, is_weighted: false), drop_lowest: width / 2)
    :by_points => category("Work", @new_items(width, is_weighted: true), by_points: true)
    :grouped => {
      groups =
        List.filled_by(width / 10, i => category("Group {i}", @new_items(10, is_weighted: true)))
      category("Work", groups, drop_lowest: groups.size / 10)
    }
    :nested => {
      var node = @new_item(is_weighted: true)
      for level in 1..depth {
        node = category("Level {level}", [node, @new_item(is_weighted: true)], weight: @weight())
      }

      node
    }
  }
}

fn drawn_card(shape: Shape) -> Scorecard {
  // Wide cards hold amounts in cents. A nested card's numbers grow at each level anyway.
  most_out_of = if shape is :nested { 100 } else { 10_000_000 }
  var drawing = Drawing { rng: random.new(1), most_out_of, marks: Map() }
  work = drawing.outline(shape)
  var card = Scorecard(category("All", [work, item("Exam", out_of: 100)]))
  for name, points in drawing.marks { card.score(name, points) }
  card
}

fn check_calls(card: Scorecard) {
  var finished = copy card
  finished.score("Exam", 37)
  score = tasks.isolated(limits, f: () => finished.results(pending: :zero).score)
  target = score else panic("the card has no score")

  range = tasks.isolated(limits, f: () => finished.range())
  if range?.worst != target { panic("the range doesn't start at the score") }

  needed = tasks.isolated(limits, f: () => card.points_needed("Exam", target))
  if needed != whole(37) { panic("the points needed aren't those that gave the score") }
}

fn main() {
  var failures = 0
  for shape in Shape.all {
    check_calls(drawn_card(shape)) catch e {
      Log.line("the {shape} card: {e}")
      failures += 1
    }
  }

  if failures > 0 { panic("some cards couldn't be scored in time") }
}
