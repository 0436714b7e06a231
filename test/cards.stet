// Builds the large cards that the scripts in this folder time. Each script lists its own designs.

import random
import scorecard { Node, Scorecard, category, item }
import scorecard/fraction { Fraction, percent, ratio, whole }

// The whole numbers from `least` to `most`, including both.
pub data Between { least: Int, most: Int }

// A reciprocal is 1 over a number of up to ten million, so each one brings a new denominator.
pub type Weights = fixed(Int) | up_to_100 | reciprocal

// The points that a scored item may be given. Only the last of these includes its bonus.
pub type Marks = zero_to_full | half_to_full | half_to_most

// How each item is drawn.
pub data Items {
  out_of: Between,
  pending_percent: Int,
  marks: Marks,
  weights: Weights = :fixed(1),
  // Its bonus is less than this share of its `out_of`.
  bonus_percent: Int = 0,
  // Whether a third of the pending items have a minimum, of up to 90%.
  has_minimums: Bool = false,
  // Whether its `out_of`, bonus and points are all divided by a number of up to ten million.
  has_fractional_size: Bool = false,
}

// How the items are gathered into categories.
pub type Shape = flat(Flat) | grouped(Grouped) | tree(Tree) | nested(Nested)

// One category holds every item.
pub data Flat { drops: Int = 0, by_points: Bool = false }

// The items are in groups, and one category holds those and drops some of them.
pub data Grouped { group_size: Size, weights: Weights = :fixed(1), drops: Int = 0 }

// Every category, at every level, holds and drops the same number of children.
pub data Tree { width: Size, drops: Int }

// Each category holds the one below it and a few items.
pub data Nested { items_per_level: Size, weights: Weights }

pub data Design {
  name: Text,
  item_count: Size,
  items: Items,
  shape: Shape,
  // The percentages that every category's cap and minimum are drawn from, if it has them.
  caps: Between? = none,
  minimums: Between? = none,
  // Whether a pending item named "Exam", out of 100, goes beside all the rest.
  has_exam: Bool = false,
}

// The same design always gives the same card.
pub fn drawn_card(design: Design) -> Scorecard {
  var drawing = Drawing { design, rng: random.new(1), marks: Map() }
  var root = drawing.new_outline()
  if design.has_exam { root = category("All", [root, item("Exam", out_of: 100)]) }

  var card = Scorecard(root)
  for name, points in drawing.marks { card.score(name, points) }
  card
}

// Item i counts in proportion to 1/(1,000,000 + i). The even ones are scored.
pub fn inverse_card(item_count: Size, by_points: Bool) -> Scorecard {
  items = List.filled_by(item_count, i => if by_points {
    item("{i}", out_of: ratio(100_000_000, 1_000_000 + i))
  } else {
    item("{i}", out_of: 100, weight: ratio(1, 1_000_000 + i))
  })

  var card = Scorecard(category("All", items, by_points: by_points))
  for i in 0..item_count by 2 { card.score("{i}", 50 + i % 41) }
  card
}

// Draws an outline, and keeps the marks that its items are to be given.
type Drawing { design: Design, rng: random.Rng, name_count: Int = 0, marks: Map<Text, Fraction> }

fn Drawing.new_outline(edit self) -> Node {
  var nodes = List.filled_by(@design.item_count, _ => @new_item())
  match @design.shape {
    :flat(flat) => @new_category(nodes, drops: flat.drops, by_points: flat.by_points)
    :grouped(grouped) => {
      groups = nodes.chunks(grouped.group_size).map(group => @new_category(group, grouped.weights))
      @new_category(groups, drops: grouped.drops)
    }
    :tree(tree) => {
      while nodes.size > 1 {
        nodes = nodes.chunks(tree.width).map(children => @new_category(children, drops: tree.drops))
      }

      nodes.remove(0)
    }
    :nested(nested) => {
      var inner = List<Node>()
      for items in nodes.chunks(nested.items_per_level) {
        inner.extend(items)
        inner = [@new_category(inner, nested.weights)]
      }

      inner.remove(0)
    }
  }
}

fn Drawing.new_category(
  edit self,
  take children: List<Node>,
  weights: Weights = :fixed(1),
  drops: Int = 0,
  by_points: Bool = false,
) -> Node {
  cap = @percentage(@design.caps)
  minimum = @percentage(@design.minimums)
  category(@new_name(), children, @weight(weights), drops, cap, minimum, by_points)
}

fn Drawing.new_item(edit self) -> Node {
  items = @design.items
  name = @new_name()
  out_of = @number(items.out_of)
  bonus = if items.bonus_percent > 0 { @rng.below(out_of * items.bonus_percent / 100) } else { 0 }
  divisor = if items.has_fractional_size { @denominator() } else { 1 }
  var minimum: Fraction? = none
  if @rng.below(100) >= items.pending_percent {
    @marks[name] = ratio(@points(items.marks, out_of, bonus), divisor)
  } else if items.has_minimums and @rng.below(3) == 0 {
    minimum = ratio(@rng.between(1, 9000), 10_000)
  }

  item(name, ratio(out_of, divisor), @weight(items.weights), ratio(bonus, divisor), minimum)
}

fn Drawing.new_name(edit self) -> Text {
  @name_count += 1
  "Node {@name_count}"
}

fn Drawing.points(edit self, marks: Marks, out_of: Int, bonus: Int) -> Int {
  match marks {
    :zero_to_full => @rng.between(0, out_of)
    :half_to_full => @rng.between(out_of / 2, out_of)
    :half_to_most => @rng.between(out_of / 2, out_of + bonus)
  }
}

fn Drawing.weight(edit self, weights: Weights) -> Fraction {
  match weights {
    :fixed(weight) => whole(weight)
    :up_to_100 => whole(@rng.between(1, 100))
    :reciprocal => ratio(1, @denominator())
  }
}

fn Drawing.denominator(edit self) -> Int { @rng.between(1, 10_000_000) }

fn Drawing.number(edit self, between: Between) -> Int { @rng.between(between.least, between.most) }

fn Drawing.percentage(edit self, between: Between?) -> Fraction? { percent(@number(try between)) }
