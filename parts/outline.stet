// The description of a scorecard, as a tree of categories and items.

part of scorecard

// An item or a category.
pub type Node { name: Text, weight: Fraction, minimum: Fraction?, kind: Kind }
  claim not is_above(@minimum, integer(1))
  claim if @kind is :category(group) { not is_above(@minimum, group.cap?.value()) }

type Kind = item(Scale) | category(Category)

type Scale { out_of: Fraction, most_points: Fraction }
  claim @out_of.value().is_positive() and integer(0).at_most(@most_points.value())
  // Full marks are never refused.
  claim @out_of.value().at_most(@most_points.value())

type Category { children: List<Node>, drop_lowest: Int, cap: Fraction? }
  claim @drop_lowest >= 0 and integer(0).at_most(mean.value_of(@cap))
  claim if @drop_lowest > 0 {
    every child in @children { child.weight == @children[0].weight }
  }

// Describes something that gets a mark. Its score is its points divided by `out_of`, and it can
// earn up to `bonus` points beyond that. A weight is relative to those of the node's siblings.
// A minimum is a score, such as `percent(40)`, and not a number of points. It can't be above 100%.
pub fn item(
  name: Str,
  out_of: any Amount,
  weight: Fraction = whole(1),
  bonus: Fraction = whole(0),
  minimum: Fraction? = none,
) -> Node fails Problem {
  spec full_marks = out_of.to_fraction().value()

  claim succeeds
    == (full_marks.is_positive()
      and not (is_negative(weight) or is_negative(bonus) or is_negative(minimum))
      and not is_above(minimum, integer(1)))
  claim if succeeds {
    result.has_heading(name, weight, minimum)
      and result.kind is :item(made)
      and made.out_of.value() == full_marks
      and made.most_points.value() == full_marks.plus(bonus.value())
  }

  points = out_of.to_fraction()
  if points.sign() <= 0 { fail Problem { name, reason: :out_of_not_positive } }
  if bonus.sign() < 0 { fail Problem { name, reason: :negative_bonus } }

  proof rational.adding_never_lowers(points.value(), bonus.value())
  scale = Scale { out_of: points, most_points: points.add(bonus) }
  checked_node(name, weight, minimum, :item(scale))
}

// Describes a group whose score is the weighted mean of its children's. It first drops its
// `drop_lowest` worst children, though it always keeps one, and then holds the mean to `cap`.
// Its minimum can't be above 100% or above `cap`. The caps further down aren't looked at.
pub fn category(
  name: Str,
  take children: List<Node>,
  weight: Fraction = whole(1),
  drop_lowest: Int = 0,
  cap: Fraction? = none,
  minimum: Fraction? = none,
) -> Node fails Problem {
  spec given = old children
  spec is_even = every child in given { child.weight == given[0].weight }

  claim succeeds
    == ((drop_lowest == 0 or (drop_lowest > 0 and is_even))
      and not (is_negative(weight) or is_negative(cap) or is_negative(minimum))
      and not (is_above(minimum, integer(1)) or is_above(minimum, cap?.value())))
  claim if succeeds {
    result.has_heading(name, weight, minimum)
      and result.kind is :category(made)
      and made.children == given
      and made.drop_lowest == drop_lowest
      and made.cap == cap
  }

  if drop_lowest < 0 { fail Problem { name, reason: :negative_drop_count } }
  if cap is some(limit) and limit.sign() < 0 { fail Problem { name, reason: :negative_cap } }

  // With unequal weights, a better score could bring a heavy child back in and lower the mean.
  if drop_lowest > 0 and children.any(child => child.weight != children[0].weight) {
    fail Problem { name, reason: :unequal_weights }
  }

  group = Category { children, drop_lowest, cap }
  checked_node(name, weight, minimum, :category(group))
}

fn checked_node(name: Str, take weight: Fraction, minimum: Fraction?, take kind: Kind) -> Node {
  if weight.sign() < 0 { fail Problem { name, reason: :negative_weight } }
  if minimum is some(least) {
    if least.sign() < 0 { fail Problem { name, reason: :negative_minimum } }
    if whole(1).is_below(least) { fail Problem { name, reason: :minimum_above_full_marks } }
    if kind is :category(group) and group.cap is some(cap) and cap.is_below(least) {
      fail Problem { name, reason: :minimum_above_cap }
    }
  }

  Node { name, weight, minimum, kind }
}

spec fn Node.has_heading(self, name: Str, weight: Fraction, minimum: Fraction?) -> Bool {
  @name == name and @weight == weight and @minimum == minimum
}

spec fn is_negative(number: Fraction?) -> Bool {
  number is some(given) and not integer(0).at_most(given.value())
}

spec fn is_above(number: Fraction?, limit: Rational?) -> Bool {
  number is some(given) and limit is some(most) and not given.value().at_most(most)
}

spec fn has_unique_names(root: Node) -> Bool {
  opaque
  names_in(root).all_distinct(name => name)
}

// The names of `node` and of all that's below it, in the order that they were described.
spec fn names_in(node: Node) -> [Text] {
  :category(group) = node.kind else return [node.name]
  [node.name] + names_among(group.children, group.children.size)
}

spec fn names_among(nodes: [Node], end: Int) -> [Text] {
  if end <= 0 or end > nodes.size { return [] }
  names_among(nodes, end - 1) + names_in(nodes[end - 1])
}

// The scale of the item with this name, at or below `node`.
spec fn scale_named(node: Node, name: Text) -> Scale? {
  match node.kind {
    :item(scale) => if node.name == name { scale } else { none }
    :category(group) => scale_among(group.children, name, group.children.size)
  }
}

spec fn scale_among(nodes: [Node], name: Text, end: Int) -> Scale? {
  if end <= 0 or end > nodes.size { return none }
  scale_named(nodes[end - 1], name) else scale_among(nodes, name, end - 1)
}
