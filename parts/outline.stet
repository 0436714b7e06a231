// The description of a scorecard, as a tree of categories and items.

part of scorecard

// An item or a category. In a category that counts by points, an item's weight is the one that it
// was given times its `out_of`, which makes the weighted mean the points earned over those
// possible.
pub type Node { name: Text, weight: Fraction, minimum: Fraction?, kind: Kind }
  claim not is_negative(@weight) and not is_above(@minimum, integer(1))
  claim if @kind is :category(group) { not is_above(@minimum, group.cap?.value()) }

type Kind = item(Scale) | category(Category)

type Scale { out_of: Fraction, most_points: Fraction }
  claim @out_of.value().is_positive() and integer(0).at_most(@most_points.value())
  // Full marks are never refused.
  claim @out_of.value().at_most(@most_points.value())

type Category { children: List<Node>, drop_lowest: Int, cap: Fraction? }
  claim @drop_lowest >= 0 and integer(0).at_most(mean.value_of(@cap))
  // `category` refuses unequal weights with any drop, but that's about the weights that it's given.
  // Counting by points multiplies those by the items' sizes, which may differ if only one is kept.
  claim if drops_some_keeps_several(@drop_lowest, @children.size) { weigh_the_same(@children) }

// Describes something that gets a mark. Its score is its points divided by `out_of`, and it can
// earn up to `bonus` points beyond that. A weight is relative to those of the node's siblings.
// A minimum is a score, such as `percent(40)`, and not a number of points. It can't be above 100%.
pub fn item(
  name: Str,
  out_of: any Amount,
  weight: Fraction = whole(1),
  bonus: Fraction = whole(0),
  minimum: Fraction? = none,
) -> Node fails Problem {
  spec full_marks = out_of.to_fraction().value()

  claim succeeds
    == (full_marks.is_positive()
      and not (is_negative(weight) or is_negative(bonus) or is_negative(minimum))
      and not is_above(minimum, integer(1)))
  claim if succeeds {
    result.has_heading(name, weight, minimum)
      and result.kind is :item(made)
      and made.out_of.value() == full_marks
      and made.most_points.value() == full_marks.plus(bonus.value())
  }

  points = out_of.to_fraction()
  if points.sign() <= 0 { fail Problem { name, reason: :out_of_not_positive } }
  if bonus.sign() < 0 { fail Problem { name, reason: :negative_bonus } }
  check_heading(name, weight, minimum, cap: none)

  proof rational.adding_never_lowers(points.value(), bonus.value())
  scale = Scale { out_of: points, most_points: points.add(bonus) }
  Node { name, weight, minimum, kind: :item(scale) }
}

// Describes a group whose score is the weighted mean of its children's. It first drops its
// `drop_lowest` worst children, though it always keeps one, and then holds the mean to `cap`.
// Its minimum can't be above 100% or above `cap`. The caps further down aren't looked at.
//
// With `by_points`, it holds only items, and its mean is the points earned over the points
// possible, each times its item's weight. To drop some of them and keep several, it needs them all
// to be out of the same amount.
pub fn category(
  name: Str,
  take children: List<Node>,
  weight: Fraction = whole(1),
  drop_lowest: Int = 0,
  cap: Fraction? = none,
  minimum: Fraction? = none,
  by_points: Bool = false,
) -> Node fails Problem {
  spec given = old children
  spec is_even = every child in given { child.weight == given[0].weight }

  claim succeeds
    == ((drop_lowest == 0 or (drop_lowest > 0 and is_even))
      and not (is_negative(weight) or is_negative(cap) or is_negative(minimum))
      and not (is_above(minimum, integer(1)) or is_above(minimum, cap?.value()))
      and (not by_points or can_count_by_points(given, drop_lowest)))
  claim if succeeds {
    result.has_heading(name, weight, minimum)
      and result.kind is :category(made)
      and (if by_points { are_by_points(given, made.children) } else { made.children == given })
      and made.drop_lowest == drop_lowest
      and made.cap == cap
  }

  check_category(name, children, weight, drop_lowest, cap, minimum, by_points)
  if by_points {
    weigh_by_points(edit children)
    proof points_keep_weights_equal(given, children, drop_lowest)
  }

  Node { name, weight, minimum, kind: :category(Category { children, drop_lowest, cap }) }
}

// Makes all of `category`'s refusals. A caller is told only the first, so the order of these checks
// is a rule, which NOTES.md gives. That's why the two about points aren't side by side.
fn check_category(
  name: Str,
  children: [Node],
  weight: Fraction,
  drop_lowest: Int,
  cap: Fraction?,
  minimum: Fraction?,
  by_points: Bool,
) {
  if drop_lowest < 0 { fail Problem { name, reason: :negative_drop_count } }
  if cap is some(limit) and limit.sign() < 0 { fail Problem { name, reason: :negative_cap } }

  // With unequal weights, a better score could bring a heavy child back in and lower the mean.
  if drop_lowest > 0 and children.any(child => child.weight != children[0].weight) {
    fail Problem { name, reason: :unequal_weights }
  }

  if by_points and drops_among_mixed_sizes(children, drop_lowest) {
    fail Problem { name, reason: :unequal_out_of }
  }

  check_heading(name, weight, minimum, cap)
  if by_points and children.any(child => child.kind is :category(_)) {
    fail Problem { name, reason: :category_among_points }
  }
}

// By points, a larger item is a heavier one, so dropping among mixed sizes does the same harm as
// among unequal weights. It does none if only the best item is kept, or the items have no weight.
fn drops_among_mixed_sizes(children: [Node], drop_lowest: Int) -> Bool {
  if drop_lowest == 0 or drop_lowest >= children.size - 1 { return false }
  sizes = children.filter_map(child => if child.weight.sign() > 0 { child.out_of() } else { none })
  sizes.any(size => size != sizes[0])
}

// Multiplies each item's weight by its `out_of`. Nothing else is needed to count by points.
fn weigh_by_points(edit items: List<Node>) {
  proved require every each in items { each.kind is :item(_) }

  claim are_by_points(old items, items)

  for edit each in items {
    out_of = each.out_of() else never

    // A Node's weight is never negative.
    proof rational.scaling_never_reverses(each.weight.value(), integer(0), out_of.value())
    proof rational.identities(each.weight.value())
    each.weight = each.weight.mul(out_of)
  }
}

// It's none for a category.
fn Node.out_of(self) -> Fraction? {
  if @kind is :item(scale) { scale.out_of } else { none }
}

fn check_heading(name: Str, weight: Fraction, minimum: Fraction?, cap: Fraction?) {
  if weight.sign() < 0 { fail Problem { name, reason: :negative_weight } }
  if minimum is some(least) {
    if least.sign() < 0 { fail Problem { name, reason: :negative_minimum } }
    if whole(1).is_below(least) { fail Problem { name, reason: :minimum_above_full_marks } }
    if cap is some(limit) and limit.is_below(least) {
      fail Problem { name, reason: :minimum_above_cap }
    }
  }
}

// They're all items. If some are dropped and several kept, those with weight are of one size.
spec fn can_count_by_points(children: [Node], drop_lowest: Int) -> Bool {
  (every child in children { child.kind is :item(_) })
    and (not drops_some_keeps_several(drop_lowest, children.size) or every child in children {
      not child.weight.value().is_positive() or child.out_of() == children[0].out_of()
    })
}

spec fn weigh_the_same(children: [Node]) -> Bool {
  every child in children { child.weight.value() == children[0].weight.value() }
}

// `made` is the items that were given, with each one's weight multiplied by its `out_of`.
spec fn are_by_points(given: [Node], made: [Node]) -> Bool {
  made.size == given.size and every i, child in given {
    child.kind is :item(scale)
      and made[i] == Node { ..child, weight: made[i].weight }
      and made[i].weight.value() == child.weight.value().times(scale.out_of.value())
  }
}

spec fn Node.has_heading(self, name: Str, weight: Fraction, minimum: Fraction?) -> Bool {
  @name == name and @weight == weight and @minimum == minimum
}

spec fn is_negative(number: Fraction?) -> Bool {
  number is some(given) and not integer(0).at_most(given.value())
}

spec fn is_above(number: Fraction?, limit: Rational?) -> Bool {
  number is some(given) and limit is some(most) and not given.value().at_most(most)
}

spec fn children_of(node: Node) -> [Node] {
  if node.kind is :category(group) { group.children } else { [] }
}

spec fn has_unique_names(root: Node) -> Bool {
  opaque
  names_in(root).all_distinct(name => name)
}

// The names of `node` and of all that's below it, in the order that they were described.
spec fn names_in(node: Node) -> [Text] {
  :category(group) = node.kind else return [node.name]
  [node.name] + names_among(group.children, group.children.size)
}

spec fn names_among(nodes: [Node], end: Int) -> [Text] {
  if end <= 0 or end > nodes.size { return [] }
  names_among(nodes, end - 1) + names_in(nodes[end - 1])
}

// The scale of the item with this name, at or below `node`.
spec fn scale_named(node: Node, name: Text) -> Scale? {
  match node.kind {
    :item(scale) => if node.name == name { scale } else { none }
    :category(group) => scale_among(group.children, name, group.children.size)
  }
}

spec fn scale_among(nodes: [Node], name: Text, end: Int) -> Scale? {
  if end <= 0 or end > nodes.size { return none }
  scale_named(nodes[end - 1], name) else scale_among(nodes, name, end - 1)
}
