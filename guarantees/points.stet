// What a category that counts by points promises, in terms of the items that it was given.

part of scorecard

// Before its cap, a category that counts by points scores the points earned over the points
// possible on the items that it keeps, wherever it is in a card. They share its effective weight by
// their parts of the points possible.
pub proof fn points_are_totaled(
  card: Scorecard,
  pending: Assumption,
  name: Text,
  items: List<Node>,
  weight: Fraction,
  drop_lowest: Int,
  cap: Fraction?,
  minimum: Fraction?,
) {
  spec tally = Tally { entries: card.entries, pending, lines: card.results(pending).lines }

  require card.results(pending) returns _
  require category(name, items, weight, drop_lowest, cap, minimum, by_points: true) returns given
    and is_inside(given, card.root)

  claim tally.explains(name, items, cap)

  made = category(name, items, weight, drop_lowest, cap, minimum, by_points: true)
  rollup = roll_up(card.root, card.entries, Outlook { pending })
  card_has_scales(card)
  points_are_totaled_inside(tally, card.root, rollup, made, items, cap)
}

// A card's marks, and the lines of its results.
spec data Tally { entries: Entries, pending: Assumption, lines: Map<Text, Line> }

spec fn Tally.explains(self, name: Text, items: [Node], cap: Fraction?) -> Bool {
  line = @lines.get(name) else return false
  earned = @total_earned(items, items.size)
  possible = @total_possible(items, items.size)
  uncapped: Rational? = if possible.is_positive() { earned.over(possible) } else { none }
  line.score?.value() == held_to(cap, uncapped) and every item in items {
    @lines.get(item.name)?.effective_weight.value()
      == line.effective_weight.value().times(@possible(item).over(possible))
  }
}

// The item's points, or none if it's excused, left out or dropped.
spec fn Tally.points(self, item: Node) -> Rational? {
  if (try @lines.get(item.name)).is_dropped { return none }
  points_of(try @entries.get(item.name), @pending)
}

spec fn Tally.earned(self, item: Node) -> Rational {
  points = @points(item) else return integer(0)
  item.weight.value().times(points)
}

spec fn Tally.possible(self, item: Node) -> Rational {
  (some(_), :item(scale)) = (@points(item), item.kind) else return integer(0)
  item.weight.value().times(scale.out_of.value())
}

spec fn Tally.total_earned(self, items: [Node], end: Int) -> Rational {
  if end <= 0 or end > items.size { return integer(0) }
  @total_earned(items, end - 1).plus(@earned(items[end - 1]))
}

spec fn Tally.total_possible(self, items: [Node], end: Int) -> Rational {
  if end <= 0 or end > items.size { return integer(0) }
  @total_possible(items, end - 1).plus(@possible(items[end - 1]))
}

// `inner` is `node`, or is somewhere below it.
spec fn is_inside(inner: Node, node: Node) -> Bool {
  inner == node
    or (node.kind is :category(group) and any child in group.children { is_inside(inner, child) })
}
