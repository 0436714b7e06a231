// Why weighing each item by its `out_of` makes the mean the points earned over those possible.

part of scorecard

// Where the drops need equal weights, the items still have them once they're weighed by points.
proof fn points_keep_weights_equal(given: [Node], made: [Node], drop_lowest: Int) {
  require can_count_by_points(given, drop_lowest), are_by_points(given, made)
  require drop_lowest == 0 or weigh_the_same(given)

  claim if drops_some_keeps_several(drop_lowest, made.size) { weigh_the_same(made) }

  // The sizes may differ only if every weight is 0, and 0 times any size is 0.
  prove every item in given { integer(0).times(mean.value_of(item.out_of())) == integer(0) } by {
    rational.zero_is_absorbing(mean.value_of(item.out_of()))
  }
}

proof fn points_are_totaled_inside(
  tally: Tally,
  node: Node,
  rollup: Rollup,
  made: Node,
  items: [Node],
  cap: Fraction?,
) {
  require tally.describes(node, rollup), is_inside(made, node)
  require made.kind is :category(given)
    and are_by_points(items, given.children)
    and given.cap == cap

  claim tally.explains(made.name, items, cap)

  if made == node {
    category_totals_points(tally, node, rollup, items)
  } else {
    prove every i, child in children_of(node) {
      if is_inside(made, child) { tally.explains(made.name, items, cap) }
    } by {
      points_are_totaled_inside(tally, child, rollup.children[i], made, items, cap)
    }
  }
}

spec fn Tally.describes(self, node: Node, rollup: Rollup) -> Bool {
  follows_rules(node, @entries, Outlook { pending: @pending }, rollup)
    and is_reported(node, rollup, @lines)
    and has_scales(node, @entries)
}

proof fn category_totals_points(tally: Tally, node: Node, rollup: Rollup, items: [Node]) {
  require tally.describes(node, rollup)
  require node.kind is :category(given) and are_by_points(items, given.children)

  claim node.kind is :category(described) and tally.explains(node.name, items, described.cap)

  :category(group) = node.kind else never
  kept = rollup.selection.is_kept
  run = Run { entries: tally.entries, outlook: Outlook { pending: tally.pending } }
  rollup_has_no_options(node, run, rollup)
  prove rollup.selection.adds_up(parts_of(rollup))
  prove every i, item in items { tally.counts_as(item, parts_of(rollup)[i], kept[i]) } by {
    prove tally.describes(group.children[i], rollup.children[i])
    prove is_placed(tally.lines.get(item.name), tally.lines[node.name], rollup, i)
    item_counts_as_part(tally, item, rollup.children[i].part, kept[i])
  }

  tally_matches_totals(tally, items, parts_of(rollup), kept, items.size)
  unfold follows_category_rules(group, rollup)
  possible = tally.total_possible(items, items.size)
  rational.zero_is_absorbing(possible)
}

// The item adds to the points what its part adds to the mean's totals.
spec fn Tally.counts_as(self, item: Node, part: Part, is_kept: Bool) -> Bool {
  weight = if is_kept { part.weight.value() } else { integer(0) }
  @possible(item) == weight
    and @earned(item) == if is_kept { weight.times(mean.value_of(part.score)) } else { integer(0) }
}

proof fn item_counts_as_part(tally: Tally, item: Node, part: Part, is_kept: Bool) {
  require tally.entries.get(item.name) is some(given)
    and item.kind == :item(given.scale)
    and part.weight.value() == item.weight.value().times(given.scale.out_of.value())
    and follows_item_rules(given, Outlook { pending: tally.pending }, part)
  require tally.lines.get(item.name)?.is_dropped == (part.is_counted() and not is_kept)
  require part.is_counted() or not is_kept

  claim tally.counts_as(item, part, is_kept)

  entry = tally.entries[item.name]
  weight = item.weight.value()
  out_of = entry.scale.out_of.value()
  points = points_of(entry, tally.pending) else integer(0)
  unfold follows_item_rules(entry, Outlook { pending: tally.pending }, part)
  rational.times_associates(weight, out_of, points.over(out_of))
  rational.times_undoes_over(points, out_of)

  // Its part has no weight only if it has none itself, and then it adds nothing.
  rational.zero_is_absorbing(out_of)
  rational.zero_is_absorbing(points)
  rational.identities(weight)
  if weight.is_positive() { rational.times_keeps_order(weight, out_of, integer(0)) }
}

proof fn tally_matches_totals(tally: Tally, items: [Node], parts: [Part], kept: [Bool], end: Int) {
  require 0 <= end <= items.size, parts.size == items.size, kept.size == items.size
  require every i, item in items { tally.counts_as(item, parts[i], kept[i]) }

  claim tally.total_earned(items, end) == mean.total_score(parts, kept, end)
  claim tally.total_possible(items, end) == mean.total_weight(parts, kept, end)

  if end > 0 {
    tally_matches_totals(tally, items, parts, kept, end - 1)
    rational.identities(tally.total_earned(items, end - 1))
    rational.identities(tally.total_possible(items, end - 1))
  }
}
