// The scoring rules, stated in rational numbers. The code claims to follow them, and
// guarantees/ says what comes of that.

part of scorecard

spec fn follows_rules(node: Node, entries: Entries, outlook: Outlook, rollup: Rollup) -> Bool {
  claim if result { rollup.part.weight == node.weight }

  rollup.part.weight == node.weight and match node.kind {
    :item(_) => entries.get(node.name) is some(entry)
      and follows_item_rules(entry, outlook, rollup.part)
      and not rollup.is_capped
    :category(group) => rollup.children.size == group.children.size
      and follows_category_rules(group, rollup)
      and records_drops_and_cap(group, rollup)
      and every i, child in group.children {
        follows_rules(child, entries, outlook, rollup.children[i])
      }
  }
}

spec fn follows_item_rules(entry: Entry, outlook: Outlook, part: Part) -> Bool {
  opaque
  part.score?.value() == points_of(entry, outlook.pending)?.over(entry.scale.out_of.value())
    and part.is_optional == (outlook.may_excuse and entry.mark is :pending)
}

spec fn is_in_scale(points: Rational, scale: Scale) -> Bool {
  integer(0).at_most(points) and points.at_most(scale.most_points.value())
}

spec fn is_valid_mark(mark: Mark, scale: Scale) -> Bool {
  :scored(points) = mark else return true
  is_in_scale(points.value(), scale)
}

// A mark is accepted exactly when the item exists and can earn it. Nothing else changes.
spec fn follows_marking_rules(
  before: Scorecard,
  name: Str,
  mark: Mark,
  is_accepted: Bool,
  after: Scorecard,
) -> Bool {
  is_accepted == (before.entries.get(name) is some(found) and is_valid_mark(mark, found.scale))
    and (if is_accepted { after.mark_of(name) == mark } else { identical(after, before) })
    and has_same_outline(after, before)
    and every other: Text {
      other == name or after.entries.get(other) == before.entries.get(other)
    }
}

// The two cards differ at most in their marks.
spec fn has_same_outline(a: Scorecard, b: Scorecard) -> Bool {
  a.root == b.root and every name: Text { a.entries.get(name)?.scale == b.entries.get(name)?.scale }
}

spec fn points_of(entry: Entry, pending: Assumption) -> Rational? {
  match (entry.mark, pending) {
    (:scored(points), _) => points.value()
    (:excused, _) | (:pending, :left_out) => none
    (:pending, :zero) => integer(0)
    (:pending, :maximum) => entry.scale.most_points.value()
  }
}

spec fn follows_category_rules(group: Category, rollup: Rollup) -> Bool {
  opaque
  parts = parts_of(rollup)
  uncapped = rollup.selection.mean_value()
  mean.is_best_mean(parts, group.drop_lowest, rollup.selection.is_kept, uncapped)
    and rollup.part.score?.value() == held_to(group.cap, uncapped)
    and rollup.part.is_optional == every part in parts { not part.must_count() }
}

// The rollup says which children were dropped, and whether the cap changed the score.
spec fn records_drops_and_cap(group: Category, rollup: Rollup) -> Bool {
  opaque
  parts = parts_of(rollup)
  rollup.is_capped == (rollup.part.score?.value() != rollup.selection.mean_value())
    and (not mean.has_no_options(parts)
      or rollup.selection.follows_drop_rule(parts, group.drop_lowest))
}

spec fn parts_of(rollup: Rollup) -> [Part] { rollup.children.map(child => child.part) }

spec fn held_to(cap: Fraction?, uncapped: Rational?) -> Rational? {
  score = try uncapped
  if cap is some(limit) and limit.value().at_most(score) { limit.value() } else { score }
}

// Whether a node with this name, at or below `node`, misses its minimum.
spec fn is_missed(node: Node, rollup: Rollup, name: Text) -> Bool {
  part = rollup.part
  if node.name == name and node.minimum is some(minimum) and part.score is some(score) {
    if not part.is_optional and not minimum.value().at_most(score.value()) { return true }
  }

  node.kind is :category(group) and any i, child in group.children {
    i < rollup.children.size and is_missed(child, rollup.children[i], name)
  }
}

// The part that belongs to the node with this name, at or below `node`.
spec fn part_named(node: Node, rollup: Rollup, name: Text) -> Part? {
  own: Part? = if node.name == name { rollup.part } else { none }
  :category(group) = node.kind else return own
  part_among(group.children, rollup.children, name, group.children.size) else own
}

spec fn part_among(nodes: [Node], rollups: [Rollup], name: Text, end: Int) -> Part? {
  if end <= 0 or end > nodes.size or end > rollups.size { return none }
  part_named(nodes[end - 1], rollups[end - 1], name) else part_among(nodes, rollups, name, end - 1)
}

// `after` shows the part's score, or is unchanged if there's no such part.
spec fn shows(part: Part?, before: Line?, after: Line?) -> Bool {
  if part is some(found) {
    after is some(line) and line.score == found.score
  } else {
    after == before
  }
}
