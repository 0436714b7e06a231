// Taking an excused item out of the tree changes nothing else.

part of scorecard

// The excused item's name, and what the cards with and without it are rolled up from.
spec data Excusal { name: Text, full: Entries, short: Entries, outlook: Outlook }

// These are the same node in the two cards. The excused item may be below it, or elsewhere.
spec fn Excusal.pairs(self, full: Node, a: Rollup, short: Node, b: Rollup) -> Bool {
  @full.get(@name)?.mark == :excused
    and (every other, entry in @short { @full.get(other) == entry })
    and (full == short or omits(full, short, @name))
    and follows_rules(full, @full, @outlook, a)
    and follows_rules(short, @short, @outlook, b)
}

// The excused item's position among these children, or their number if it isn't one of them.
spec fn gap_in(full: [Node], short: [Node], name: Text) -> Int {
  if short.size == full.size { return full.size }
  range_list(0, full.size).find_where(i => omits_at(full, short, name, i)) else full.size
}

// Where a child of the shorter list is in the full one.
spec fn skipping(gap: Int, index: Int) -> Int {
  if index < gap { index } else { index + 1 }
}

proof fn cards_agree(full: Scorecard, short: Scorecard, name: Text, outlook: Outlook) {
  spec a = roll_up(full.root, full.entries, outlook)
  spec b = roll_up(short.root, short.entries, outlook)

  require omits_excused(full, short, name)
  require roll_up(full.root, full.entries, outlook) returns _
  require roll_up(short.root, short.entries, outlook) returns _

  claim rollups_agree(full.root, a, short.root, b)

  excusal = Excusal { name, full: full.entries, short: short.entries, outlook }
  excused_item_is_ignored(excusal, full.root, a, short.root, b)
}

spec fn rollups_agree(full: Node, a: Rollup, short: Node, b: Rollup) -> Bool {
  a.part.agrees_with(b.part)
    and a.is_capped == b.is_capped
    and every name: Text { is_missed(full, a, name) == is_missed(short, b, name) }
}

proof fn children_pair_up(excusal: Excusal, full: Node, a: Rollup, short: Node, b: Rollup) {
  spec nodes = children_of(full)
  spec gap = gap_in(nodes, children_of(short), excusal.name)

  require excusal.pairs(full, a, short, b), full.kind is :category(_)

  claim 0 <= gap <= nodes.size and children_of(short).size == nodes.size - Int(gap < nodes.size)
  claim if gap < nodes.size {
    nodes[gap].kind is :item(_) and a.children[gap].part.score is none
  }

  claim every i, child in children_of(short) {
    excusal.pairs(nodes[skipping(gap, i)], a.children[skipping(gap, i)], child, b.children[i])
  }

  prove if gap < nodes.size {
    follows_rules(nodes[gap], excusal.full, excusal.outlook, a.children[gap])
  }
}

proof fn excused_item_is_ignored(excusal: Excusal, full: Node, a: Rollup, short: Node, b: Rollup) {
  require excusal.pairs(full, a, short, b)

  claim rollups_agree(full, a, short, b)

  if full.kind is :category(group) and short.kind is :category(short_group) {
    nodes = group.children
    gap = gap_in(nodes, short_group.children, excusal.name)
    children_pair_up(excusal, full, a, short, b)
    prove every i, child in short_group.children {
      rollups_agree(nodes[skipping(gap, i)], a.children[skipping(gap, i)], child, b.children[i])
    } by {
      at = skipping(gap, i)
      excused_item_is_ignored(excusal, nodes[at], a.children[at], child, b.children[i])
    }

    prove every i in gap + 1..nodes.size {
      rollups_agree(nodes[i], a.children[i], short_group.children[i - 1], b.children[i - 1])
    }

    prove every i in 0..gap {
      rollups_agree(nodes[i], a.children[i], short_group.children[i], b.children[i])
    }

    categories_agree(
      group,
      if gap < nodes.size { without_child(group, a, gap) } else { a },
      short_group,
      b,
    )
  }
}

spec fn without_child(group: Category, rollup: Rollup, index: Int) -> Rollup {
  require follows_category_rules(group, rollup), 0 <= index < rollup.children.size
  require rollup.children[index].part.score is none

  claim follows_category_rules(group, result)
  claim result.part == rollup.part and result.children == rollup.children.without(index)
  claim result.selection.mean_value() == rollup.selection.mean_value()

  unfold follows_category_rules(group, rollup)
  selection = rollup.selection
  shorter = Rollup { ..rollup, children: rollup.children.without(index) }
  prove parts_of(shorter) == parts_of(rollup).without(index)
  if selection.mean_value() is none { return shorter }

  mean.uncounted_part_is_ignored(
    parts_of(rollup),
    group.drop_lowest,
    selection.is_kept,
    selection.mean_value(),
    index,
  )
  Rollup { ..shorter, selection: selection.without(index) }
}

proof fn categories_agree(a_group: Category, a: Rollup, b_group: Category, b: Rollup) {
  require a_group.drop_lowest == b_group.drop_lowest, a_group.cap == b_group.cap
  require follows_category_rules(a_group, a), follows_category_rules(b_group, b)
  require a.part.weight == b.part.weight, a.children.size == b.children.size
  require every i, child in a.children { child.part.agrees_with(b.children[i].part) }

  claim a.part.agrees_with(b.part) and a.selection.mean_value() == b.selection.mean_value()

  mean.same_parts_give_same_mean(
    a_group.drop_lowest,
    parts_of(a),
    a.selection,
    parts_of(b),
    b.selection,
  )
}

proof fn lines_agree(
  excusal: Excusal,
  full: Node,
  a: Rollup,
  a_lines: Map<Text, Line>,
  short: Node,
  b: Rollup,
  b_lines: Map<Text, Line>,
) {
  require excusal.pairs(full, a, short, b), not excusal.outlook.may_excuse
  require is_reported(full, a, a_lines), is_reported(short, b, b_lines)
  require has_same_place(a_lines[full.name], b_lines[short.name])

  claim every name in names_in(short) { is_same_line(a_lines.get(name), b_lines.get(name)) }

  excused_item_is_ignored(excusal, full, a, short, b)
  prove is_same_line(a_lines.get(short.name), b_lines.get(short.name))
  if full.kind is :category(group) and short.kind is :category(short_group) {
    nodes = group.children
    gap = gap_in(nodes, short_group.children, excusal.name)
    children_pair_up(excusal, full, a, short, b)
    drops_agree(excusal, full, a, short, b)
    prove every i, child in short_group.children {
      every name in names_in(child) { is_same_line(a_lines.get(name), b_lines.get(name)) }
    } by {
      at = skipping(gap, i)
      prove is_placed(a_lines.get(nodes[at].name), a_lines[full.name], a, at)
      prove is_placed(b_lines.get(child.name), b_lines[short.name], b, i)
      excused_item_is_ignored(excusal, nodes[at], a.children[at], child, b.children[i])
      lines_agree(excusal, nodes[at], a.children[at], a_lines, child, b.children[i], b_lines)
    }

    names_come_from_children(short_group.children, short_group.children.size)
  }
}

proof fn drops_agree(excusal: Excusal, full: Node, a: Rollup, short: Node, b: Rollup) {
  spec gap = gap_in(children_of(full), children_of(short), excusal.name)

  require excusal.pairs(full, a, short, b),
    not excusal.outlook.may_excuse,
    full.kind is :category(_)

  claim a.selection.totals.weight.value() == b.selection.totals.weight.value()
  claim every i, is_kept in b.selection.is_kept {
    a.selection.is_kept.get(skipping(gap, i)) == is_kept
  }

  :category(group) = full.kind else never
  children_pair_up(excusal, full, a, short, b)
  rollup_has_no_options(full, Run { entries: excusal.full, outlook: excusal.outlook }, a)
  rollup_has_no_options(short, Run { entries: excusal.short, outlook: excusal.outlook }, b)
  prove every i, child in b.children {
    a.children[skipping(gap, i)].part.agrees_with(child.part)
  } by {
    at = skipping(gap, i)
    excused_item_is_ignored(
      excusal,
      group.children[at],
      a.children[at],
      children_of(short)[i],
      child,
    )
  }

  if gap < group.children.size {
    mean.drops_ignore_part(parts_of(a), group.drop_lowest, a.selection, gap)
    mean.same_parts_give_same_drops(
      group.drop_lowest,
      parts_of(a).without(gap),
      a.selection.without(gap),
      parts_of(b),
      b.selection,
    )
  } else {
    mean.same_parts_give_same_drops(
      group.drop_lowest,
      parts_of(a),
      a.selection,
      parts_of(b),
      b.selection,
    )
  }
}

proof fn points_reach_alike(
  full: Scorecard,
  short: Scorecard,
  name: Text,
  asked: Text,
  points: Integer,
  target: Fraction,
  others: Assumption,
) {
  require omits_excused(full, short, name), asked != name
  require full.reaches_with(asked, points, target, others) returns _
  require short.reaches_with(asked, points, target, others) returns _

  claim full.reaches_with(asked, points, target, others)
    == short.reaches_with(asked, points, target, others)

  excused_is_as_if_unlisted(
    full.with_points(asked, points),
    short.with_points(asked, points),
    name,
    others,
    target,
  )
}
