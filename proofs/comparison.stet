// If no item does better in one run than in another, then no category does either.

part of scorecard

// This is `Part.is_at_most`, for an item's points.
spec fn entry_is_at_most(
  low: Entry,
  low_outlook: Outlook,
  high: Entry,
  high_outlook: Outlook,
) -> Bool {
  low_points = points_of(low, low_outlook.pending)
  high_points = points_of(high, high_outlook.pending)
  low.scale == high.scale
    and not (low_outlook.may_excuse and low.mark is :pending)
    and (low_points else integer(0)).at_most(high_points else integer(0))
    and (low_points is not none
      or high_points is none
      or (high_outlook.may_excuse and high.mark is :pending))
}

spec fn Run.is_at_most(self, other: Run) -> Bool {
  every name, low in @entries {
    if other.entries.get(name) is some(high) {
      entry_is_at_most(low, @outlook, high, other.outlook)
    }
  }
}

// Every item that has a score in this run has one in `other`.
spec fn Run.loses_no_score(self, other: Run) -> Bool {
  every name, low in @entries {
    if other.entries.get(name) is some(high) and points_of(low, @outlook.pending) is not none {
      points_of(high, other.outlook.pending) is not none
    }
  }
}

spec fn parts_compare(lower: Run, low: Part?, higher: Run, high: Part?) -> Bool {
  low_part = low else return high is none
  high is some(high_part)
    and low_part.is_at_most(high_part)
    and (low_part.score is none or high_part.score is not none or not lower.loses_no_score(higher))
}

proof fn cards_compare(
  worse: Scorecard,
  low_outlook: Outlook,
  better: Scorecard,
  high_outlook: Outlook,
) {
  spec lower = Run { entries: worse.entries, outlook: low_outlook }
  spec higher = Run { entries: better.entries, outlook: high_outlook }
  spec low = roll_up(worse.root, worse.entries, low_outlook)
  spec high = roll_up(better.root, better.entries, high_outlook)

  require worse.root == better.root, lower.is_at_most(higher)
  require roll_up(worse.root, worse.entries, low_outlook) returns _
  require roll_up(better.root, better.entries, high_outlook) returns _

  claim parts_compare(lower, low.part, higher, high.part)
  claim every name: Text {
    if is_missed(better.root, high, name) { is_missed(worse.root, low, name) }
  }

  runs_compare(worse.root, lower, low, higher, high)
}

proof fn runs_compare(node: Node, lower: Run, low: Rollup, higher: Run, high: Rollup) {
  require lower.is_at_most(higher)
  require follows_rules(node, lower.entries, lower.outlook, low)
  require follows_rules(node, higher.entries, higher.outlook, high)

  claim parts_compare(lower, low.part, higher, high.part)
  claim every name: Text {
    parts_compare(lower, part_named(node, low, name), higher, part_named(node, high, name))
  }

  claim every name: Text {
    if is_missed(node, high, name) { is_missed(node, low, name) }
  }

  if node.kind is :category(group) {
    children_compare(
      group.children, lower, low.children, higher, high.children, group.children.size,
    )
    categories_compare(group, low, high)
  } else {
    items_compare(
      lower.entries[node.name],
      lower.outlook,
      low.part,
      higher.entries[node.name],
      higher.outlook,
      high.part,
    )
  }
}

proof fn children_compare(
  nodes: [Node],
  lower: Run,
  low: [Rollup],
  higher: Run,
  high: [Rollup],
  end: Int,
) {
  require lower.is_at_most(higher),
    low.size == nodes.size,
    high.size == nodes.size,
    0 <= end <= nodes.size
  require every i, node in nodes {
    follows_rules(node, lower.entries, lower.outlook, low[i])
      and follows_rules(node, higher.entries, higher.outlook, high[i])
  }

  claim every i in 0..end { parts_compare(lower, low[i].part, higher, high[i].part) }
  claim every name: Text {
    parts_compare(
      lower,
      part_among(nodes, low, name, end),
      higher,
      part_among(nodes, high, name, end),
    )
  }

  claim every i in 0..end {
    every name: Text {
      if is_missed(nodes[i], high[i], name) { is_missed(nodes[i], low[i], name) }
    }
  }

  if end > 0 {
    children_compare(nodes, lower, low, higher, high, end - 1)
    runs_compare(nodes[end - 1], lower, low[end - 1], higher, high[end - 1])
  }
}

proof fn items_compare(
  low_entry: Entry,
  low_outlook: Outlook,
  low: Part,
  high_entry: Entry,
  high_outlook: Outlook,
  high: Part,
) {
  require entry_is_at_most(low_entry, low_outlook, high_entry, high_outlook),
    low.weight == high.weight
  require follows_item_rules(low_entry, low_outlook, low),
    follows_item_rules(high_entry, high_outlook, high)

  claim low.is_at_most(high)
  claim (low.score is none) == (points_of(low_entry, low_outlook.pending) is none)
  claim (high.score is none) == (points_of(high_entry, high_outlook.pending) is none)

  out_of = low_entry.scale.out_of.value()
  low_points = points_of(low_entry, low_outlook.pending) else integer(0)
  high_points = points_of(high_entry, high_outlook.pending) else integer(0)
  rational.identities(out_of)
  rational.times_undoes_over(high_points, out_of)
  rational.over_keeps_order(low_points, out_of, mean.value_of(high.score))
  rational.over_keeps_order(high_points, out_of, integer(0))
}

proof fn categories_compare(group: Category, low: Rollup, high: Rollup) {
  require follows_category_rules(group, low), follows_category_rules(group, high)
  require low.part.weight == high.part.weight, low.children.size == high.children.size
  require every i, child in low.children { child.part.is_at_most(high.children[i].part) }

  claim low.part.is_at_most(high.part)
  claim (low.part.score is none) == every child in low.children { not child.part.is_counted() }
  claim (high.part.score is none) == every child in high.children { not child.part.is_counted() }

  // This keeps the search short.
  unfold follows_category_rules(group, high)
  mean.better_parts_give_better_mean(
    group.drop_lowest,
    parts_of(low),
    low.selection.is_kept,
    low.selection.mean_value(),
    parts_of(high),
    high.selection.is_kept,
    high.selection.mean_value(),
  )
}
