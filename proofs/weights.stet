// Each category hands all of its effective weight down to the children that it keeps.

part of scorecard

proof fn weight_is_handed_down(node: Node, run: Run, rollup: Rollup, lines: Map<Text, Line>) {
  require follows_rules(node, run.entries, run.outlook, rollup), not run.outlook.may_excuse
  require is_reported(node, rollup, lines), has_fair_weight(lines[node.name])

  claim weight_of_items(lines, names_in(node)) == lines[node.name].effective_weight.value()
  claim have_fair_weights(lines, names_in(node))

  own = lines[node.name].effective_weight.value()
  rational.identities(own)
  if node.kind is :category(group) {
    size = group.children.size
    total = rollup.selection.totals.weight.value()
    rollup_has_no_options(node, run, rollup)
    children_share_weight(group.children, run, rollup, lines[node.name], lines, size)
    item_weights_join(lines, [node.name], names_among(group.children, size))
    mean.weight_is_positive(parts_of(rollup), rollup.selection.is_kept, size)
    if total.is_positive() {
      rational.times_undoes_over(own, total)
    } else {
      prove rollup.part.score is none
    }
  }
}

proof fn children_share_weight(
  nodes: [Node],
  run: Run,
  rollup: Rollup,
  parent: Line,
  lines: Map<Text, Line>,
  end: Int,
) {
  spec parts = parts_of(rollup)
  spec kept = rollup.selection.is_kept
  spec unit = parent.effective_weight.value().over(rollup.selection.totals.weight.value())

  require 0 <= end <= nodes.size, rollup.children.size == nodes.size, not run.outlook.may_excuse
  require rollup.selection.adds_up(parts), has_fair_weight(parent)
  require every i, node in nodes {
    follows_rules(node, run.entries, run.outlook, rollup.children[i])
      and is_reported(node, rollup.children[i], lines)
      and is_placed(lines.get(node.name), parent, rollup, i)
  }

  claim weight_of_items(lines, names_among(nodes, end))
    == unit.times(mean.total_weight(parts, kept, end))
  claim have_fair_weights(lines, names_among(nodes, end))

  rational.identities(unit)
  if end > 0 {
    last = end - 1
    earlier = mean.total_weight(parts, kept, last)
    weight = parts[last].weight.value()
    if kept[last] {
      mean.weight_is_positive(parts, kept, parts.size)
      rational.share_by_units(
        parent.effective_weight.value(),
        weight,
        rollup.selection.totals.weight.value(),
      )
      rational.times_distributes(unit, earlier, weight)
    } else {
      rational.identities(parent.effective_weight.value())
      rational.identities(unit.times(earlier))
    }

    children_share_weight(nodes, run, rollup, parent, lines, last)
    weight_is_handed_down(nodes[last], run, rollup.children[last], lines)
    item_weights_join(lines, names_among(nodes, last), names_in(nodes[last]))
  }
}

spec fn have_fair_weights(lines: Map<Text, Line>, names: [Text]) -> Bool {
  every name in names { lines.get(name) is some(line) and has_fair_weight(line) }
}

proof fn item_weights_join(lines: Map<Text, Line>, first: [Text], second: [Text]) {
  claim weight_of_items(lines, first + second)
    == weight_of_items(lines, first).plus(weight_of_items(lines, second))

  rational.identities(weight_of_items(lines, first))
  if second.last() is some(last) {
    earlier = second[..second.size - 1]
    item_weights_join(lines, first, earlier)
    rational.plus_associates(
      weight_of_items(lines, first),
      weight_of_items(lines, earlier),
      mean.value_of(lines.get(last)?.effective_weight),
    )
  }
}
