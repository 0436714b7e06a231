// Adding lines to the results leaves those that were right as they are.

part of scorecard

spec fn is_within(fewer: Map<Text, Line>, more: Map<Text, Line>) -> Bool {
  every name, line in fewer { more.get(name) == line }
}

proof fn children_stay_reported(
  nodes: [Node],
  rollups: [Rollup],
  fewer: Map<Text, Line>,
  more: Map<Text, Line>,
  end: Int,
) {
  require is_within(fewer, more), 0 <= end <= nodes.size, end <= rollups.size

  claim every i in 0..end {
    if is_reported(nodes[i], rollups[i], fewer) { is_reported(nodes[i], rollups[i], more) }
  } by {
    stays_reported(nodes[i], rollups[i], fewer, more)
  }
}

proof fn stays_reported(node: Node, rollup: Rollup, fewer: Map<Text, Line>, more: Map<Text, Line>) {
  require is_within(fewer, more), is_reported(node, rollup, fewer)

  claim is_reported(node, rollup, more)

  // The node's own line is still there, and so by induction are those below it.
  if node.kind is :category(group) {
    children_stay_reported(group.children, rollup.children, fewer, more, group.children.size)
  }
}
