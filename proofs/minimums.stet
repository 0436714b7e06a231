// No minimum is above 100% or its own cap, so a score that misses one is below both.

part of scorecard

proof fn missed_line_falls_short(
  node: Node,
  run: Run,
  rollup: Rollup,
  lines: Map<Text, Line>,
  name: Text,
) {
  require follows_rules(node, run.entries, run.outlook, rollup)
  require is_reported(node, rollup, lines), is_missed(node, rollup, name)

  claim falls_short(lines.get(name))

  if node.kind is :category(group) {
    prove every i, child in group.children {
      if is_missed(child, rollup.children[i], name) { falls_short(lines.get(name)) }
    } by {
      missed_line_falls_short(child, run, rollup.children[i], lines, name)
    }
  }
}
