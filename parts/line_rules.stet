// The rules for the lines of the results, which `Scorecard.results` claims to follow.

part of scorecard

spec fn follows_line_rules(root: Node, rollup: Rollup, lines: Map<Text, Line>) -> Bool {
  top = lines.get(root.name) else return false
  lines.keys() == names_in(root)
    and top.depth == 0
    and not top.is_dropped
    and top.effective_weight.value() == integer(if top.score is none { 0 } else { 1 })
    and is_reported(root, rollup, lines)
}

// `node` and all that's below it have the right lines, given its own depth and effective weight.
spec fn is_reported(node: Node, rollup: Rollup, lines: Map<Text, Line>) -> Bool {
  claim if result { lines.has(node.name) }

  line = lines.get(node.name) else return false
  line.score == rollup.part.score and line.is_capped == rollup.is_capped and match node.kind {
    :item(_) => line.is_item
    :category(group) => not line.is_item
      and rollup.children.size >= group.children.size
      and every i, child in group.children {
        is_reported(child, rollup.children[i], lines)
          and is_placed(lines.get(child.name), line, rollup, i)
      }
  }
}

// What the line of a category's child takes from its parent's line and rollup.
spec fn is_placed(child: Line?, parent: Line, rollup: Rollup, index: Int) -> Bool {
  line = child else return false
  part = rollup.children.get(index)?.part else return false
  is_kept = rollup.selection.is_kept.get(index) else return false
  share = if is_kept {
    part.weight.value().over(rollup.selection.totals.weight.value())
  } else {
    integer(0)
  }

  line.depth == parent.depth + 1
    and line.effective_weight.value() == parent.effective_weight.value().times(share)
    and line.is_dropped == (part.is_counted() and not is_kept)
}
