// What the other proofs need to know about any rollup.

part of scorecard

// What `roll_up` is given besides the node.
spec data Run { entries: Entries, outlook: Outlook }

// Unless pending items may be excused, every score has to count, so a category follows the
// drop rule.
proof fn rollup_has_no_options(node: Node, run: Run, rollup: Rollup) {
  require follows_rules(node, run.entries, run.outlook, rollup), not run.outlook.may_excuse

  claim rollup.part.score is none or not rollup.part.is_optional
  claim if node.kind is :category(group) {
    rollup.selection.follows_drop_rule(parts_of(rollup), group.drop_lowest)
  }

  if node.kind is :category(group) {
    prove every i in 0..group.children.size {
      rollup.children[i].part.score is none or not rollup.children[i].part.is_optional
    } by {
      rollup_has_no_options(group.children[i], run, rollup.children[i])
    }
  }
}
