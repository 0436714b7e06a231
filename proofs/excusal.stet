// Taking an excused item out of the tree changes no score above it.

part of scorecard

spec fn parts_agree(a: Part, b: Part) -> Bool { a.is_at_most(b) and b.is_at_most(a) }

proof fn excused_item_is_ignored(
  name: Text,
  full: Node,
  full_run: Run,
  full_rollup: Rollup,
  short: Node,
  short_run: Run,
  short_rollup: Rollup,
) {
  require omits(full, short, name), full_run.entries.get(name)?.mark == :excused
  require full_run.is_at_most(short_run), short_run.is_at_most(full_run)
  require follows_rules(full, full_run.entries, full_run.outlook, full_rollup)
  require follows_rules(short, short_run.entries, short_run.outlook, short_rollup)

  claim parts_agree(full_rollup.part, short_rollup.part)

  if full.kind is :category(group) and short.kind is :category(short_group) {
    nodes = group.children
    short_nodes = short_group.children
    rollups = full_rollup.children
    short_rollups = short_rollup.children
    index =
      range_list(0, nodes.size).find_where(i => omits_at(nodes, short_nodes, name, i)) else never

    if short_nodes.size == nodes.size {
      excused_item_is_ignored(
        name,
        nodes[index],
        full_run,
        rollups[index],
        short_nodes[index],
        short_run,
        short_rollups[index],
      )
      prove every i in 0..nodes.size {
        if i != index { parts_agree(rollups[i].part, short_rollups[i].part) }
      } by {
        runs_agree(nodes[i], full_run, rollups[i], short_run, short_rollups[i])
      }

      categories_agree(group, full_rollup, short_group, short_rollup)
    } else {
      prove follows_rules(nodes[index], full_run.entries, full_run.outlook, rollups[index])
      prove every i in 0..short_nodes.size {
        parts_agree(rollups.without(index)[i].part, short_rollups[i].part)
      } by {
        runs_agree(
          short_nodes[i],
          full_run,
          rollups[if i < index { i } else { i + 1 }],
          short_run,
          short_rollups[i],
        )
      }

      categories_agree(group, without_child(group, full_rollup, index), short_group, short_rollup)
    }
  }
}

spec fn without_child(group: Category, rollup: Rollup, index: Int) -> Rollup {
  require follows_category_rules(group, rollup), 0 <= index < rollup.children.size
  require rollup.children[index].part.score is none

  claim follows_category_rules(group, result)
  claim result.part == rollup.part and result.children == rollup.children.without(index)

  unfold follows_category_rules(group, rollup)
  selection = rollup.selection
  shorter = Rollup { ..rollup, children: rollup.children.without(index) }
  prove parts_of(shorter) == parts_of(rollup).without(index)
  if selection.mean_value() is none { return shorter }

  mean.uncounted_part_is_ignored(
    parts_of(rollup),
    group.drop_lowest,
    selection.is_kept,
    selection.mean_value(),
    index,
  )
  Rollup {
    ..shorter,
    selection: Selection { ..selection, is_kept: selection.is_kept.without(index) },
  }
}

proof fn runs_agree(node: Node, a_run: Run, a: Rollup, b_run: Run, b: Rollup) {
  require a_run.is_at_most(b_run), b_run.is_at_most(a_run)
  require follows_rules(node, a_run.entries, a_run.outlook, a)
  require follows_rules(node, b_run.entries, b_run.outlook, b)

  claim parts_agree(a.part, b.part)

  runs_compare(node, a_run, a, b_run, b)
  runs_compare(node, b_run, b, a_run, a)
}

proof fn categories_agree(a_group: Category, a: Rollup, b_group: Category, b: Rollup) {
  require a_group.drop_lowest == b_group.drop_lowest, a_group.cap == b_group.cap
  require follows_category_rules(a_group, a), follows_category_rules(b_group, b)
  require a.part.weight == b.part.weight, a.children.size == b.children.size
  require every i, child in a.children { parts_agree(child.part, b.children[i].part) }

  claim parts_agree(a.part, b.part)

  categories_compare(a_group, a, b)
  categories_compare(a_group, b, a)
}
