// What a scorecard reports.

part of scorecard

pub data Results {
  // The final score, where 1 is 100%. It's none if no item counts.
  score: Fraction?,
  // The names of the categories and items that are below their minimums, even if they're dropped.
  missed_minimums: List<Text>,
  // Every category and item by name, in the order that they were described.
  lines: Map<Text, Line>,
}

// Whether the final score is at least `target`, and every minimum is met. A missed minimum doesn't
// lower the score, so use this to decide a pass or a grade.
pub fn Results.reaches(self, target: Fraction) -> Bool {
  claim result
    == (@missed_minimums.size == 0 and @score is some(got) and target.value().at_most(got.value()))

  @missed_minimums.is_empty() and @score is some(score) and not score.is_below(target)
}

pub data Line {
  // The root's depth is 0.
  depth: Int,
  is_item: Bool,
  // It's none for an item that's excused or left out, and for a category where nothing counts.
  score: Fraction?,
  // Its share of the final score after excusals and drops, leaving caps aside. The items' shares
  // add up to 1, unless there's no final score.
  effective_weight: Fraction,
  // Whether its own category dropped it as one of the lowest.
  is_dropped: Bool,
  // Whether its cap lowered its score.
  is_capped: Bool,
}

// What can still happen, as each pending item gets a score or is excused.
pub data Range {
  // The lowest and the highest final scores. Each of them can be had.
  worst: Fraction,
  best: Fraction,
  // The minimums that may end up missed, including the lost ones.
  minimums_at_risk: List<Text>,
  // The minimums that will be missed whatever happens.
  minimums_lost: List<Text>,
}

// What a node's line takes from the categories above it.
type Place { depth: Int, effective_weight: Fraction, is_dropped: Bool }

spec fn Place.holds(self, line: Line) -> Bool {
  line.depth == @depth
    and line.effective_weight == @effective_weight
    and line.is_dropped == @is_dropped
}

fn results_of(root: Node, rollup: Rollup) -> Results {
  proved require has_unique_names(root)

  var lines = Map<Text, Line>()
  effective_weight = whole(if rollup.part.score is none { 0 } else { 1 })
  add_lines(root, rollup, Place { depth: 0, effective_weight, is_dropped: false }, edit lines)
  Results { score: rollup.part.score, missed_minimums: missed_minimums(root, rollup), lines }
}

fn add_lines(node: Node, rollup: Rollup, place: Place, edit lines: Map<Text, Line>) {
  spec listed = (old lines).keys() + names_in(node)

  proved require (lines.keys() + names_in(node)).all_distinct(name => name)

  claim lines.keys() == listed and is_within(old lines, lines)
  claim is_reported(node, rollup, lines) and place.holds(lines[node.name])
  claim every name: Text {
    shows(part_named(node, rollup, name), (old lines).get(name), lines.get(name))
  }

  lines[node.name] = Line {
    depth: place.depth,
    is_item: node.kind is :item(_),
    score: rollup.part.score,
    effective_weight: place.effective_weight,
    is_dropped: place.is_dropped,
    is_capped: rollup.is_capped,
  }

  :category(group) = node.kind else return
  spec above = lines
  for index, child_node in group.children {
    invariant lines.keys() == above.keys() + names_among(group.children, index)
    invariant is_within(above, lines)
    invariant every i in 0..index {
      i < rollup.children.size
        and is_reported(group.children[i], rollup.children[i], lines)
        and is_placed(lines.get(group.children[i].name), above[node.name], rollup, i)
    }

    invariant every name: Text {
      shows(
        part_among(group.children, rollup.children, name, index),
        above.get(name),
        lines.get(name),
      )
    }

    child = rollup.children[index]
    is_kept = rollup.selection.is_kept[index]
    share = if is_kept { child.part.weight.div(rollup.selection.totals.weight) } else { whole(0) }
    child_place = Place {
      depth: place.depth + 1,
      effective_weight: place.effective_weight.mul(share),
      is_dropped: child.part.counts() and not is_kept,
    }

    spec earlier = lines
    proof names_start_with(group.children, index + 1, group.children.size)
    prove (lines.keys() + names_in(child_node)).is_prefix_of(listed)
    add_lines(child_node, child, child_place, edit lines)
    proof children_stay_reported(group.children, rollup.children, earlier, lines, index)
  }
}
