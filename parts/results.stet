// What a scorecard reports.

part of scorecard

pub data Results {
  // The final score, where 1 is 100%. It's none if no item counts.
  score: Fraction?,
  // Every category and item by name, in the order that they were described.
  lines: Map<Text, Line>,
}

pub data Line {
  // The root's depth is 0.
  depth: Int,
  is_item: Bool,
  // It's none for an item that's excused or left out, and for a category where nothing counts.
  score: Fraction?,
  // Whether its own category dropped it as one of the lowest.
  is_dropped: Bool,
  // Whether its cap lowered its score.
  is_capped: Bool,
}

// What a node's line takes from the categories above it.
type Place { depth: Int, is_dropped: Bool }

fn results_of(root: Node, rollup: Rollup) -> Results {
  var lines = Map<Text, Line>()
  add_lines(root, rollup, Place { depth: 0, is_dropped: false }, edit lines)
  Results { score: rollup.part.score, lines }
}

fn add_lines(node: Node, rollup: Rollup, place: Place, edit lines: Map<Text, Line>) {
  lines[node.name] = Line {
    depth: place.depth,
    is_item: node.kind is :item(_),
    score: rollup.part.score,
    is_dropped: place.is_dropped,
    is_capped: rollup.is_capped,
  }

  :category(group) = node.kind else return
  for index, child in rollup.children {
    is_kept = rollup.selection.is_kept[index]
    child_place = Place { depth: place.depth + 1, is_dropped: child.part.counts() and not is_kept }
    add_lines(group.children[index], child, child_place, edit lines)
  }
}
