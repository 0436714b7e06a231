// Compares the package with a slow, plain version. The two share only Fraction.

import scorecard { Assumption, Line }
import scorecard/fraction { Fraction, whole }
import ./samples { Group, Leaf, Recipe, Sample }

fn score_of(sample: Sample, pending: Assumption) -> Fraction? {
  match sample.shape {
    :group(group) => group_score(group, pending)
    :leaf(leaf) => points_of(leaf, pending)?.div(leaf.out_of)
  }
}

fn points_of(leaf: Leaf, pending: Assumption) -> Fraction? {
  match (leaf.mark, pending) {
    (:scored(points), _) => points
    (:excused, _) | (:pending, :left_out) => none
    (:pending, :zero) => whole(0)
    (:pending, :maximum) => leaf.most_points()
  }
}

data Weighted { name: Text, weight: Fraction, score: Fraction }

// The children that count, as those that are kept and those that are dropped.
fn split_children(group: Group, pending: Assumption) -> (List<Weighted>, List<Weighted>) {
  var kept = List<Weighted>(), dropped = List<Weighted>()
  for child in group.children {
    if child.weight != whole(0) and score_of(child, pending) is some(score) {
      kept.push(Weighted { name: child.name, weight: child.weight, score })
    }
  }

  for _ in 0..group.drop_lowest {
    if kept.size <= 1 { break }
    lowest = kept.find_last_where(a => not kept.any(b => b.score.is_below(a.score)))
    dropped.push(kept.remove(lowest else panic("some score is the lowest")))
  }

  (kept, dropped)
}

fn share_of(name: Str, kept: [Weighted]) -> Fraction {
  own = kept.first_where(child => child.name == name) else return whole(0)
  var total = whole(0)
  for child in kept { total = total.add(child.weight) }
  own.weight.div(total)
}

fn mean_of(kept: [Weighted]) -> Fraction? {
  if kept.is_empty() { return none }
  var score = whole(0)
  for child in kept {
    score = score.add(share_of(child.name, kept).mul(child.score))
  }

  score
}

// The points earned and the points possible on the items that are kept.
fn totals_of(group: Group, kept: [Weighted], pending: Assumption) -> (Fraction, Fraction) {
  var earned = whole(0), possible = whole(0)
  for child in group.children {
    if not kept.any(other => other.name == child.name) { continue }
    :leaf(leaf) = child.shape else panic("only items count by points")
    points = points_of(leaf, pending) else panic("an item that's kept has points")
    earned = earned.add(child.weight.mul(points))
    possible = possible.add(child.weight.mul(leaf.out_of))
  }

  (earned, possible)
}

fn share_in(group: Group, name: Str, kept: [Weighted], pending: Assumption) -> Fraction {
  if not group.by_points or kept.is_empty() { return share_of(name, kept) }
  (_, own) = totals_of(group, kept.filter(child => child.name == name), pending)
  (_, possible) = totals_of(group, kept, pending)
  own.div(possible)
}

fn uncapped_score(group: Group, kept: [Weighted], pending: Assumption) -> Fraction? {
  if not group.by_points or kept.is_empty() { return mean_of(kept) }
  (earned, possible) = totals_of(group, kept, pending)
  earned.div(possible)
}

fn group_score(group: Group, pending: Assumption) -> Fraction? {
  (kept, _) = split_children(group, pending)
  score = try uncapped_score(group, kept, pending)
  if group.cap is some(cap) and cap.is_below(score) { cap } else { score }
}

fn all_nodes(sample: Sample) -> List<Sample> {
  var nodes: List<Sample> = [sample]
  if sample.shape is :group(group) { nodes.append(group.children.flat_map(all_nodes)) }
  nodes
}

test "every score and missed minimum matches the plain version" (recipe: Recipe) {
  sample = recipe.sample()
  for pending in Assumption.all {
    results = sample.card().results(pending)
    var missed = List<Text>()
    for node in all_nodes(sample) {
      expected = score_of(node, pending)
      expect results.lines[node.name].score == expected
      if expected is some(score) and node.minimum is some(minimum) and score.is_below(minimum) {
        missed.push(node.name)
      }
    }

    expect results.score == score_of(sample, pending)
    expect results.missed_minimums == missed
  }
}

fn lines_of(
  sample: Sample,
  pending: Assumption,
  depth: Int,
  effective_weight: Fraction,
  is_dropped: Bool,
) -> List<(Text, Line)> {
  score = score_of(sample, pending)
  line = Line { depth, is_item: true, score, effective_weight, is_dropped, is_capped: false }
  :group(group) = sample.shape else return [(sample.name, line)]

  (kept, dropped) = split_children(group, pending)
  is_capped = score != uncapped_score(group, kept, pending)
  var lines: List<(Text, Line)> = [(sample.name, Line { ..line, is_item: false, is_capped })]
  for child in group.children {
    weight = effective_weight.mul(share_in(group, child.name, kept, pending))
    is_out = dropped.any(other => other.name == child.name)
    lines.append(lines_of(child, pending, depth + 1, weight, is_out))
  }

  lines
}

test "every field of every line matches the plain version" (recipe: Recipe) {
  sample = recipe.sample()
  for pending in Assumption.all {
    root_weight = whole(if score_of(sample, pending) is none { 0 } else { 1 })
    lines = sample.card().results(pending).lines.map((name, line) => (name, line))
    expect lines == lines_of(sample, pending, 0, root_weight, false)
  }
}
