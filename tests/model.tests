// Compares the package with a slow, plain version. The two share only Fraction.

import scorecard { Assumption }
import scorecard/fraction { Fraction, whole }
import ./samples { Group, Recipe, Sample }

fn score_of(sample: Sample, pending: Assumption) -> Fraction? {
  match sample.shape {
    :group(group) => group_score(group, pending)
    :leaf(leaf) => match (leaf.mark, pending) {
      (:scored(points), _) => points.div(leaf.out_of)
      (:excused, _) | (:pending, :left_out) => none
      (:pending, :zero) => whole(0)
      (:pending, :maximum) => leaf.most_points().div(leaf.out_of)
    }
  }
}

data Weighted { weight: Fraction, score: Fraction }

fn group_score(group: Group, pending: Assumption) -> Fraction? {
  var left = List<Weighted>()
  for child in group.children {
    if score_of(child, pending) is some(score) {
      left.push(Weighted { weight: child.weight, score })
    }
  }

  for _ in 0..group.drop_lowest {
    if left.size <= 1 { break }
    lowest = left.find_where(a => not left.any(b => b.score.is_below(a.score)))
    _ = left.remove(lowest else panic("some score is the lowest"))
  }

  var total_weight = whole(0), score = whole(0)
  for child in left { total_weight = total_weight.add(child.weight) }
  if total_weight == whole(0) { return none }
  for child in left {
    score = score.add(child.weight.div(total_weight).mul(child.score))
  }

  if group.cap is some(cap) and cap.is_below(score) { cap } else { score }
}

fn all_nodes(sample: Sample) -> List<Sample> {
  var nodes: List<Sample> = [sample]
  if sample.shape is :group(group) { nodes.append(group.children.flat_map(all_nodes)) }
  nodes
}

test "every score and missed minimum matches the plain version" (recipe: Recipe) {
  sample = recipe.sample()
  for pending in Assumption.all {
    results = sample.card().results(pending)
    var missed = List<Text>()
    for node in all_nodes(sample) {
      expected = score_of(node, pending)
      expect results.lines[node.name].score == expected
      if expected is some(score) and node.minimum is some(minimum) and score.is_below(minimum) {
        missed.push(node.name)
      }
    }

    expect results.score == score_of(sample, pending)
    expect results.missed_minimums == missed
  }
}
