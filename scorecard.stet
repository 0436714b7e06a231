// Rolls scores up a tree of weights, caps and drop-the-lowest rules, in exact fractions.
//
// Describe the tree with `category` and `item`, give it to `Scorecard.new`, and mark its items.

pub module

part parts/outline, parts/problem, parts/marks, parts/rollup, parts/results, parts/needed
part parts/levels, parts/plan
part parts/rules, parts/line_rules, parts/plan_rules
part guarantees/excusal, guarantees/minimums, guarantees/needed, guarantees/plans, guarantees/points
part guarantees/raising, guarantees/range, guarantees/terms, guarantees/weights
part proofs/comparison, proofs/excusal, proofs/goals, proofs/levels, proofs/lines, proofs/minimums
part proofs/names, proofs/needed, proofs/points, proofs/rollup, proofs/scales, proofs/weights

import big { Integer }
import ./fraction { Amount, Fraction, whole }
import ./mean { Part, Selection, Side, drops_some_keeps_several }
import ./pieces { Actual, Child, Piece, Span, Trend }
import ./rational { Rational, integer }

pub type Scorecard { root: Node, entries: Entries }
  claim has_unique_names(@root)
  claim every name: Text { @entries.get(name)?.scale == scale_named(@root, name) }

// Every item starts out pending. Items and categories are found by name, so no two may share one.
pub fn Scorecard.new(take root: Node) -> Scorecard fails Problem {
  claim succeeds == has_unique_names(old root)
  claim if succeeds {
    result.root == old root and every _, entry in result.entries { entry.mark is :pending }
  }

  var names = Set<Text>(), entries = Entries()
  register(root, edit names, edit entries)
  Scorecard { root, entries }
}

fn register(node: Node, edit names: Set<Text>, edit entries: Entries) fails Problem {
  spec listed = (old names).keys() + names_in(node)

  claim succeeds == listed.all_distinct(name => name)
  claim if succeeds { names.keys() == listed }
  claim if succeeds {
    every name: Text {
      is_entered(scale_named(node, name), (old entries).get(name), entries.get(name))
    }
  }

  if names.has(node.name) { fail Problem { name: node.name, reason: :duplicate_name } }
  names.add(node.name)

  match node.kind {
    :item(scale) => entries[node.name] = Entry { scale, mark: :pending }
    :category(group) => for index, child in group.children {
      invariant names.keys()
        == (old names).keys() + [node.name] + names_among(group.children, index)
      invariant every name: Text {
        is_entered(
          scale_among(group.children, name, index),
          (old entries).get(name),
          entries.get(name),
        )
      }

      proof names_start_with(group.children, index + 1, group.children.size)
      prove (names.keys() + names_in(child)).is_prefix_of(listed)
      register(child, edit names, edit entries)
    }
  }
}

// Replaces an item's mark. Points have to be from 0 to the item's `out_of` plus its `bonus`.
pub fn Scorecard.mark(edit self, name: Str, take mark: Mark) fails Problem {
  claim follows_marking_rules(old self, name, old mark, succeeds, self)

  edit entry = @entries.get(name) else fail Problem { name, reason: :unknown_item }
  if not entry.scale.allows(mark) { fail Problem { name, reason: :points_out_of_range } }
  entry.mark = mark
}

// Short for `mark(name, :scored(points))`.
pub fn Scorecard.score(edit self, name: Str, points: any Amount) fails Problem {
  claim follows_marking_rules(old self, name, :scored(points.to_fraction()), succeeds, self)

  @mark(name, :scored(points.to_fraction()))
}

// Short for `mark(name, :excused)`.
pub fn Scorecard.excuse(edit self, name: Str) fails Problem {
  claim follows_marking_rules(old self, name, :excused, succeeds, self)

  @mark(name, :excused)
}

// Returns none if there's no such item.
pub fn Scorecard.mark_of(self, name: Str) -> Mark? { @entries.get(name)?.mark }

// Scores every category and item, with the pending items treated as `pending` says.
pub fn Scorecard.results(self, pending: Assumption) -> Results {
  spec rollup = roll_up(@root, @entries, Outlook { pending })

  claim result.score == rollup.part.score
  claim every name: Text {
    result.missed_minimums.has(name) == is_missed(@root, rollup, name)
  }

  claim follows_line_rules(@root, rollup, result.lines)

  results_of(@root, roll_up(@root, @entries, Outlook { pending }))
}

// Returns the worst and best final results that are still possible, or none if no item can count.
pub fn Scorecard.range(self) -> Range? {
  worst = roll_up(@root, @entries, at_worst)
  best = roll_up(@root, @entries, at_best)
  Range {
    worst: try worst.part.score,
    best: try best.part.score,
    minimums_at_risk: missed_minimums(@root, worst),
    minimums_lost: missed_minimums(@root, best),
  }
}
