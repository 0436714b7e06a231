// Why the pieces of a forecast give the real scores, and so the lowest levels.

part of scorecard

spec fn Forecast.levels(self) -> Levels {
  Levels { own: @own_level.value(), inner: @children.map(child => child.levels()) }
}

spec fn levels_of(forecasts: [Forecast]) -> [Levels] { forecasts.map(child => child.levels()) }

// Throughout the piece's span, the node scores on the same side of its trend as the pending items
// do of their shares.
spec fn traces(node: Node, entries: Entries, inner: [Levels], piece: Piece) -> Bool {
  opaque

  claim if result { integer(0).at_most(piece.span.from.value()) }

  integer(0).at_most(piece.span.from.value()) and every trial: Trial {
    if trial.fits(node, entries, inner) and piece.span.has(trial.level) {
      trial.is_bounded_by(piece.trend.value_at(trial.level))
    }
  }
}

spec fn is_piece_at(
  node: Node,
  entries: Entries,
  inner: [Levels],
  level: Rational,
  found: Piece?,
) -> Bool {
  piece = found else return has_no_score(node, entries, inner)
  traces(node, entries, inner, piece) and (piece.span.has(level) or not integer(0).at_most(level))
}

// This is `traces` for a node as its category sees it, with its own minimum's level in place.
spec fn Levels.stand_for(self, node: Node, entries: Entries, child: Child) -> Bool {
  opaque
  every trial: Trial {
    if trial.fits(node, entries, @inner) {
      every level: Rational {
        if trial.level == @reaching(node, level) and spans(child, level) {
          child.bounds(trial.side, level, trial.rollup.part)
        }
      }
    }
  }
}

spec fn spans(child: Child, level: Rational) -> Bool {
  piece = child.piece else return true
  piece.span.has(level)
}

spec fn is_child_at(
  node: Node,
  entries: Entries,
  levels: Levels,
  level: Rational,
  child: Child,
) -> Bool {
  child.weight == node.weight
    and (child.piece is none or child.weight.value().is_positive())
    and (spans(child, level) or not integer(0).at_most(level))
    and levels.stand_for(node, entries, child)
}

// Every piece that's known at or below `node` is right, and so is every level below it.
spec fn is_ready(node: Node, entries: Entries, forecast: Forecast) -> Bool {
  inner = levels_of(forecast.children)
  (every piece in forecast.known { traces(node, entries, inner, piece) })
    and (forecast.known.size > 0 or has_no_score(node, entries, inner))
    and are_ready(node, entries, forecast.children)
}

spec fn are_ready(node: Node, entries: Entries, forecasts: [Forecast]) -> Bool {
  :category(group) = node.kind else return true
  forecasts.size == group.children.size and every i, child in group.children {
    is_ready(child, entries, forecasts[i]) and forecasts[i].levels().is_right_for(child, entries)
  }
}

// Scores that are above the shares of one level are above those of a lower one, and the reverse.
proof fn looser_level_is_kept_to(
  node: Node,
  entries: Entries,
  inner: [Levels],
  side: Side,
  level: Rational,
  looser: Rational,
  marks: Entries,
) {
  require keeps_to(node, entries, inner, side, level, marks), side.holds(level, looser)

  claim keeps_to(node, entries, inner, side, looser, marks)

  if node.kind is :category(group) {
    prove every i, child in group.children {
      keeps_to(child, entries, inner[i].inner, side, inner[i].reaching(child, looser), marks)
    } by {
      looser_level_is_kept_to(
        child,
        entries,
        inner[i].inner,
        side,
        inner[i].reaching(child, level),
        inner[i].reaching(child, looser),
        marks,
      )
    }
  }
}

// A piece bounds the trials of looser levels than its own too.
proof fn piece_bounds_trial(
  node: Node,
  entries: Entries,
  inner: [Levels],
  piece: Piece,
  level: Rational,
  trial: Trial,
) {
  require traces(node, entries, inner, piece), piece.span.has(level)
  require trial.fits(node, entries, inner), trial.side.holds(trial.level, level)

  claim trial.is_bounded_by(piece.trend.value_at(level))

  looser_level_is_kept_to(node, entries, inner, trial.side, trial.level, level, trial.marks)
  prove Trial { ..trial, level }.fits(node, entries, inner)
}

proof fn level_is_lowest(
  node: Node,
  entries: Entries,
  inner: [Levels],
  piece: Piece,
  target: Rational,
) {
  require traces(node, entries, inner, piece)

  claim every level: Rational {
    if piece.rises_to(target, level)
        or (level == integer(0)
          and piece.span.has(level)
          and target.at_most(piece.trend.value_at(level))) {
      is_lowest_level(node, entries, inner, target, level)
    }
  } by {
    prove every trial: Trial {
      if trial.fits(node, entries, inner) { trial.bears_out(target, level) }
    } by {
      if trial.side is :above {
        if level.at_most(trial.level) {
          piece_bounds_trial(node, entries, inner, piece, level, trial)
        }
      } else if trial.level.at_most(level) {
        nearest = rational.greater(trial.level, piece.span.from.value())
        piece_bounds_trial(node, entries, inner, piece, nearest, trial)
      }
    }
  }
}

// The piece gives the item's score if that's marked, and its share if it's pending.
spec fn is_item_piece(entry: Entry, level: Rational, found: Piece?) -> Bool {
  piece = found else return entry.mark is :excused
  entry.mark is not :excused
    and integer(0).at_most(piece.span.from.value())
    and (piece.span.has(level) or not integer(0).at_most(level))
    and every other: Rational {
      if piece.span.has(other) {
        piece.trend.value_at(other)
          == if entry.mark is :scored(points) {
            points.value().over(entry.scale.out_of.value())
          } else {
            share_at(entry.scale, other)
          }
      }
    }
}

proof fn item_is_traced(
  node: Node,
  entries: Entries,
  inner: [Levels],
  level: Rational,
  found: Piece?,
) {
  require node.kind is :item(_)
  require entries.get(node.name) is some(entry) and is_item_piece(entry, level, found)

  claim is_piece_at(node, entries, inner, level, found)

  prove every trial: Trial {
    if trial.fits(node, entries, inner) {
      match found {
        none => trial.rollup.part.score is none
        some(piece) =>
          not piece.span.has(trial.level) or trial.is_bounded_by(piece.trend.value_at(trial.level))
      }
    }
  } by {
    unfold follows_item_rules(
      trial.marks[node.name],
      Outlook { pending: :left_out },
      trial.rollup.part,
    )
  }
}

spec fn stand_for_children(
  nodes: [Node],
  entries: Entries,
  inner: [Levels],
  children: [Child],
) -> Bool {
  inner.size == nodes.size
    and children.size == nodes.size
    and every i, node in nodes { inner[i].stand_for(node, entries, children[i]) }
}

proof fn children_bound_trial(
  node: Node,
  entries: Entries,
  inner: [Levels],
  children: [Child],
  trial: Trial,
) {
  require node.kind is :category(_), trial.fits(node, entries, inner)
  require stand_for_children(children_of(node), entries, inner, children)
  require every child in children { spans(child, trial.level) }

  claim trial.rollup.children.size == children.size
  claim every i, child in children {
    child.bounds(trial.side, trial.level, trial.rollup.children[i].part)
  } by {
    own = children_of(node)[i]
    unfold inner[i].stand_for(own, entries, child)
    part = Trial {
      ..trial,
      level: inner[i].reaching(own, trial.level),
      rollup: trial.rollup.children[i],
    }

    prove part.fits(own, entries, inner[i].inner)
  }
}

proof fn category_has_no_score(node: Node, entries: Entries, inner: [Levels], children: [Child]) {
  require node.kind is :category(_), stand_for_children(children_of(node), entries, inner, children)

  claim if every child in children { child.piece is none } {
    has_no_score(node, entries, inner)
  } by {
    :category(group) = node.kind else never
    prove every trial: Trial {
      if trial.fits(node, entries, inner) { trial.rollup.part.score is none }
    } by {
      children_bound_trial(node, entries, inner, children, trial)
      unfold follows_category_rules(group, trial.rollup)
    }
  }
}

// Throughout its span, `piece` is `uncapped` held to `cap`.
spec fn is_held_to(cap: Fraction?, uncapped: Piece, piece: Piece) -> Bool {
  piece.span.is_within(uncapped.span) and every level: Rational {
    if piece.span.has(level) {
      held_to(cap, uncapped.trend.value_at(level)) == piece.trend.value_at(level)
    }
  }
}

proof fn category_is_traced(
  node: Node,
  entries: Entries,
  inner: [Levels],
  children: [Child],
  level: Rational,
  uncapped: Piece,
  piece: Piece,
) {
  require stand_for_children(children_of(node), entries, inner, children)
  require uncapped.span.is_shared_by(children, children.size, level)
  require node.kind is :category(given)
    and uncapped.gives_mean(children, given.drop_lowest)
    and is_held_to(given.cap, uncapped, piece)

  claim traces(node, entries, inner, piece)

  :category(group) = node.kind else never
  prove every trial: Trial {
    if trial.fits(node, entries, inner) and piece.span.has(trial.level) {
      trial.is_bounded_by(piece.trend.value_at(trial.level))
    }
  } by {
    rollup = trial.rollup
    prove uncapped.span.has(trial.level)
    children_bound_trial(node, entries, inner, children, trial)
    rollup_has_no_options(
      node,
      Run { entries: trial.marks, outlook: Outlook { pending: :left_out } },
      rollup,
    )
    actual = Actual {
      side: trial.side,
      level: trial.level,
      parts: parts_of(rollup),
      selection: rollup.selection,
    }

    prove actual.fits(children, group.drop_lowest)
    prove rollup.selection.mean_value() is some(score)
      and trial.side.holds(score, uncapped.trend.value_at(trial.level))
  }
}

// The child doesn't count, or just meets its minimum, or follows a piece of the node's own score.
spec fn Levels.explain(self, node: Node, entries: Entries, own: Piece?, child: Child) -> Bool {
  counts = node.weight.value().is_positive()
  piece = child.piece else return not counts or has_no_score(node, entries, @inner)
  counts and match own {
    none => @own.is_positive()
      and piece.span.to?.value() == @own
      and every level: Rational { node.minimum?.value() == piece.trend.value_at(level) }
    some(wider) => traces(node, entries, @inner, wider)
      and piece.trend == wider.trend
      and piece.span.is_within(wider.span)
      and @own.at_most(piece.span.from.value())
  }
}

proof fn child_is_traced(node: Node, entries: Entries, levels: Levels, own: Piece?, child: Child) {
  require levels.is_right_for(node, entries), child.weight == node.weight
  require levels.explain(node, entries, own, child)

  claim levels.stand_for(node, entries, child)

  prove every trial: Trial {
    if trial.fits(node, entries, levels.inner) {
      every level: Rational {
        if trial.level == levels.reaching(node, level) and spans(child, level) {
          child.bounds(trial.side, level, trial.rollup.part)
        }
      }
    }
  } by {
    unfold has_no_score(node, entries, levels.inner)
  }
}
