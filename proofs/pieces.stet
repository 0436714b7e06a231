// Why a piece holds throughout its span.

part of pieces

proof fn trend_moves(trend: Trend, start: Rational, end: Rational) {
  claim trend.value_at(end) == trend.value_at(start).plus(rise(trend.slope.value(), start, end))

  rational.rises_add(trend.score.value(), trend.slope.value(), trend.level.value(), start, end)
}

// Two trends keep the order that they have at `level` until they've closed the gap between them.
proof fn order_follows_gap(lower: Trend, upper: Trend, level: Rational) {
  spec closing = lower.slope.value().minus(upper.slope.value())
  spec gap = upper.value_at(level).minus(lower.value_at(level))
  spec crossing = level.plus(gap.over(closing))

  require lower.value_at(level).at_most(upper.value_at(level))

  claim every other: Rational {
    lower.value_at(other).at_most(upper.value_at(other))
        == closing.times(other.minus(level)).at_most(gap)
      and lower.value_at(other).at_most(upper.value_at(other))
        == (closing == integer(0)
          or if closing.is_positive() { other.at_most(crossing) } else { crossing.at_most(other) })
  } by {
    trend_moves(lower, level, other)
    trend_moves(upper, level, other)
    rational.gap_closes(
      lower.value_at(level),
      lower.slope.value(),
      upper.value_at(level),
      upper.slope.value(),
      level,
      other,
    )
    rational.minus_keeps_order(upper.value_at(level), lower.value_at(level))
    rational.rise_can_be_zero(closing, level, other)
    rational.rises_compare(closing, level, other, crossing)
    if closing != integer(0) { rational.rise_is_solved(closing, level, gap) }
  }
}

proof fn trend_rises_to(trend: Trend, score: Rational, level: Rational) {
  spec slope = trend.slope.value()
  spec start = trend.level.value()
  spec gap = score.minus(trend.score.value())

  require slope.is_positive(), level == start.plus(gap.over(slope))

  claim trend.value_at(level) == score
  claim every lower: Rational {
    level.at_most(lower) or not score.at_most(trend.value_at(lower))
  } by {
    rational.rises_compare(slope, start, level, lower)
    rational.plus_keeps_order(gap, rise(slope, start, lower), trend.score.value())
    rational.plus_commutes(trend.score.value(), rise(slope, start, lower))
  }

  rational.rise_is_solved(slope, start, gap)
  rational.minus_undoes_plus(score, trend.score.value())
}

spec fn is_lowest_kept(parts: [Part], kept: [Bool], lowest: Int, end: Int) -> Bool {
  kept.size == parts.size
    and 0 <= lowest < parts.size
    and end <= parts.size
    and kept[lowest]
    and every i in 0..end {
      if kept[i] {
        mean.value_of(parts[lowest].score).at_most(mean.value_of(parts[i].score))
      }
    }
}

// At this level, the children before `end` that are kept are at least at `border`, and the others
// are at most at it.
spec fn is_split_at(
  children: [Child],
  kept: [Bool],
  border: Trend,
  level: Rational,
  end: Int,
) -> Bool {
  kept.size == children.size and end <= children.size and every i in 0..end {
    if children[i].piece is some(piece) {
      side = if kept[i] { Side.above } else { Side.below }
      side.holds(piece.trend.value_at(level), border.value_at(level))
    }
  }
}

spec fn Span.stays_split(self, children: [Child], kept: [Bool], border: Trend, end: Int) -> Bool {
  every level: Rational {
    if @has(level) { is_split_at(children, kept, border, level, end) }
  }
}

// The parts hold the children's scores at this level, and their slopes.
spec fn are_parts_at(children: [Child], level: Rational, parts: [Part], slopes: [Part]) -> Bool {
  parts.size == children.size and slopes.size == children.size and every i, child in children {
    parts[i].weight == child.weight
      and slopes[i].weight == child.weight
      and not parts[i].is_optional
      and not slopes[i].is_optional
      and parts[i].score?.value() == child.piece?.trend.value_at(level)
      and slopes[i].score == child.piece?.trend.slope
  }
}

// This is a lemma of its own to keep `mean_piece`'s proof short enough for a caller's release.
proof fn lowest_kept_is_the_border(
  children: [Child],
  drop_lowest: Int,
  parts: [Part],
  slopes: [Part],
  selection: Selection,
  lowest: Int,
  level: Fraction,
) {
  spec kept = selection.is_kept

  require can_be_averaged(children, drop_lowest)
  require are_parts_at(children, level.value(), parts, slopes)
  require selection.follows_drop_rule(parts, drop_lowest)
  require is_lowest_kept(parts, kept, lowest, parts.size)

  claim if children[lowest].piece is some(border) {
    is_split_at(children, kept, border.trend, level.value(), children.size)
  }

  mean.drop_rule_orders_scores(parts, drop_lowest, selection)
}

proof fn kept_trends_give_mean(
  children: [Child],
  drop_lowest: Int,
  parts: [Part],
  slopes: [Part],
  selection: Selection,
  border: Trend,
  piece: Piece,
) {
  spec start = piece.trend.level.value()
  spec kept = selection.is_kept

  require can_be_averaged(children, drop_lowest), are_parts_at(children, start, parts, slopes)
  require selection.follows_drop_rule(parts, drop_lowest), kept.has(true)
  require piece.trend.score.value() == mean.mean_of(parts, kept)
  require piece.trend.slope.value() == mean.mean_of(slopes, kept)
  require drop_lowest == 0 or piece.span.stays_split(children, kept, border, children.size)

  claim piece.gives_mean(children, drop_lowest)

  prove every actual: Actual {
    if piece.span.has(actual.level) and actual.fits(children, drop_lowest) {
      actual.selection.mean_value() is some(score)
        and actual.side.holds(score, piece.trend.value_at(actual.level))
    }
  } by {
    trends = Trends { parts, slopes, kept, run: actual.level.minus(start) }
    prove every i, child in children {
      if child.piece is some(own) { trends.bound(i) == own.trend.value_at(actual.level) }
    } by {
      trend = child.piece?.trend else never
      trend_moves(trend, start, actual.level)
    }

    mean.options_are_ruled_out(actual.parts, drop_lowest, actual.selection)
    prove drop_lowest == 0 or is_split_at(children, kept, border, actual.level, children.size)
    mean.trends_bound_the_mean(
      trends,
      selection,
      drop_lowest,
      border.value_at(actual.level),
      actual.side,
      actual.parts,
      actual.selection,
    )
    prove trends.mean() == piece.trend.value_at(actual.level)
  }
}
