// A score as a function of the level that's asked of the pending items. Drops, caps and minimums
// bend it, but between the bends it's a straight line, and each such stretch is a piece.

part proofs/pieces

import big { Integer }
import ./fraction { Fraction, whole }
import ./mean { Trends, Part, Selection, Side, drops_some_keeps_several }
import ./rational { Rational, integer, rise }

// A straight line through `score` at `level`. Adding two long fractions is slow, so a trend is held
// by the level that it was found at, where its score can be read without that.
pub data Trend { level: Fraction, score: Fraction, slope: Fraction }

pub fn Trend.flat(score: Fraction) -> Trend {
  claim every level: Rational { result.value_at(level) == score.value() } by {
    rational.rise_can_be_zero(integer(0), integer(0), level)
    rational.identities(score.value())
  }

  Trend { level: whole(0), score, slope: whole(0) }
}

// The score that always equals the level.
pub fn Trend.level_itself() -> Trend {
  claim every level: Rational { result.value_at(level) == level } by {
    rational.unit_rise(level)
    rational.identities(level)
  }

  Trend { level: whole(0), score: whole(0), slope: whole(1) }
}

pub fn Trend.at(self, level: Fraction) -> Fraction {
  claim result.value() == @value_at(level.value())

  @score.add(@slope.mul(level.sub(@level)))
}

// The levels from `from` to `to`, including both. With no `to`, it goes on forever.
pub data Span { from: Fraction, to: Fraction? }

pub fn Span.all() -> Span { Span { from: whole(0), to: none } }

pub fn Span.covers(self, level: Fraction) -> Bool {
  claim result == @has(level.value())

  not level.is_below(@from) and not (@to is some(end) and end.is_below(level))
}

pub fn Span.start_by(edit self, level: Fraction) {
  if @from.is_below(level) { @from = level }
}

pub fn Span.end_by(edit self, level: Fraction) {
  if @to is some(end) and not level.is_below(end) { return }
  @to = level
}

// The level strictly inside the span that has the fewest binary digits. The span's ends can be
// thousands of digits long, and a short level is much cheaper to try. Searches that bisect this way
// also try the same levels as each other, until they're close to their answers.
pub fn Span.inner_level(self) -> Fraction {
  end = @to else return power_of_two(@from.floor().magnitude.bit_length())

  // Count in steps small enough that one falls inside, and keep the digits up to the first on which
  // the two ends differ.
  steps = power_of_two(whole(1).div(end.sub(@from)).floor().magnitude.bit_length())
  outside = @from.mul(steps).floor()
  inside = end.mul(steps).ceil().sub_int(1)
  spare_digits = inside.bit_xor(outside).magnitude.bit_length() - 1
  Fraction.from_integer(inside.shr(spare_digits).shl(spare_digits)).div(steps)
}

fn power_of_two(exponent: Size) -> Fraction {
  Fraction.from_integer(Integer.from_int(1).shl(exponent))
}

// Narrows the span to where `lower` is at most `upper`, as it is at `level`.
fn Span.keep_order(edit self, lower: Trend, upper: Trend, level: Fraction) {
  proved require lower.value_at(level.value()).at_most(upper.value_at(level.value()))

  claim @narrows(old self, level.value()) and @keeps_order(lower, upper)

  closing = lower.slope.sub(upper.slope)
  proof order_follows_gap(lower, upper, level.value())
  if closing.sign() == 0 { return }

  // Most trends don't cross within the span, and that's cheaper to test than where they do.
  gap = upper.at(level).sub(lower.at(level))
  edge: Fraction? = if closing.sign() > 0 { @to } else { @from }
  if edge is some(end) and not gap.is_below(closing.mul(end.sub(level))) { return }

  crossing = level.add(gap.div(closing))
  if closing.sign() > 0 { @to = crossing } else { @from = crossing }
}

// A score follows `trend` at every level of `span`, and may go on doing so beyond it.
pub data Piece { trend: Trend, span: Span }

// The level at which the piece rises to `score` from below, if it does.
pub fn Piece.level_of(self, score: Fraction) -> Fraction? {
  claim if result is some(found) { @rises_to(score.value(), found.value()) }

  if @trend.slope.sign() <= 0 { return none }
  level = @trend.level.add(score.sub(@trend.score).div(@trend.slope))
  proof trend_rises_to(@trend, score.value(), level.value())
  if @span.from.is_below(level) and @span.covers(level) { level } else { none }
}

// The piece around `level` of the same score, held to `cap`.
pub fn Piece.held_to(self, cap: Fraction, level: Fraction) -> Piece {
  claim result.span.narrows(@span, level.value())
  claim every other: Rational {
    if result.span.has(other) {
      result.trend.value_at(other) == rational.lesser(@trend.value_at(other), cap.value())
    }
  }

  limit = Trend.flat(cap)
  var span = copy @span
  if @trend.at(level).is_below(cap) {
    span.keep_order(@trend, limit, level)
    return Piece { trend: @trend, span }
  }

  span.keep_order(limit, @trend, level)
  Piece { trend: limit, span }
}

// A child, as its category sees it. It has no piece if it doesn't count.
pub data Child { weight: Fraction, piece: Piece? }

fn Child.part(self, score_of: fn(Trend) -> Fraction) -> Part {
  Part { weight: @weight, score: @piece.map(piece => score_of(piece.trend)) }
}

// The piece around `level` of the children's mean, given theirs, or none if no child counts.
pub fn mean_piece(children: [Child], drop_lowest: Int, level: Fraction) -> Piece? {
  proved require can_be_averaged(children, drop_lowest)

  claim (result is none) == every child in children { child.piece is none }
  claim if result is some(piece) {
    piece.span.is_shared_by(children, children.size, level.value())
      and piece.gives_mean(children, drop_lowest)
  }

  parts = children.map(child => child.part(trend => trend.at(level)))
  slopes = children.map(child => child.part(trend => trend.slope))
  prove are_parts_at(children, level.value(), parts, slopes)
  selection = mean.select(parts, drop_lowest)
  is_kept = selection.is_kept
  proof mean.weight_is_positive(parts, is_kept, parts.size)
  trend = Trend { level, score: try selection.mean(), slope: try mean.of_kept(slopes, is_kept) }

  var span = shared_span(children, level)
  lowest = lowest_kept(parts, is_kept)
  border = children[lowest].piece?.trend else panic("a kept child has a piece")
  proof lowest_kept_is_the_border(children, drop_lowest, parts, slopes, selection, lowest, level)
  if drop_lowest > 0 { span.keep_drops(children, is_kept, border, level) }
  proof kept_trends_give_mean(children, drop_lowest, parts, slopes, selection, border, Piece {
    trend,
    span,
  })

  Piece { trend, span }
}

// The levels that all the children's pieces cover.
fn shared_span(children: [Child], level: Fraction) -> Span {
  claim result.is_shared_by(children, children.size, level.value())

  var span = Span.all()
  for index, child in children {
    invariant span.is_shared_by(children, index, level.value())

    piece = child.piece else continue
    span.start_by(piece.span.from)
    if piece.span.to is some(end) { span.end_by(end) }
  }

  span
}

// The same children are dropped for as long as none of them crosses the lowest that's kept, whose
// trend is `border`.
fn Span.keep_drops(edit self, children: [Child], is_kept: [Bool], border: Trend, level: Fraction) {
  proved require is_split_at(children, is_kept, border, level.value(), children.size)

  claim @narrows(old self, level.value()) and @stays_split(children, is_kept, border, children.size)

  for index, child in children {
    invariant @narrows(old self, level.value()) and @stays_split(children, is_kept, border, index)

    trend = child.piece?.trend else continue
    if is_kept[index] {
      @keep_order(border, trend, level)
    } else {
      @keep_order(trend, border, level)
    }
  }
}

fn lowest_kept(parts: [Part], is_kept: [Bool]) -> Size {
  proved require mean.keeps_only_counted(parts, is_kept)

  claim is_lowest_kept(parts, is_kept, result, parts.size)

  var lowest = is_kept.find(true) else panic("a mean keeps some part")
  for index, part in parts {
    if is_kept[index] and part.score is some(score) and parts[lowest].score is some(least) {
      if score.is_below(least) { lowest = index }
    }
  }

  lowest
}

// The rest of this file says what those functions claim.

pub spec fn Trend.value_at(self, level: Rational) -> Rational {
  opaque
  @score.value().plus(rise(@slope.value(), @level.value(), level))
}

pub spec fn Span.has(self, level: Rational) -> Bool {
  @from.value().at_most(level) and (@to is none or level.at_most(mean.value_of(@to)))
}

pub spec fn Span.is_within(self, other: Span) -> Bool {
  other.from.value().at_most(@from.value())
    and (other.to is none or (@to is some(end) and end.value().at_most(mean.value_of(other.to))))
}

// This span is within `wider`, and hasn't lost `level`.
pub spec fn Span.narrows(self, wider: Span, level: Rational) -> Bool {
  @is_within(wider) and (@has(level) or not wider.has(level))
}

// This span is within those of the children before `end`, and has `level` if they all do.
pub spec fn Span.is_shared_by(self, children: [Child], end: Int, level: Rational) -> Bool {
  0 <= end <= children.size
    and integer(0).at_most(@from.value())
    and (every i in 0..end {
      if children[i].piece is some(piece) { @is_within(piece.span) }
    })
    and (@has(level) or not integer(0).at_most(level) or any i in 0..end {
      children[i].piece is some(piece) and not piece.span.has(level)
    })
}

spec fn Span.keeps_order(self, lower: Trend, upper: Trend) -> Bool {
  every level: Rational {
    if @has(level) { lower.value_at(level).at_most(upper.value_at(level)) }
  }
}

// The piece is at `score` at this level, and below it at every lower one, of which it has some.
pub spec fn Piece.rises_to(self, score: Rational, level: Rational) -> Bool {
  @span.has(level)
    and not level.at_most(@span.from.value())
    and @trend.value_at(level) == score
    and every lower: Rational {
      level.at_most(lower) or not score.at_most(@trend.value_at(lower))
    }
}

pub spec fn can_be_averaged(children: [Child], drop_lowest: Int) -> Bool {
  drop_lowest >= 0 and every child in children {
    (child.piece is none or child.weight.value().is_positive())
      and (not drops_some_keeps_several(drop_lowest, children.size)
        or child.weight.value() == children[0].weight.value())
  }
}

// The scores that the children really get, if each is on this side of its trend at this level, and
// what their category selects of them.
pub spec data Actual { side: Side, level: Rational, parts: List<Part>, selection: Selection }

pub spec fn Child.bounds(self, side: Side, level: Rational, part: Part) -> Bool {
  part.weight == @weight and part.is_counted() == (@piece is not none) and match @piece {
    some(piece) => side.holds(mean.value_of(part.score), piece.trend.value_at(level))
    none => true
  }
}

pub spec fn Actual.fits(self, children: [Child], drop_lowest: Int) -> Bool {
  @parts.size == children.size
    and (every i, child in children { child.bounds(@side, @level, @parts[i]) })
    and @selection.follows_drop_rule(@parts, drop_lowest)
    and mean.is_best_mean(@parts, drop_lowest, @selection.is_kept, @selection.mean_value())
}

// Throughout the span, the real mean is on the same side of this trend as the children are of
// theirs.
pub spec fn Piece.gives_mean(self, children: [Child], drop_lowest: Int) -> Bool {
  opaque
  every actual: Actual {
    if @span.has(actual.level) and actual.fits(children, drop_lowest) {
      actual.selection.mean_value() is some(score)
        and actual.side.holds(score, @trend.value_at(actual.level))
    }
  }
}
