// A score as a function of the level that's asked of the pending items. Drops, caps and minimums
// bend it, but between the bends it's a straight line, and each such stretch is a piece.

import big { Integer }
import ./fraction { Fraction, whole }
import ./mean { Part }

// A straight line through `score` at `level`. Adding two long fractions is slow, so a trend is held
// by the level that it was found at, where its score can be read without that.
pub data Trend { level: Fraction, score: Fraction, slope: Fraction }

pub fn Trend.flat(score: Fraction) -> Trend { Trend { level: whole(0), score, slope: whole(0) } }

pub fn Trend.at(self, level: Fraction) -> Fraction { @score.add(@slope.mul(level.sub(@level))) }

// The levels from `from` to `to`, including both. With no `to`, it goes on forever.
pub data Span { from: Fraction, to: Fraction? }

pub fn Span.all() -> Span { Span { from: whole(0), to: none } }

pub fn Span.covers(self, level: Fraction) -> Bool {
  not level.is_below(@from) and not (@to is some(end) and end.is_below(level))
}

pub fn Span.start_by(edit self, level: Fraction) {
  if @from.is_below(level) { @from = level }
}

pub fn Span.end_by(edit self, level: Fraction) {
  if @to is some(end) and not level.is_below(end) { return }
  @to = level
}

// The level strictly inside the span that has the fewest binary digits. The span's ends can be
// thousands of digits long, and a short level is much cheaper to try. Searches that bisect this way
// also try the same levels as each other, until they're close to their answers.
pub fn Span.inner_level(self) -> Fraction {
  end = @to else return power_of_two(@from.floor().magnitude.bit_length())

  // Count in steps small enough that one falls inside, and keep the digits up to the first on which
  // the two ends differ.
  steps = power_of_two(whole(1).div(end.sub(@from)).floor().magnitude.bit_length())
  outside = @from.mul(steps).floor()
  inside = end.mul(steps).ceil().sub_int(1)
  spare_digits = inside.bit_xor(outside).magnitude.bit_length() - 1
  Fraction.from_integer(inside.shr(spare_digits).shl(spare_digits)).div(steps)
}

fn power_of_two(exponent: Size) -> Fraction {
  Fraction.from_integer(Integer.from_int(1).shl(exponent))
}

// Narrows the span to where `lower` is at most `upper`, as it is at `level`.
fn Span.keep_order(edit self, lower: Trend, upper: Trend, level: Fraction) {
  closing = lower.slope.sub(upper.slope)
  if closing.sign() == 0 { return }

  // Most trends don't cross within the span, and that's cheaper to test than where they do.
  gap = upper.at(level).sub(lower.at(level))
  edge: Fraction? = if closing.sign() > 0 { @to } else { @from }
  if edge is some(end) and not gap.is_below(closing.mul(end.sub(level))) { return }

  crossing = level.add(gap.div(closing))
  if closing.sign() > 0 { @to = crossing } else { @from = crossing }
}

// A score follows `trend` at every level of `span`, and may go on doing so beyond it.
pub data Piece { trend: Trend, span: Span }

// The level at which the piece rises to `score` from below, if it does.
pub fn Piece.level_of(self, score: Fraction) -> Fraction? {
  if @trend.slope.sign() <= 0 { return none }
  level = @trend.level.add(score.sub(@trend.score).div(@trend.slope))
  if @span.from.is_below(level) and @span.covers(level) { level } else { none }
}

// The piece around `level` of the same score, held to `cap`.
pub fn Piece.held_to(self, cap: Fraction, level: Fraction) -> Piece {
  limit = Trend.flat(cap)
  var span = copy @span
  if @trend.at(level).is_below(cap) {
    span.keep_order(@trend, limit, level)
    return Piece { trend: @trend, span }
  }

  span.keep_order(limit, @trend, level)
  Piece { trend: limit, span }
}

// A child, as its category sees it. It has no piece if it doesn't count.
pub data Child { weight: Fraction, piece: Piece? }

fn Child.part(self, score_of: fn(Trend) -> Fraction) -> Part {
  Part { weight: @weight, score: @piece.map(piece => score_of(piece.trend)) }
}

// The piece around `level` of the children's mean, given theirs, or none if no child counts.
pub fn mean_piece(children: [Child], drop_lowest: Int, level: Fraction) -> Piece? {
  parts = children.map(child => child.part(trend => trend.at(level)))
  selection = mean.select(parts, drop_lowest)
  is_kept = selection.is_kept
  slopes = children.map(child => child.part(trend => trend.slope))
  trend = Trend { level, score: try selection.mean(), slope: try mean.of_kept(slopes, is_kept) }

  // The same children are dropped for as long as none of them crosses the lowest that's kept.
  lowest = lowest_kept(parts, is_kept)
  border = children[lowest].piece?.trend else panic("a child that's kept has a piece")
  var span = Span.all()
  for index, child in children {
    piece = child.piece else continue
    span.start_by(piece.span.from)
    if piece.span.to is some(end) { span.end_by(end) }
    if drop_lowest == 0 { continue }
    if is_kept[index] {
      span.keep_order(border, piece.trend, level)
    } else {
      span.keep_order(piece.trend, border, level)
    }
  }

  Piece { trend, span }
}

fn lowest_kept(parts: [Part], is_kept: [Bool]) -> Size {
  var lowest = is_kept.find(true) else panic("a mean keeps some part")
  for index, part in parts {
    if is_kept[index] and part.score is some(score) and parts[lowest].score is some(least) {
      if score.is_below(least) { lowest = index }
    }
  }

  lowest
}
