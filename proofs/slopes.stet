// The steps of algebra that proofs about straight lines take.

part of rational

pub proof fn minus_keeps_order(x: Rational, y: Rational) {
  claim x.minus(y).at_most(integer(0)) == x.at_most(y)
  claim integer(0).at_most(x.minus(y)) == y.at_most(x)

  plus_keeps_order(x, y, integer(-1).times(y))
  identities(y)
}

pub proof fn nonzero_times_undoes_over(x: Rational, divisor: Rational) {
  require divisor != integer(0)

  claim divisor.times(x.over(divisor)) == x

  is_quotient(x)
  is_quotient(divisor)
  top = x.top * divisor.bottom * divisor.top.sign()
  bottom = x.bottom * divisor.top.abs()
  multiply_quotients(divisor.top, divisor.bottom, top, bottom)
  cross_multiply(divisor.top * top, divisor.bottom * bottom, x.top, x.bottom)
}

proof fn times_reverses_order(factor: Rational, x: Rational, y: Rational) {
  require not integer(0).at_most(factor)

  claim factor.times(x).at_most(factor.times(y)) == y.at_most(x)

  prove factor.top < 0

  cross_multiply(
    factor.top * x.top,
    factor.bottom * x.bottom,
    factor.top * y.top,
    factor.bottom * y.bottom,
  )
  scaling_keeps_order(y.top * x.bottom, x.top * y.bottom, -factor.top * factor.bottom)
}

// How far a line with this slope rises on the way from `start` to `end`.
pub spec fn rise(slope: Rational, start: Rational, end: Rational) -> Rational {
  opaque
  slope.times(end.minus(start))
}

pub proof fn rise_can_be_zero(slope: Rational, start: Rational, end: Rational) {
  claim rise(slope, start, start) == integer(0) and rise(integer(0), start, end) == integer(0)

  identities(start)
  identities(slope)
  identities(end.minus(start))
}

pub proof fn unit_rise(end: Rational) {
  claim rise(integer(1), integer(0), end) == end

  identities(integer(-1))
  identities(end)
  times_commutes(integer(1), end)
}

pub proof fn rises_add(height: Rational, slope: Rational, a: Rational, b: Rational, c: Rational) {
  claim height.plus(rise(slope, a, b)).plus(rise(slope, b, c)) == height.plus(rise(slope, a, c))

  prove b.minus(a).plus(c.minus(b)) == c.minus(a) by {
    minus_undoes_plus(c, b)
    plus_associates(c.minus(b), b, integer(-1).times(a))
  }

  times_distributes(slope, b.minus(a), c.minus(b))
}

pub proof fn rises_compare(slope: Rational, start: Rational, x: Rational, y: Rational) {
  claim if slope != integer(0) {
    rise(slope, start, x).at_most(rise(slope, start, y))
      == if slope.is_positive() { x.at_most(y) } else { y.at_most(x) }
  }

  plus_keeps_order(x, y, integer(-1).times(start))
  if slope.is_positive() {
    times_keeps_order(slope, x.minus(start), y.minus(start))
  } else if slope != integer(0) {
    times_reverses_order(slope, x.minus(start), y.minus(start))
  }
}

pub proof fn rise_is_solved(slope: Rational, start: Rational, gap: Rational) {
  require slope != integer(0)

  claim rise(slope, start, start.plus(gap.over(slope))) == gap

  minus_undoes_plus(gap.over(slope), start)
  nonzero_times_undoes_over(gap, slope)
}

// One line is below another until it has closed the gap between them.
pub proof fn gap_closes(
  low: Rational,
  low_slope: Rational,
  high: Rational,
  high_slope: Rational,
  start: Rational,
  end: Rational,
) {
  spec closed = rise(low_slope.minus(high_slope), start, end)
  spec shared = rise(high_slope, start, end)

  claim low.plus(rise(low_slope, start, end)).at_most(high.plus(shared))
    == closed.at_most(high.minus(low))

  minus_undoes_plus(low_slope, high_slope)
  weights_add(low_slope.minus(high_slope), high_slope, end.minus(start))
  plus_associates(low, closed, shared)
  plus_keeps_order(low.plus(closed), high, shared)
  plus_keeps_order(closed, high.minus(low), low)
}

// A weighted line is the line of its weighted height and slope.
pub proof fn line_scales(weight: Rational, height: Rational, slope: Rational, run: Rational) {
  claim weight.times(height.plus(slope.times(run)))
    == weight.times(height).plus(weight.times(slope).times(run))

  times_distributes(weight, height, slope.times(run))
  times_associates(weight, slope, run)
}

pub proof fn lines_add(
  a: Rational,
  a_slope: Rational,
  b: Rational,
  b_slope: Rational,
  run: Rational,
) {
  claim a.plus(b).plus(a_slope.plus(b_slope).times(run))
    == a.plus(a_slope.times(run)).plus(b.plus(b_slope.times(run)))

  weights_add(a_slope, b_slope, run)
  plus_associates(a.plus(b), a_slope.times(run), b_slope.times(run))
  terms_swap(a, b, a_slope.times(run))
}
