// The steps of algebra that proofs about weighted means take.
//
// A `level` here is any number, which those proofs call a baseline. It keeps that name because a
// program that imports the package can use these lemmas.

part of rational

pub proof fn terms_swap(x: Rational, y: Rational, z: Rational) {
  claim x.plus(y).plus(z) == x.plus(z).plus(y)

  plus_associates(x, y, z)
  plus_associates(x, z, y)
}

pub proof fn minus_undoes_plus(x: Rational, y: Rational) {
  claim x.minus(y).plus(y) == x and y.plus(x).minus(y) == x

  terms_swap(x, integer(-1).times(y), y)
  plus_associates(x, y, integer(-1).times(y))
  identities(y)
  identities(x)
}

pub proof fn zero_is_absorbing(x: Rational) {
  claim integer(0).times(x) == integer(0) and integer(0).over(x) == integer(0)

  identities(x)
  times_commutes(integer(0), x)
  if x.top != 0 { cross_multiply(0, integer(0).bottom * x.top.abs(), 0, 1) }
}

pub proof fn sums_keep_order(a: Rational, b: Rational, c: Rational, d: Rational) {
  require a.at_most(b), c.at_most(d)

  claim a.plus(c).at_most(b.plus(d))

  plus_keeps_order(a, b, c)
  plus_keeps_order(c, d, b)
}

pub proof fn adding_never_lowers(x: Rational, extra: Rational) {
  require integer(0).at_most(extra)

  claim x.at_most(x.plus(extra))

  sums_keep_order(x, x, integer(0), extra)
  identities(x)
}

pub proof fn distance_keeps_order(weight: Rational, x: Rational, y: Rational, level: Rational) {
  require weight.is_positive()

  claim weight.times(x.minus(level)).at_most(weight.times(y.minus(level))) == x.at_most(y)

  plus_keeps_order(x, y, integer(-1).times(level))
  times_keeps_order(weight, x.minus(level), y.minus(level))
}

pub proof fn over_keeps_order(x: Rational, divisor: Rational, level: Rational) {
  require divisor.is_positive()

  claim x.over(divisor).at_most(level) == x.at_most(divisor.times(level))
  claim level.at_most(x.over(divisor)) == divisor.times(level).at_most(x)

  times_undoes_over(x, divisor)
  times_keeps_order(divisor, level, x.over(divisor))
}

pub proof fn weights_add(a: Rational, b: Rational, x: Rational) {
  claim a.plus(b).times(x) == a.times(x).plus(b.times(x))

  times_distributes(x, a, b)
}

pub proof fn term_splits_at_level(
  surplus: Rational,
  total: Rational,
  weight: Rational,
  x: Rational,
  level: Rational,
) {
  claim surplus.plus(total.times(level)).plus(weight.times(x))
    == surplus.plus(weight.times(x.minus(level))).plus(total.plus(weight).times(level))

  above = weight.times(x.minus(level))
  minus_undoes_plus(x, level)
  times_distributes(weight, x.minus(level), level)
  weights_add(total, weight, level)
  plus_associates(surplus.plus(total.times(level)), above, weight.times(level))

  // The prover can find this swap, but by so long a search that a caller's release could give up.
  terms_swap(surplus, total.times(level), above)

  plus_associates(surplus.plus(above), total.times(level), weight.times(level))
}

pub proof fn mean_lies_between(a: Rational, low: Rational, b: Rational, high: Rational) {
  spec total = a.times(low).plus(b.times(high))

  require integer(0).at_most(a), b.is_positive(), low.at_most(high)

  claim low.at_most(total.over(a.plus(b))) and total.over(a.plus(b)).at_most(high)

  plus_keeps_order(integer(0), a, b)
  identities(b)
  scaling_never_reverses(a, low, high)
  sums_keep_order(a.times(low), a.times(low), b.times(low), b.times(high))
  weights_add(a, b, low)
  weights_add(a, b, high)
  over_keeps_order(total, a.plus(b), low)
  over_keeps_order(total, a.plus(b), high)
}

pub proof fn scaling_never_reverses(factor: Rational, x: Rational, y: Rational) {
  require integer(0).at_most(factor), x.at_most(y)

  claim factor.times(x).at_most(factor.times(y))

  if factor.is_positive() { times_keeps_order(factor, x, y) }
}

pub proof fn one_more_time(x: Rational, count: Int) {
  claim x.times(integer(count + 1)) == x.times(integer(count)).plus(x)

  add_quotients(count, 1, 1, 1)
  times_distributes(x, integer(count), integer(1))
  identities(x)
}

// If y comes out ahead of x after paying at least as many charges, it was ahead before.
pub proof fn charges_cancel(
  x: Rational,
  x_count: Int,
  y: Rational,
  y_count: Int,
  charge: Rational,
) {
  require charge == integer(0) or (charge.at_most(integer(0)) and x_count <= y_count)
  require x.plus(charge.times(integer(x_count))).at_most(y.plus(charge.times(integer(y_count))))

  claim x.at_most(y)

  prove charge.times(integer(y_count)).at_most(charge.times(integer(x_count))) by {
    is_quotient(charge)
    cross_multiply(charge.top, charge.bottom, 0, 1)
    multiply_quotients(charge.top, charge.bottom, x_count, 1)
    multiply_quotients(charge.top, charge.bottom, y_count, 1)
    cross_multiply(charge.top * y_count, charge.bottom, charge.top * x_count, charge.bottom)
  }

  sums_keep_order(y, y, charge.times(integer(y_count)), charge.times(integer(x_count)))
  plus_keeps_order(x, y, charge.times(integer(x_count)))
}

proof fn over_is_times_inverse(x: Rational, divisor: Rational) {
  require divisor.is_positive()

  claim x.over(divisor) == integer(1).over(divisor).times(x)

  inverse = integer(1).over(divisor)
  times_undoes_over(x, divisor)
  times_associates(divisor, inverse, x)
  times_commutes(integer(1), x)
  identities(x)
  times_keeps_order(divisor, x.over(divisor), inverse.times(x))
}

// An amount that's shared out by weight gives the same to each unit of weight.
pub proof fn share_by_units(amount: Rational, weight: Rational, total: Rational) {
  require integer(0).at_most(amount), weight.is_positive(), total.is_positive()

  claim amount.times(weight.over(total)) == amount.over(total).times(weight)
  claim integer(0).at_most(amount.times(weight.over(total)))

  inverse = integer(1).over(total)
  over_is_times_inverse(amount, total)
  times_associates(amount, inverse, weight)
  identities(total)
  identities(amount)
  over_keeps_order(weight, total, integer(0))
  scaling_never_reverses(amount, integer(0), weight.over(total))
}
